// The screen on which the game is played.
import ./advice { advice, morning_news, question }
import ./controls { MainButtons, Options, PlanButton }
import ./drop_counts { DropCounts }
import ./flashes { Flashes }
import ./hub { Invitation, LapMeter }
import ./loom { Loom }
import ./picture { Picture }
import ./plan_sheet { PlanSheet }
import ./play
import ./presses { walk_or_milk }

pub view Daytime() {
  // On a phone, the way here may have been at the foot of a tall cloth.
  task show_garden { Window.scroll("html", 0, 0) }

  <div class="daytime">
    <div
      class="stage"
      class.walking={play.is_walking}
      role="presentation"
      on.pointerdown={walk_or_milk(:garden, :pointer_down, event)}
      on.click={walk_or_milk(:garden, :click, event)}
    >
      <Picture season={play.season} pose={play.pose} fraction={play.fraction}>
        if play.is_walking {
          <LapMeter season={play.season} is_waiting={play.is_waiting}/>
        } else {
          <Invitation
            heading={if play.season.has_set_out() { "Paused" } else { "Day {play.season.day()}" }}
          />
        }
        <Flashes/>
      </Picture>
    </div>
    <div class="panel">
      <News/>
      <MainButtons/>
      <Loom season={play.season}/>
      <DropCounts garden={play.season.garden}/>
      <Options/>
    </div>
  </div>
  if play.is_planning { <PlanSheet/> }
}

view News() {
  live current = advice(play.season)

  <section class="news">
    <h2>"Day {play.season.day()} " <small>"of {play.season.plant.day_count()}"</small></h2>
    <PlanButton/>
    <p>{morning_news(play.season)}</p>
  </section>
  <p class="advice tone-{@current.tone.name}" role="status">{@current.text}</p>
  <p class="sr-only" role="status">
    if play.is_waiting { {question(play.season)} }
  </p>
}
