// The screen on which the game is played.
import icons { Icon }
import ./advice { advice, morning_news }
import ./drop_counts { DropCounts }
import ./hub { Invitation, LapMeter }
import ./loom { Loom }
import ./picture { Picture }
import ./play

pub view Daytime() {
  <div class="daytime">
    <div class="stage" class.walking={play.is_walking}>
      <Picture
        season={play.season}
        pose={play.pose}
        fraction={play.fraction}
        on.pointerdown={if event.button == 0 { play.press() }}
      >
        if play.is_walking {
          <LapMeter season={play.season}/>
        } else {
          <Invitation
            heading={if play.season.has_set_out() { "Paused" } else { "Day {play.season.day()}" }}
          />
        }
      </Picture>
    </div>
    <div class="panel">
      <News/>
      <Buttons/>
      <Loom season={play.season}/>
      <DropCounts garden={play.season.garden}/>
      <FreshStarts/>
    </div>
  </div>
}

view News() {
  live current = advice(play.season)

  <section class="news">
    <h2>"Day {play.season.day()} " <small>"of {play.season.plant.day_count()}"</small></h2>
    <p>{morning_news(play.season)}</p>
  </section>
  <p class="advice tone-{@current.tone.name}" role="status">{@current.text}</p>
}

view FreshStarts() {
  <div class="fresh-starts">
    <button
      on.click={
        play.rain()
        Window.focus("press")
      }
    >
      <Icon name={icons.cloud_rain}/>"Call the rain"
    </button>
    <button
      on.click={
        play.show_round()
        Window.focus("press")
      }
    >
      <Icon name={icons.lightbulb}/>"Show me a round"
    </button>
    <small>"Either starts the day over on clean stems, and spills what the aphids hold."</small>
  </div>
}

view Buttons() {
  <div class="buttons">
    // Timing matters, so this acts as it goes down. A click with no count comes from a keyboard.
    <button
      id="press"
      class="honey"
      autofocus
      on.pointerdown={if event.button == 0 { play.press() }}
      on.click={if event.click_count == 0 { play.press() }}
    >
      if play.is_walking { "Milk" } else { "Walk" }
    </button>
    <button
      aria-label="Pause"
      disabled={not play.is_walking}
      on.click={
        play.pause()
        Window.focus("press")
      }
    >
      <Icon name={icons.pause}/>
    </button>
  </div>
}
