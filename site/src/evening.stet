// The screen that follows a kept round, and shows it as a cloth.
import icons { Icon }
import widgets/dialog
import widgets/tabs
import ./aphid { Aphid, Place }
import ./cloth { Cloth }
import ./drop_counts { DropCounts }
import ./names { name }
import ./plant { Plant }
import ./play
import ./round { clean_lap_beats }
import ./season { Day }

pub view Evening() {
  var shown = play.season.days.size - 1
  live days = play.season.days

  <div class="evening">
    // The focus goes here and not to a button, so that one press too many can't skip the cloth.
    <h2 tabindex="-1" autofocus>
      if play.season.is_over() { "The whole herd, in one round" } else { "A round you can keep" }
    </h2>
    <tabs.Tabs
      id="days"
      aria-label="Cloths"
      items={List.filled_by(@days.size, day => Int(day))}
      selected={@shown}
      on.select={@shown = value}
    >
      view label(day) { "Day {day + 1}" }
    </tabs.Tabs>
    <tabs.Panel id="days">
      <KeptRound key={@shown} day={@days[@shown]} herd={play.season.herd_on(@shown)}/>
    </tabs.Panel>
    <footer>
      <DropCounts garden={play.season.garden}/>
      if play.season.is_over() {
        <SeasonsEnd/>
      } else {
        <button class="honey" on.click={play.start_next_day()}>
          "Morning: meet {name(play.season.garden.scene.aphids.size)}"
        </button>
      }
    </footer>
  </div>
}

view SeasonsEnd() {
  action start_new_herd() {
    skip if running

    finished = copy play.season
    detail = "This plant's cloths will be unpicked."
    if await dialog.confirm(
      "Raise a new herd?",
      detail: detail,
      accept: "Start over",
      is_destructive: true,
    ) {
      play.start_new_herd(finished)
    }
  }

  <div class="row">
    if Plant.all.get(Int(play.season.plant) + 1) is some(next) {
      <button class="honey" on.click={play.choose(next)}>
        "On to the {next.title.lower_ascii()}"
      </button>
    }
    <button on.click={start_new_herd()}>"Raise a new herd"</button>
  </div>
}

view KeptRound(day: Day, herd: List<Aphid>) {
  var is_playing = false

  <p class="summary">
    <span>{summary(day)}</span>
    <button class="small" on.click={@is_playing = not @is_playing}>
      <Icon name={if @is_playing { icons.square } else { icons.music }}/>
      if @is_playing { "Stop" } else { "Play its tune" }
    </button>
  </p>
  <Cloth herd={herd} round={day.round} is_playing={@is_playing}/>
  <p class="key">
    "Each upright thread is a beat. An aphid's color climbs as she fills, and a gold knot is a milking. Her filling time is on the right."
  </p>
  <ol class="laps">
    for lap, stops in day.round.laps key lap {
      <li>
        <strong>"Lap {lap + 1}"</strong>
        " {names_at(stops, herd)} "
        <small>"{clean_lap_beats(stops)} beats"</small>
      </li>
    }
  </ol>
}

fn summary(day: Day) -> Text {
  length = "{day.round.laps.size.with_noun("lap", "laps")} and {day.round.beats()} beats"
  finding = if day.was_shown { "You kept it with help" } else { "You found it yourself" }
  cost = if day.spilled == 0 {
    "never spilled a drop"
  } else {
    "spilled {day.spilled.with_noun("drop", "drops")} on the way"
  }

  "It repeats after {length}. {finding}, and {cost}."
}

fn names_at(stops: [Place], herd: [Aphid]) -> Text {
  stops.filter_map(place => herd.find_where(aphid => aphid.place == place)).map(name).join(", ")
}
