// Helpers for the tests that play a season's moves directly, with no page.
import ./aphid { Aphid, Place }
import ./plan { Plan }
import ./plant { Plant }
import ./round { Round }
import ./season { Season }

pub fn play_beat(edit season: Season, is_pressed: Bool) {
  if is_pressed { _ = season.milk() }
  _ = season.tick()
}

// Plays on to the nest, and presses at each of the stops. In the evening it changes nothing.
pub fn play_lap(edit season: Season, stops: [Place]) {
  loop {
    play_beat(edit season, stops.has(season.garden.scene.ant.place))
    if season.garden.scene.is_at_nest() { return }
  }
}

// A season whose first days were played by following the page's own rounds.
pub fn played(plant: Plant, days: Int, seed: Int = 1) -> Season {
  var season = Season(plant, seed)
  for _ in 0..days {
    season.start_next_day()
    while not season.is_evening {
      stops = copy season.garden.known_round.stops(season.laps.size)
      play_lap(edit season, stops)
    }
  }

  season
}

// Dawn on a day of such a season. The days count from 1.
pub fn morning(plant: Plant, day: Int, seed: Int = 1) -> Season {
  var season = played(plant, day - 1, seed: seed)
  season.start_next_day()
  season
}

pub fn plan_of(herd: [Aphid], laps: List<List<Place>>) -> Plan {
  Plan.of(herd, Round { laps }) else panic("it doesn't fit")
}

pub fn places_and_times(herd: [Aphid]) -> List<(Int, Int)> {
  herd.map(aphid => (Int(aphid.place), Int(aphid.filling_time)))
}

// The first version wrote this, at the end of a season on the thistle.
pub const first_version_save = """
  \{"plant":"thistle","seasons":[\{"plant":"thistle","seed":77,"days":[
  \{"round":\{"laps":[[2,4,8,11],[2,6,8]]},"spilled":0,"was_shown":false},
  \{"round":\{"laps":[[2,4,8,11],[2,6,8,10]]},"spilled":0,"was_shown":false},
  \{"round":\{"laps":[[2,4,8,11],[2,8,10,11],[2,6,8,9]]},"spilled":0,"was_shown":false},
  \{"round":\{"laps":[[2,3,8,11],[2,4,8,10],[2,3,8,11],[2,6,8,9]]},"spilled":0,"was_shown":false}
  ],"collected":319}]}
  """

// The places of the whole herd, in walking order.
pub fn everyone(season: Season) -> List<Place> {
  season.garden.scene.aphids.map(aphid => Place(aphid.place)).sorted()
}

// How many of a plant's days are over, for a test that draws one of its mornings.
pub type DaysDone = Int where 0 <= it < 4

// A slip does the opposite of what the known round or the knots ask, for one beat.
pub type Move = follow(beats: u8) | slip | take_back | start_over(Restart)
pub type Restart = rain | show_round | walk_plan

pub fn is_asked(season: Season) -> Bool {
  stops = season.guide()?.stops else season.garden.known_round.stops(season.laps.size)
  stops.has(season.garden.scene.ant.place)
}

pub fn start_over(edit season: Season, restart: Restart) {
  match restart {
    :rain => season.rain()
    :show_round => season.show_round()
    :walk_plan =>
      expect season.walk_plan(plan_of(season.garden.scene.herd(), season.garden.known_round.laps))
  }
}
