import ./season_helpers { morning, plan_of, play_beat, play_lap, played }

fn everyone(season: Season) -> List<Place> {
  season.garden.scene.aphids.map(aphid => Place(aphid.place)).sorted()
}

test "the first day ends when both aphids have been milked for two laps running" {
  var season = Season(:bean, 1)
  stops = everyone(season)
  play_lap(edit season, stops)
  expect season.guide() == Guide { stops, laps_to_go: 1 } and not season.is_evening
  play_lap(edit season, stops)
  expect season.is_evening and season.day() == 1
  expect season.days == [Day { round: Round { laps: [stops] }, spilled: 0, was_shown: false }]
  season.start_next_day()
  season.start_next_day()
  expect season.day() == 2 and season.garden.scene.aphids.size == 3 and season.laps.is_empty()
}

test "a lap records its spills and its sticky places, and the day counts what was lost" {
  var season = Season(:bean, 1)
  play_lap(edit season, [])
  play_lap(edit season, [])
  expect season.laps == [Lap {}, Lap { spills: [2] }]
  for _ in 0..4 { play_lap(edit season, everyone(season)) }
  expect season.laps[2..].map(lap => lap.beats()) == [15, 15, 14, 14]
  expect season.is_evening and season.days[0].spilled == 5
}

test "the guide goes as soon as the ant strays from it" {
  var season = Season(:bean, 1)
  season.show_round()
  _ = season.tick()
  _ = season.tick()
  expect season.guide() is not none
  _ = season.tick()
  expect season.guide() is none
  play_lap(edit season, [])
  expect season.route is none
}

test "following the guide keeps every day's round in time, with no spill" (
  plant: Plant,
  seed: u32,
) {
  set_time_limit(120s)
  var season = Season(plant, seed)
  for _ in 0..plant.day_count() {
    season.start_next_day()
    season.show_round()
    for laps_to_go in reverse 1..=2 * season.garden.known_round.laps.size {
      guide = season.guide() else panic("the guide has gone")
      expect guide.laps_to_go == laps_to_go and not season.is_evening
      play_lap(edit season, guide.stops)
    }

    expect season.is_evening
  }

  expect season.is_over() and season.garden.tally.spilled == 0
  expect season.days.all(day => day.was_shown)
}

test "whatever came before, a draft that's followed is kept on time" (history: List<[Bool; 2]>) {
  var season = Season(:bean, 3)
  places = everyone(season)
  for choices in history {
    if season.is_evening or season.guide() is not none { break }
    play_lap(edit season, places.filter(place => choices[if place == 2 { 0 } else { 1 }]))
  }

  spilled = season.garden.tally.spilled
  promised = season.guide()?.laps_to_go else return
  for _ in 0..promised {
    if not season.is_evening { play_lap(edit season, season.guide()?.stops else []) }
  }

  expect season.is_evening and season.garden.tally.spilled == spilled
}

test "yesterday's spills and help aren't counted against today" {
  var season = Season(:bean, 1)
  play_lap(edit season, [])
  season.show_round()
  for _ in 0..2 {
    while not season.is_evening { play_lap(edit season, everyone(season)) }
    season.start_next_day()
  }

  expect season.days.map(day => (day.spilled, day.was_shown)) == [(5, true), (0, false)]
}

test "a plan with a shorter round inside it counts its laps to the day's true end" {
  var season = Season(:bean, 1)
  expect season.walk_plan(plan_of(season.garden.scene.herd(), [[2], [2, 4], [2, 4]]))
  expect season.guide() == Guide { stops: [2], laps_to_go: 3 }
  for _ in 0..3 { play_lap(edit season, season.guide()?.stops else []) }
  expect season.days == [Day { round: Round { laps: [[2, 4]] }, spilled: 0, was_shown: false }]
}

test "a plan isn't walked if it would spill, or is another herd's, or the day is over" {
  var season = Season(:bean, 1)
  play_lap(edit season, [])
  before = copy season
  expect not season.walk_plan(plan_of(season.garden.scene.herd(), [[2]]))
  other = plan_of([Aphid(2, 15)], [[2]])
  expect other.holds() and not season.walk_plan(other) and season == before

  var evening = played(:bean, 1)
  expect not evening.walk_plan(plan_of(evening.garden.scene.herd(), [[2, 4]]))
    and evening == played(:bean, 1)
}

test "a plan and a shown round replace each other, and the help still counts" {
  var season = Season(:bean, 1)
  plan = plan_of(season.garden.scene.herd(), [[2], [2, 4]])
  expect season.walk_plan(plan)
  season.show_round()
  expect season.guide() == Guide { stops: [2, 4], laps_to_go: 2 }
  expect season.walk_plan(plan) and season.guide() == Guide { stops: [2], laps_to_go: 4 }
  for _ in 0..4 { play_lap(edit season, season.guide()?.stops else []) }
  expect season.days == [Day { round: plan.round, spilled: 0, was_shown: true }]
}

// Follows just the knots, and says whether the day ended on time, with no more spills.
fn ends_as_promised(take season: Season, plan: Plan) -> Bool {
  if not season.walk_plan(plan) { return false }
  spilled = season.garden.tally.spilled
  promised = season.guide()?.laps_to_go else return false
  for lap in 0..promised {
    guide = season.guide() else return false
    if guide != (Guide { stops: plan.round.stops(lap), laps_to_go: promised - lap }) {
      return false
    }

    play_lap(edit season, guide.stops)
  }

  season.is_evening and season.garden.tally.spilled == spilled
}

// Pip has to be milked on every lap, so the choices are of the laps for Moss.
test "every plan that holds on the bean's first day ends it after just the laps that it promised" {
  set_time_limit(120s)
  var season = Season(:bean, 1), walked = 0
  for _ in 0..3 { play_lap(edit season, []) }
  for lap_count in 1..=6 {
    for choice in 0..1 << lap_count {
      plan = plan_of(
        season.garden.scene.herd(),
        List.filled_by(lap_count, lap => if (choice >> lap) % 2 == 1 { [2, 4] } else { [2] }),
      )

      if not plan.holds() { continue }
      expect ends_as_promised(season, plan)
      walked += 1
    }
  }

  // She can't be passed twice running.
  expect walked == 1 + 3 + 4 + 7 + 11 + 18
}

type DaysDone = Int where 0 <= it < 4

test "so does any plan that's reached from the known round by edits that keep it holding" (
  plant: Plant,
  seed: u32,
  days: DaysDone,
  edits: [(u8, u8); 12],
) {
  set_time_limit(120s)
  var season = morning(plant, days + 1, seed: seed)
  known = season.garden.known_round
  var plan = plan_of(
    season.garden.scene.herd(),
    List.filled_by(6 - 6 % known.laps.size, lap => known.stops(lap)),
  )
  for (lap, index) in edits {
    var edited = copy plan
    edited.toggle(Int(lap) % plan.round.laps.size, Int(index) % plan.herd.size)
    if edited.holds() { plan = edited }
  }

  expect ends_as_promised(season, plan)
}

test "a spill on a lap that's taken back is still counted, and the evening tells of it" {
  var season = Season(:bean, 1)
  play_lap(edit season, [])
  play_lap(edit season, [4])
  expect season.garden.tally == Tally { made: 11, collected: 2, spilled: 5 }
  expect season.take_back_lap() and season.garden.tally == Tally { made: 10, spilled: 5 }
  expect season.take_back_lap() and season.garden.tally == Tally { made: 5, spilled: 5 }
  expect season.garden.scene == Season(:bean, 1).garden.scene and not season.take_back_lap()
  for _ in 0..2 { play_lap(edit season, [2, 4]) }
  expect season.days == [Day { round: Round { laps: [[2, 4]] }, spilled: 5, was_shown: false }]
}

test "a finished day can't be taken back, in its evening or on the next morning" {
  var season = played(:bean, 1)
  expect not season.take_back_lap() and season == played(:bean, 1)
  season.start_next_day()
  dawn = copy season
  play_lap(edit season, [2, 4])
  expect season.take_back_lap() and not season.take_back_lap() and season == dawn
}

// A slip does the opposite of what the known round or the knots ask, for one beat.
type Move = follow(beats: u8) | slip | take_back | start_over(Restart)
type Restart = rain | show_round | walk_plan

fn is_asked(season: Season) -> Bool {
  stops = season.guide()?.stops else season.garden.known_round.stops(season.laps.size)
  stops.has(season.garden.scene.ant.place)
}

fn replayed(take season: Season, presses: [Bool]) -> Season {
  for is_pressed in presses { play_beat(edit season, is_pressed) }
  season
}

// All that a player can see, other than the spills that are counted.
fn look_alike(one: Season, other: Season) -> Bool {
  one.garden.scene == other.garden.scene
    and one.garden.tally.collected == other.garden.tally.collected
    and (one.laps, one.lap, one.guide()) == (other.laps, other.lap, other.guide())
    and one.days.map(day => (day.round, day.was_shown))
      == other.days.map(day => (day.round, day.was_shown))
}

// The model never takes anything back. It drops a lap's presses, and plays the rest again from
// dawn.
test "a day with laps taken back goes just as one in which they were never walked" (
  plant: Plant,
  days: DaysDone,
  moves: [Move; 40],
) {
  set_time_limit(120s)
  var season = morning(plant, days + 1)
  var dawn = copy season, model = copy season, spilled = 0
  var presses = List<Bool>(), departures = List<Int>()
  for move in moves {
    if season.is_evening { break }
    match move {
      :follow(_) | :slip => for _ in 0..if move is :follow(beats) { beats % 32 } else { 1 } {
        if model.is_evening { break }
        if model.garden.scene.is_at_nest() { departures.push(presses.size) }
        is_pressed = is_asked(model) != (move is :slip)
        presses.push(is_pressed)
        spilled -= model.garden.tally.spilled
        play_beat(edit model, is_pressed)
        spilled += model.garden.tally.spilled
        play_beat(edit season, is_pressed)
      }
      :take_back => {
        expect season.take_back_lap() == not departures.is_empty()
        presses.truncate(departures.pop() else 0)
        model = replayed(dawn, presses)
      }
      :start_over(restart) => {
        spilled += model.garden.scene.drops_held()
        start_over(edit season, restart)
        start_over(edit model, restart)
        (dawn, presses, departures) = (model, [], [])
      }
    }

    tally = season.garden.tally
    expect look_alike(season, model) and tally.spilled == spilled
    expect tally.made == tally.collected + spilled + model.garden.scene.drops_held()
  }

  if season.is_evening { expect season.days[days].spilled == spilled }
}

fn start_over(edit season: Season, restart: Restart) {
  match restart {
    :rain => season.rain()
    :show_round => season.show_round()
    :walk_plan =>
      expect season.walk_plan(plan_of(season.garden.scene.herd(), season.garden.known_round.laps))
  }
}

// If there are knots, this milks at just those until the evening. They have to last that long, and
// the laps to go have to be right on every beat.
fn is_count_right(take season: Season) -> Bool {
  last_lap = season.laps.size + (season.guide()?.laps_to_go else return true)
  while not season.is_evening {
    guide = season.guide() else return false
    if guide.laps_to_go < 1 or season.laps.size + guide.laps_to_go != last_lap { return false }
    play_beat(edit season, guide.stops.has(season.garden.scene.ant.place))
  }

  season.laps.size == last_lap
}

// Checks each way to go on for some laps with no spill, and returns how many of them have knots.
fn check_openings(season: Season, laps: Int) -> Int {
  if season.is_evening or season.garden.tally.spilled > 0 { return 0 }
  expect is_count_right(season)
  var with_knots = if season.guide() is none { 0 } else { 1 }
  if laps == 0 { return with_knots }
  choices: List<List<Place>> = [[2], [2, 4], [2, 6], [2, 4, 6]]
  for stops in choices {
    var next = copy season
    play_lap(edit next, stops)
    with_knots += check_openings(next, laps - 1)
  }

  with_knots
}

test "the laps to go are right after every opening of up to seven laps on the bean's second day" {
  set_time_limit(120s)
  season = morning(:bean, 2)
  expect check_openings(season, 7) > 1000
}

test "wherever the knots came from, following them takes just the laps that are said to be left" (
  plant: Plant,
  seed: u32,
  days: DaysDone,
  opening: [u8; 6],
  moves: [Move; 12],
) {
  set_time_limit(120s)
  var season = morning(plant, days + 1, seed: seed)

  // Each of these laps is the known round's, but may add or leave out a stop after Pip's.
  for choice in opening {
    others = everyone(season)[1..]
    changed = others.get(Int(choice) % (others.size + 1))
    known = season.garden.known_round.stops(season.laps.size)
    play_lap(edit season, everyone(season).filter(place => known.has(place) != (place == changed)))
    expect is_count_right(season)
  }

  for move in moves {
    match move {
      :follow(beats) => for _ in 0..beats % 32 { play_beat(edit season, is_asked(season)) }
      :slip => play_beat(edit season, not is_asked(season))
      :take_back => _ = season.take_back_lap()
      :start_over(restart) => if not season.is_evening { start_over(edit season, restart) }
    }

    expect is_count_right(season)
  }
}
