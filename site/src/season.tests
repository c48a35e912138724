import ./season_helpers {
  DaysDone, Move, everyone, is_asked, morning, plan_of, play_beat, play_lap, played, start_over,
}

test "the first day ends when both aphids have been milked for two laps running" {
  var season = Season(:bean, 1)
  stops = everyone(season)
  play_lap(edit season, stops)
  expect season.guide() == Guide { stops, laps_to_go: 1 } and not season.is_evening
  play_lap(edit season, stops)
  expect season.is_evening and season.day() == 1
  expect season.days == [Day { round: Round { laps: [stops] }, spilled: 0, was_shown: false }]
  season.start_next_day()
  season.start_next_day()
  expect season.day() == 2 and season.garden.scene.aphids.size == 3 and season.laps.is_empty()
}

test "a lap records its spills and its sticky places, and the day counts what was lost" {
  var season = Season(:bean, 1)
  play_lap(edit season, [])
  play_lap(edit season, [])
  expect season.laps == [Lap {}, Lap { spills: [2] }]
  for _ in 0..4 { play_lap(edit season, everyone(season)) }
  expect season.laps[2..].map(lap => lap.beats()) == [15, 15, 14, 14]
  expect season.is_evening and season.days[0].spilled == 5
}

test "yesterday's spills and help aren't counted against today" {
  var season = Season(:bean, 1)
  play_lap(edit season, [])
  season.show_round()
  for _ in 0..2 {
    while not season.is_evening { play_lap(edit season, everyone(season)) }
    season.start_next_day()
  }

  expect season.days.map(day => (day.spilled, day.was_shown)) == [(5, true), (0, false)]
}

test "a plan isn't walked if it would spill, or is another herd's, or the day is over" {
  var season = Season(:bean, 1)
  play_lap(edit season, [])
  before = copy season
  expect not season.walk_plan(plan_of(season.garden.scene.herd(), [[2]]))
  other = plan_of([Aphid(2, 15)], [[2]])
  expect other.holds() and not season.walk_plan(other) and season == before

  var evening = played(:bean, 1)
  expect not evening.walk_plan(plan_of(evening.garden.scene.herd(), [[2, 4]]))
    and evening == played(:bean, 1)
}

test "a spill on a lap that's taken back is still counted, and the evening tells of it" {
  var season = Season(:bean, 1)
  play_lap(edit season, [])
  play_lap(edit season, [4])
  expect season.garden.tally == Tally { made: 11, collected: 2, spilled: 5 }
  expect season.take_back_lap() and season.garden.tally == Tally { made: 10, spilled: 5 }
  expect season.take_back_lap() and season.garden.tally == Tally { made: 5, spilled: 5 }
  expect season.garden.scene == Season(:bean, 1).garden.scene and not season.take_back_lap()
  for _ in 0..2 { play_lap(edit season, [2, 4]) }
  expect season.days == [Day { round: Round { laps: [[2, 4]] }, spilled: 5, was_shown: false }]
}

test "a finished day can't be taken back, in its evening or on the next morning" {
  var season = played(:bean, 1)
  expect not season.take_back_lap() and season == played(:bean, 1)
  season.start_next_day()
  dawn = copy season
  play_lap(edit season, [2, 4])
  expect season.take_back_lap() and not season.take_back_lap() and season == dawn
}

fn replayed(take season: Season, presses: [Bool]) -> Season {
  for is_pressed in presses { play_beat(edit season, is_pressed) }
  season
}

// All that a player can see, other than the spills that are counted.
fn look_alike(one: Season, other: Season) -> Bool {
  one.garden.scene == other.garden.scene
    and one.garden.tally.collected == other.garden.tally.collected
    and (one.laps, one.lap, one.guide()) == (other.laps, other.lap, other.guide())
    and one.days.map(day => (day.round, day.was_shown))
      == other.days.map(day => (day.round, day.was_shown))
}

// The model never takes anything back. It drops a lap's presses, and plays the rest again from
// dawn.
test "a day with laps taken back goes just as one in which they were never walked" (
  plant: Plant,
  days: DaysDone,
  moves: [Move; 40],
) {
  set_time_limit(120s)
  var season = morning(plant, days + 1)
  var dawn = copy season, model = copy season, spilled = 0
  var presses = List<Bool>(), departures = List<Int>()
  for move in moves {
    if season.is_evening { break }
    match move {
      :follow(_) | :slip => for _ in 0..if move is :follow(beats) { beats % 32 } else { 1 } {
        if model.is_evening { break }
        if model.garden.scene.is_at_nest() { departures.push(presses.size) }
        is_pressed = is_asked(model) != (move is :slip)
        presses.push(is_pressed)
        spilled -= model.garden.tally.spilled
        play_beat(edit model, is_pressed)
        spilled += model.garden.tally.spilled
        play_beat(edit season, is_pressed)
      }
      :take_back => {
        expect season.take_back_lap() == not departures.is_empty()
        presses.truncate(departures.pop() else 0)
        model = replayed(dawn, presses)
      }
      :start_over(restart) => {
        spilled += model.garden.scene.drops_held()
        start_over(edit season, restart)
        start_over(edit model, restart)
        (dawn, presses, departures) = (model, [], [])
      }
    }

    tally = season.garden.tally
    expect look_alike(season, model) and tally.spilled == spilled
    expect tally.made == tally.collected + spilled + model.garden.scene.drops_held()
  }

  if season.is_evening { expect season.days[days].spilled == spilled }
}
