fn walk_lap(edit season: Season, stops: [Place]) {
  loop {
    if stops.has(season.garden.scene.ant.place) { _ = season.milk() }
    _ = season.tick()
    if season.garden.scene.is_at_nest() { return }
  }
}

fn everyone(season: Season) -> List<Place> {
  season.garden.scene.aphids.map(aphid => Place(aphid.place)).sorted()
}

test "the first day ends when both aphids have been milked for two laps running" {
  var season = Season(:bean, 1)
  stops = everyone(season)
  walk_lap(edit season, stops)
  expect season.guide() == Guide { stops, laps_to_go: 1 } and not season.is_evening
  walk_lap(edit season, stops)
  expect season.is_evening and season.day() == 1
  expect season.days == [Day { round: Round { laps: [stops] }, spilled: 0, was_shown: false }]
  season.start_next_day()
  season.start_next_day()
  expect season.day() == 2 and season.garden.scene.aphids.size == 3 and season.laps.is_empty()
}

test "a lap records its spills and its sticky places, and the day counts what was lost" {
  var season = Season(:bean, 1)
  walk_lap(edit season, [])
  walk_lap(edit season, [])
  expect season.laps == [Lap {}, Lap { spills: [2] }]
  for _ in 0..4 { walk_lap(edit season, everyone(season)) }
  expect season.laps[2..].map(lap => lap.beats()) == [15, 15, 14, 14]
  expect season.is_evening and season.days[0].spilled == 5
}

test "the guide goes as soon as the ant strays from it" {
  var season = Season(:bean, 1)
  season.show_round()
  _ = season.tick()
  _ = season.tick()
  expect season.guide() is not none
  _ = season.tick()
  expect season.guide() is none
  walk_lap(edit season, [])
  expect not season.is_guided
}

test "following the guide keeps every day's round in time, with no spill" (
  plant: Plant,
  seed: u32,
) {
  set_time_limit(120s)
  var season = Season(plant, seed)
  for _ in 0..plant.day_count() {
    season.start_next_day()
    season.show_round()
    for laps_to_go in reverse 1..=2 * season.garden.known_round.laps.size {
      guide = season.guide() else panic("the guide has gone")
      expect guide.laps_to_go == laps_to_go and not season.is_evening
      walk_lap(edit season, guide.stops)
    }

    expect season.is_evening
  }

  expect season.is_over() and season.garden.tally.spilled == 0
  expect season.days.all(day => day.was_shown)
}

test "whatever came before, a draft that's followed is kept on time" (history: List<[Bool; 2]>) {
  var season = Season(:bean, 3)
  places = everyone(season)
  for choices in history {
    if season.is_evening or season.guide() is not none { break }
    walk_lap(edit season, places.filter(place => choices[if place == 2 { 0 } else { 1 }]))
  }

  spilled = season.garden.tally.spilled
  promised = season.guide()?.laps_to_go else return
  for _ in 0..promised {
    if not season.is_evening { walk_lap(edit season, season.guide()?.stops else []) }
  }

  expect season.is_evening and season.garden.tally.spilled == spilled
}

test "yesterday's spills and help aren't counted against today" {
  var season = Season(:bean, 1)
  walk_lap(edit season, [])
  season.show_round()
  for _ in 0..2 {
    while not season.is_evening { walk_lap(edit season, everyone(season)) }
    season.start_next_day()
  }

  expect season.days.map(day => (day.spilled, day.was_shown)) == [(5, true), (0, false)]
}
