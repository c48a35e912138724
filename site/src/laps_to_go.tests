// The laps that are said to be left while there are gold knots.
import test_tabs { BrowserTab, css }
import ./aphid { Place }
import ./knots { Guide }
import ./plan { Plan }
import ./plant { Plant }
import ./round { Round }
import ./season { Day, Season }
import ./page_helpers {
  advice_shown, drop_counts, knot_places, make_plan, open_morning, open_plan, walk_lap, walk_laps,
  walk_to,
}
import ./season_helpers {
  DaysDone, Move, everyone, is_asked, morning, plan_of, play_beat, play_lap, start_over,
}

// If there are knots, this milks at just those until the evening. They have to last that long,
// nothing may spill, and the laps to go have to be right on every beat.
fn is_count_right(take season: Season) -> Bool {
  last_lap = season.laps.size + (season.guide()?.laps_to_go else return true)
  spilled = season.garden.tally.spilled
  while not season.is_evening {
    guide = season.guide() else return false
    if guide.laps_to_go < 1 or season.laps.size + guide.laps_to_go != last_lap { return false }
    play_beat(edit season, guide.stops.has(season.garden.scene.ant.place))
  }

  season.laps.size == last_lap and season.garden.tally.spilled == spilled
}

test "a shown round ends each day after twice its laps, with no spill" (plant: Plant, seed: u32) {
  set_time_limit(120s)
  var season = Season(plant, seed)
  for _ in 0..plant.day_count() {
    season.start_next_day()
    season.show_round()
    for laps_to_go in reverse 1..=2 * season.garden.known_round.laps.size {
      guide = season.guide() else panic("the guide has gone")
      expect guide.laps_to_go == laps_to_go and not season.is_evening
      play_lap(edit season, guide.stops)
    }

    expect season.is_evening
  }

  expect season.is_over() and season.garden.tally.spilled == 0
  expect season.days.all(day => day.was_shown)
}

test "the first knots that are read from any laps last for just the laps that are said to be left" (
  history: List<[Bool; 2]>,
) {
  var season = Season(:bean, 3)
  places = everyone(season)
  for choices in history {
    if season.is_evening or season.guide() is not none { break }
    play_lap(edit season, places.filter(place => choices[if place == 2 { 0 } else { 1 }]))
  }

  expect is_count_right(season)
}

// Checks each way to go on for some laps with no spill, and returns how many of them have knots.
fn check_openings(season: Season, laps: Int) -> Int {
  if season.is_evening or season.garden.tally.spilled > 0 { return 0 }
  expect is_count_right(season)
  var with_knots = if season.guide() is none { 0 } else { 1 }
  if laps == 0 { return with_knots }
  choices: List<List<Place>> = [[2], [2, 4], [2, 6], [2, 4, 6]]
  for stops in choices {
    var next = copy season
    play_lap(edit next, stops)
    with_knots += check_openings(next, laps - 1)
  }

  with_knots
}

test "the laps to go are right after every opening of up to seven laps on the bean's second day" {
  set_time_limit(120s)
  season = morning(:bean, 2)
  expect check_openings(season, 7) > 1000
}

test "a plan with a shorter round inside it counts its laps to the day's true end" {
  var season = Season(:bean, 1)
  expect season.walk_plan(plan_of(season.garden.scene.herd(), [[2], [2, 4], [2, 4]]))
  expect season.guide() == Guide { stops: [2], laps_to_go: 3 }
  for _ in 0..3 { play_lap(edit season, season.guide()?.stops else []) }
  expect season.days == [Day { round: Round { laps: [[2, 4]] }, spilled: 0, was_shown: false }]
}

// Follows just the knots, and says whether the day ended on time, with no more spills.
fn ends_as_promised(take season: Season, plan: Plan) -> Bool {
  if not season.walk_plan(plan) { return false }
  spilled = season.garden.tally.spilled
  promised = season.guide()?.laps_to_go else return false
  for lap in 0..promised {
    guide = season.guide() else return false
    if guide != (Guide { stops: plan.round.stops(lap), laps_to_go: promised - lap }) {
      return false
    }

    play_lap(edit season, guide.stops)
  }

  season.is_evening and season.garden.tally.spilled == spilled
}

// Pip has to be milked on every lap, so the choices are of the laps for Moss.
test "every plan that holds on the bean's first day ends it after just the laps that it promised" {
  set_time_limit(120s)
  var season = Season(:bean, 1), walked = 0
  for _ in 0..3 { play_lap(edit season, []) }
  for lap_count in 1..=6 {
    for choice in 0..1 << lap_count {
      plan = plan_of(
        season.garden.scene.herd(),
        List.filled_by(lap_count, lap => if (choice >> lap) % 2 == 1 { [2, 4] } else { [2] }),
      )

      if not plan.holds() { continue }
      expect ends_as_promised(season, plan)
      walked += 1
    }
  }

  // She can't be passed twice running.
  expect walked == 1 + 3 + 4 + 7 + 11 + 18
}

test "a plan that's edited from any day's known round ends it after just the laps that it promised" (
  plant: Plant,
  seed: u32,
  days: DaysDone,
  edits: [(u8, u8); 12],
) {
  set_time_limit(120s)
  var season = morning(plant, days + 1, seed: seed)
  known = season.garden.known_round
  var plan = plan_of(
    season.garden.scene.herd(),
    List.filled_by(6 - 6 % known.laps.size, lap => known.stops(lap)),
  )
  for (lap, index) in edits {
    var edited = copy plan
    edited.toggle(Int(lap) % plan.round.laps.size, Int(index) % plan.herd.size)
    if edited.holds() { plan = edited }
  }

  expect ends_as_promised(season, plan)
}

test "wherever the knots came from, following them takes just the laps that are said to be left" (
  plant: Plant,
  seed: u32,
  days: DaysDone,
  opening: [u8; 6],
  moves: [Move; 12],
) {
  set_time_limit(120s)
  var season = morning(plant, days + 1, seed: seed)

  // Each of these laps is the known round's, but may add or leave out a stop after Pip's.
  for choice in opening {
    others = everyone(season)[1..]
    changed = others.get(Int(choice) % (others.size + 1))
    known = season.garden.known_round.stops(season.laps.size)
    play_lap(edit season, everyone(season).filter(place => known.has(place) != (place == changed)))
    expect is_count_right(season)
  }

  for move in moves {
    match move {
      :follow(beats) => for _ in 0..beats % 32 { play_beat(edit season, is_asked(season)) }
      :slip => play_beat(edit season, not is_asked(season))
      :take_back => _ = season.take_back_lap()
      :start_over(restart) => if not season.is_evening { start_over(edit season, restart) }
    }

    expect is_count_right(season)
  }
}

fn laps_in_garden(tab: BrowserTab) -> List<Text> { tab.texts(css(".hub .prompt")) }

test "the laps to go count a shorter round that the knots will lead to" with test_tabs {
  set_time_limit(120s)
  tab = open_morning(:bean, 2)
  walk_laps(tab, [[2, 4, 6], [2], [2, 4]])
  expect laps_in_garden(tab) == ["2 laps to go"] and advice_shown(tab).contains("for 2 more laps")
  expect knot_places(tab) == [2, 4, 6]
  walk_lap(tab, [2, 4, 6])
  expect laps_in_garden(tab) == ["1 lap to go"] and knot_places(tab) == [2, 4, 6]
  walk_lap(tab, [2, 4, 6])
  expect tab.texts(css(".laps li")) == ["Lap 1 Pip, Moss, Fern 15 beats"]
  expect drop_counts(tab) == ["47", "0", "0", "47"]
}

test "the laps to go are right after six laps, and again once a lap is taken back" with test_tabs {
  set_time_limit(120s)
  tab = open_morning(:bean, 2)
  walk_laps(tab, [[2, 4, 6], [2], [2, 4], [2, 6], [2, 4], [2]])
  expect laps_in_garden(tab) == ["2 laps to go"]
  walk_lap(tab, knot_places(tab))
  expect laps_in_garden(tab) == ["1 lap to go"]
  walk_to(tab, 1)
  for _ in 0..2 { tab.press("b") }
  expect advice_shown(tab).contains("for 2 more laps")
  tab.press("space")
  expect tab.is_visible("Lap 7") and laps_in_garden(tab) == ["2 laps to go"]
  for _ in 0..2 { walk_lap(tab, knot_places(tab)) }
  expect tab.is_visible("A round you can keep") and drop_counts(tab) == ["69", "0", "0", "69"]
}

test "a plan with a shorter round inside it ends the day early, just when it said that it would"
    with test_tabs {
  tab = open_plan(1)
  make_plan(tab, "Pip / Pip, Moss / Pip, Moss")
  expect tab.texts(css("td.beats")) == ["13", "14", "14"]
    and tab.texts(css("td.wait")) == ["14", "27"]
  tab.click("Walk this plan")
  expect advice_shown(tab).contains("for 3 more laps")
  tab.press("space")
  for laps_left in ["3 laps to go", "2 laps to go", "1 lap to go"] {
    expect tab.is_visible(laps_left)
    walk_lap(tab, knot_places(tab))
  }

  expect tab.texts(css(".laps li")) == ["Lap 1 Pip, Moss 14 beats"]
}
