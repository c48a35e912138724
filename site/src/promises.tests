import ./season_helpers { morning, plan_of, play_beat, played }

// A claim says nothing about a call that never returns, so each of these games is played once.

test "following the last day's round from dawn ends the season" {
  dawn = morning(:thistle, 4)
  expect not follow_known_round(dawn, 127).is_evening
  expect follow_known_round(dawn, 128).is_over()
}

test "a lap with a press on every beat stops once at each aphid" {
  expect time_a_lap(played(:bean, 0), [true; 36]) == (14, Lap { stops: [2, 4] })
}

test "a round of two laps and three stops takes 27 beats" {
  expect time_a_round([Aphid(2, 14), Aphid(11, 27)], Round { laps: [[2, 11], [2]] }) == 27
}

test "an evening that's saved comes back" { expect save_and_reload(played(:bean, 3)) is not none }

test "following a plan's knots ends the day, early if it has a shorter round inside it" {
  dawn = played(:bean, 0)
  plan = plan_of(dawn.garden.scene.herd(), [[2], [2, 4], [2, 4]])
  expect follow_plan(dawn, plan) is some((3, evening)) and evening.days.size == 1
}

test "following the knots of a first lap ends the day on the second" {
  var season = played(:bean, 0)
  while season.garden.scene.ant.place < 11 { play_beat(edit season, true) }
  expect follow_own_knots(season) is some((2, evening)) and evening.days.size == 1
}

test "after a lap that's taken back, the day ends on the beat that it would have ended on" {
  dawn = played(:bean, 0)
  second_lap = walk_and_take_back(dawn, [false; 36]).0
  (spilled, back) = walk_and_take_back(second_lap, [false; 36])
  expect spilled.laps.size == 2 and back.laps.size == 1 and back.garden.tally.spilled == 5

  moves: List<Move> =
    [:take_back] + List.filled_by(56, at => if at % 2 == 0 { :milk } else { :beat })
  (one, other) = play_side_by_side(back, second_lap, moves)
  expect one.days.map(day => day.spilled) == [5] and other.days.map(day => day.spilled) == [0]
}

test "taking back a lap leaves yesterday's round as the plan" {
  var season = morning(:bean, 2)
  _ = season.tick()
  expect plan_after_taking_back(season, SavedPlan {}).round == Round { laps: [[2, 4]] }
}
