import ../season_helpers { morning, plan_of, play_beat, played }

// A claim says nothing about a call that never returns, so each game is played once.

test "following the last day's round from dawn ends the season" {
  dawn = morning(:thistle, 4)
  expect not follow_known_round(dawn, 127).is_evening
  expect follow_known_round(dawn, 128).is_over()
}

test "following a plan's knots ends the day, early if it has a shorter round inside it" {
  dawn = played(:bean, 0)
  plan = plan_of(dawn.garden.scene.herd(), [[2], [2, 4], [2, 4]])
  expect follow_plan(dawn, plan) is some((3, evening)) and evening.days.size == 1
}

test "following the knots of a first lap ends the day on the second" {
  var season = played(:bean, 0)
  while season.garden.scene.ant.place < 11 { play_beat(edit season, true) }
  expect follow_own_knots(season) is some((2, evening)) and evening.days.size == 1
}
