import ../season_helpers { played }

// A claim says nothing about a call that never returns, so each game is played once.

test "a lap with a press on every beat stops once at each aphid" {
  expect time_a_lap(played(:bean, 0), [true; 36]) == (14, Lap { stops: [2, 4] })
}

test "a round of two laps and three stops takes 27 beats" {
  expect time_a_round([Aphid(2, 14), Aphid(11, 27)], Round { laps: [[2, 11], [2]] }) == 27
}
