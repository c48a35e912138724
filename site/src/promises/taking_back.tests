import ../round { Round }
import ../season_helpers { morning, played }

// A claim says nothing about a call that never returns, so each game is played once.

test "after a lap that's taken back, the day ends on the beat that it would have ended on" {
  dawn = played(:bean, 0)
  second_lap = walk_and_take_back(dawn, [false; 36]).0
  (spilled, back) = walk_and_take_back(second_lap, [false; 36])
  expect spilled.laps.size == 2 and back.laps.size == 1 and back.garden.tally.spilled == 5

  moves: List<Move> =
    [:take_back] + List.filled_by(56, at => if at % 2 == 0 { :milk } else { :beat })
  (one, other) = play_side_by_side(back, second_lap, moves)
  expect one.days.map(day => day.spilled) == [5] and other.days.map(day => day.spilled) == [0]
}

test "taking back a lap leaves yesterday's round as the plan" {
  var season = morning(:bean, 2)
  _ = season.tick()
  expect plan_after_taking_back(season, SavedPlan {}).round == Round { laps: [[2, 4]] }
}
