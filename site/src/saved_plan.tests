import ./season_helpers { morning, plan_of }

test "a first day's plan starts as an empty lap, and a later day's as yesterday's round" {
  expect todays_plan(morning(:bean, 1), SavedPlan {}).round.laps == [[]]
  expect todays_plan(morning(:bean, 3), SavedPlan {}).round.laps == [[2, 4, 6]]
}

// Every herd has Pip at place 2, so this plan would fit any of them.
test "a saved plan comes back on its own day of its own herd, and on no other" {
  today = morning(:bean, 2)
  plan = plan_of(today.garden.scene.herd(), [[], [2]])
  saved = json.decode<SavedPlan>(json.encode(SavedPlan.of(today, plan)))
  expect todays_plan(today, saved) == plan
  for other in [
    morning(:bean, 1),
    morning(:bean, 3),
    morning(:bean, 2, seed: 2),
    morning(:rose, 2),
  ] {
    expect todays_plan(other, saved) == todays_plan(other, SavedPlan {})
  }
}

test "any round that's saved for today is either offered or dropped" (round: Round) {
  saved = SavedPlan { plant: :bean, seed: 1, day: 3, round }
  laps = todays_plan(morning(:bean, 3), saved).round.laps
  expect laps == round.laps or laps == [[2, 4, 6]]
}
