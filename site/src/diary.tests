import ./aphid { Aphid }

// The quick aphid allows two stops a lap, so the others have to take turns.
const dawn = Scene([Aphid(2, 14), Aphid(5, 28), Aphid(9, 28)])
const left = Lap { stops: [2, 5] }
const right = Lap { stops: [2, 9] }

fn laps_to_repeat(laps: [Lap]) -> Int? { best_draft(laps, dawn)?.laps_to_repeat }

test "a round is found after one time through, and kept after two" {
  expect laps_to_repeat([]) is none
  expect laps_to_repeat([left]) is none
  expect laps_to_repeat([left, right]) == 2
  expect laps_to_repeat([left, right, left]) == 1
  expect laps_to_repeat([left, right, left, right]) == 0
}

test "a draft starts with the lap that comes next" {
  expect best_draft([left, right, left], dawn)?.round == Round { laps: [[2, 9], [2, 5]] }
}

test "laps that repeat aren't a round if an aphid is left out" {
  expect laps_to_repeat([left, left, left, left]) is none
}

test "a lap with a spill or a sticky place doesn't count" {
  expect laps_to_repeat([Lap { ..left, spills: [9] }, right]) is none
  expect laps_to_repeat([Lap { ..left, wades: 1 }, right, left, right]) == 1
}

test "a longer routine counts too, even when a shorter one would do" {
  roomy = Scene([Aphid(2, 15), Aphid(5, 60)])
  both = Lap { stops: [2, 5] }
  one = Lap { stops: [2] }
  expect best_draft([both, one, one, both, one, one], roomy)
    == Draft { round: Round { laps: [[2, 5], [2], [2]] }, laps_to_repeat: 0 }
}
