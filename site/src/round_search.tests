import ./round { can_keep }
import ./scene { Scene }

test "it finds the shortest round" {
  expect find_round([Aphid(2, 14), Aphid(5, 28)]) == Round { laps: [[2, 5]] }
  expect find_round([Aphid(2, 14), Aphid(5, 28), Aphid(9, 28)]) == Round { laps: [[2, 5], [2, 9]] }
}

test "it finds nothing for a herd that's too quick to keep" {
  expect find_round([Aphid(2, 13), Aphid(5, 900)]) is none
}

type Time = Int where 13 <= it <= 45

// Tries every round of two laps, which covers those of one lap too.
fn has_short_round(herd: [Aphid]) -> Bool {
  var choices: List<List<Place>> = [[]]
  for aphid in herd { choices.append(choices.map(stops => stops + [aphid.place])) }
  choices.any(first => choices.any(second => can_keep(Scene(herd), Round {
    laps: [first, second],
  })))
}

test "what it finds can be kept, and it misses no round of one or two laps" (times: [Time; 3]) {
  herd: List<Aphid> = [Aphid(2, times[0]), Aphid(6, times[1]), Aphid(11, times[2])]
  found = find_round(herd)
  if found is some(round) { expect can_keep(Scene(herd), round) }
  expect has_short_round(herd) == (found is some(round) and round.laps.size <= 2)
}
