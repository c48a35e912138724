// Searches for a round that suits a herd. It only proposes: the garden rehearses what it finds.
import ./aphid { Aphid, Place, place_count }
import ./round { Round }

const most_laps = 4

// A round with the fewest laps that will do, if there's one of up to `most_laps`.
pub fn find_round(herd: [Aphid]) -> Round? {
  // The quickest aphids leave the least choice, so they're fitted in first.
  by_speed = herd.sorted_by(aphid => aphid.filling_time)
  for lap_count in 1..=most_laps {
    no_stops = Round { laps: List.filled(lap_count, List<Place>()) }
    if fit(by_speed, 0, no_stops) is some(round) { return round }
  }

  none
}

// Adds stops for the aphids from `next` on to a round that suits the ones before it. A stop can
// only make others wait longer, so a choice that fails is never mended by a later one.
fn fit(herd: [Aphid], next: Size, round: Round) -> Round? {
  aphid = herd.get(next) else return round
  for laps in choices_of_laps(round.laps.size) {
    fuller = with_stops(copy round, aphid.place, laps)
    if herd[..next + 1].all(fitted => longest_wait(fuller, fitted.place) <= fitted.filling_time) {
      if fit(herd, next + 1, fuller) is some(found) { return found }
    }
  }

  none
}

// Every way to choose one or more of the laps, with the shortest choices first.
fn choices_of_laps(lap_count: Int) -> List<List<Int>> {
  var choices: List<List<Int>> = [[]]
  for lap in 0..lap_count { choices.append(choices.map(laps => laps + [lap])) }
  choices[1..].sorted_by(laps => laps.size)
}

fn with_stops(take round: Round, place: Place, laps: [Int]) -> Round {
  for lap in laps {
    round.laps[lap].push(place)
    round.laps[lap].sort()
  }

  round
}

// The most beats from one stop at a place to the next, as the round repeats. It has to stop there.
pub fn longest_wait(round: Round, place: Place) -> Int {
  var times = List<Int>(), lap_start = 0
  for stops in round.laps {
    if stops.find(place) is some(earlier_stops) { times.push(lap_start + place + earlier_stops) }
    lap_start += place_count + stops.size
  }

  var longest = round.beats() - (times[times.size - 1] - times[0])
  for i in 1..times.size { longest = max(longest, times[i] - times[i - 1]) }
  longest
}
