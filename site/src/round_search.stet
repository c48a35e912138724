// Searches for a round that suits a herd with a newcomer in it. It only proposes: the garden
// rehearses what it finds.
import ./aphid { Aphid, Place }
import ./round { Round }

// Every herd has a round this short, though a player may keep a longer one.
const most_laps_searched = 4

// A round with the fewest laps that will do, if there's one of up to `most_laps_searched`.
pub fn find_round(herd: [Aphid]) -> Round? {
  // The quickest aphids leave the least choice, so they're fitted in first.
  by_speed = herd.sorted_by(aphid => aphid.filling_time)
  for lap_count in 1..=most_laps_searched {
    no_stops = Round { laps: List.filled(lap_count, List<Place>()) }
    if fit(by_speed, 0, no_stops) is some(round) { return round }
  }

  none
}

// Adds stops for the aphids from `next` on to a round that suits the ones before it. A stop can
// only make others wait longer, so a choice that fails is never mended by a later one.
fn fit(herd: [Aphid], next: Size, round: Round) -> Round? {
  aphid = herd.get(next) else return round
  for laps in choices_of_laps(round.laps.size) {
    fuller = with_stops(copy round, aphid.place, laps)
    if herd[..next + 1].all(fitted => fuller.longest_wait(fitted.place) <= fitted.filling_time) {
      if fit(herd, next + 1, fuller) is some(found) { return found }
    }
  }

  none
}

// Every way to choose one or more of the laps, with the shortest choices first.
fn choices_of_laps(lap_count: Int) -> List<List<Int>> {
  var choices: List<List<Int>> = [[]]
  for lap in 0..lap_count { choices.append(choices.map(laps => laps + [lap])) }
  choices[1..].sorted_by(laps => laps.size)
}

fn with_stops(take round: Round, place: Place, laps: [Int]) -> Round {
  for lap in laps {
    round.laps[lap].push(place)
    round.laps[lap].sort()
  }

  round
}
