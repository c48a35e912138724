// What the ant has done today, lap by lap, and the round that can be read from it.
import ./aphid { Place }
import ./round {
  Round, can_keep, clean_lap_beats, lists_real_stops, most_laps_in_round, never_spills,
}
import ./scene { Ant, Scene }

// The places where the ant stopped, the places of the aphids who spilled, and how often she waded.
pub data Lap { stops: List<Place> = [], spills: List<Place> = [], wades: Int = 0 }

pub fn Lap.beats(self) -> Int { clean_lap_beats(@stops) + @wades }

// Adds a beat, in which these aphids spilled and which left the ant like this.
pub fn Lap.record_beat(edit self, spills: [Place], ant: Ant) {
  @spills.extend(spills)
  if ant.is_wading and ant.beats_here == 0 { @wades += 1 }
}

pub fn Lap.is_clean(self) -> Bool {
  claim result == (@spills.size == 0 and @wades == 0)

  @spills.is_empty() and @wades == 0
}

// A round that would hold, starting with the next lap, and how many more of its laps it takes to
// have walked it twice running.
pub data Draft { round: Round, laps_to_repeat: Int }

pub fn Draft.is_kept(self) -> Bool { @laps_to_repeat == 0 }

// Of the rounds in the latest laps, the one that's nearest to having been walked twice running.
pub fn best_draft(laps: [Lap], scene: Scene) -> Draft? {
  claim if result is some(draft) {
    is_sound(draft, laps, scene) and 0 <= draft.laps_to_repeat and draft.round.laps.size <= 6
  }

  // No round of one to six laps is overlooked.
  claim every length in 1..=6 {
    if has_been_kept(laps, length, scene) { result is some(draft) and draft.laps_to_repeat == 0 }
  }

  var best: Draft? = none
  for length in 1..min(most_laps_in_round, laps.size) + 1 {
    // Once a round that has been kept is found, no longer one takes its place.
    invariant every shorter in 1..length {
      if has_been_kept(laps, shorter, scene) { best is some(draft) and draft.laps_to_repeat == 0 }
    }

    draft = draft_of_length(laps, length, scene) else continue
    if best is some(other) and other.laps_to_repeat <= draft.laps_to_repeat { continue }
    best = draft
  }

  best
}

// The round never spills from here on. If it counts as kept, the latest laps are that round twice
// over, and all of them were clean.
spec fn is_sound(draft: Draft, laps: [Lap], scene: Scene) -> Bool {
  length = draft.round.laps.size
  never_spills(scene, draft.round)
    and lists_real_stops(draft.round, scene.aphids)
    and 1 <= length <= laps.size
    and laps[laps.size - 1].is_clean()
    and (draft.laps_to_repeat != 0
      or (laps.size >= 2 * length and every i in 0..length {
        first = laps[laps.size - 2 * length + i]
        second = laps[laps.size - length + i]
        first == second and second.is_clean() and second.stops == draft.round.laps[i]
      }))
}

// The latest laps are a clean round of this length twice over, and its rehearsal passes.
spec fn has_been_kept(laps: [Lap], length: Int, scene: Scene) -> Bool {
  1 <= length
    and 2 * length <= laps.size
    and (every i in laps.size - length..laps.size {
      laps[i].is_clean() and laps[i] == laps[i - length]
    })
    and can_keep(scene, Round { laps: laps[laps.size - length..].map(lap => lap.stops) })
}

fn draft_of_length(laps: [Lap], length: Int, scene: Scene) -> Draft? {
  require 1 <= length <= laps.size
  claim if result is some(draft) { is_sound(draft, laps, scene) }
  claim if has_been_kept(laps, length, scene) {
    result is some(draft) and draft.laps_to_repeat == 0
  }

  latest = laps[laps.size - length..]
  round = Round { laps: latest.map(lap => lap.stops) }
  if not latest.all(lap => lap.is_clean()) or not can_keep(scene, round) { return none }
  Draft { round, laps_to_repeat: length - repeats(laps, length) }
}

// How many of the latest laps were the same as the lap one round earlier, up to a whole round.
fn repeats(laps: [Lap], length: Int) -> Int {
  require 1 <= length <= laps.size
  claim 0 <= result <= length and result + length <= laps.size
  claim every i in laps.size - result..laps.size { laps[i] == laps[i - length] }
  claim result == length
    or result + length == laps.size
    or laps[laps.size - result - 1] != laps[laps.size - result - 1 - length]

  var count = 0
  for i in reverse max(length, laps.size - length)..laps.size {
    if laps[i] != laps[i - length] { break }
    count += 1
  }

  count
}
