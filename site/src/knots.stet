// The gold knots, which mark the stops of a round that will hold. This file decides which round
// they mark, and counts the laps to go.
import ./aphid { Place }
import ./course { has_kept_to }
import ./diary { Draft, Lap, best_draft }
import ./plan { Plan }
import ./round { Rehearsal, Round }
import ./scene { Ant, Scene }

pub type Knots {
  pub readonly round: Round,
  // Which of the round's laps the ant is on, from 0.
  pub readonly lap: Size = 0,
  // Whether the player chose the round, by asking to be shown it or by walking her plan. If she
  // didn't, it was read from her own laps.
  pub readonly is_chosen: Bool,
  // The laps until the evening if she follows the knots, counting the one that the ant is on.
  pub readonly laps_to_go: Int,
}
  claim @lap < @round.laps.size

// The stops that they ask for on this lap.
pub fn Knots.stops(self) -> read List<Place> { @round.laps[@lap] }

// The knots at dawn for the verified round. That has the fewest laps that will do, so no shorter
// round inside it can end the day early.
pub fn Knots.of_known_round(take round: Round) -> Knots {
  claim (result.round, result.lap, result.is_chosen) == (old round, 0, true)
  claim result.laps_to_go == 2 * result.round.laps.size

  Knots { laps_to_go: 2 * round.laps.size, round, is_chosen: true }
}

// The knots at dawn for a plan that holds.
pub fn Knots.of_plan(plan: Plan) -> Knots { counted(plan.round, true, [], Scene(plan.herd)) }

// The knots for the next lap, as the last of `laps` ends with `draft` as its best. A chosen round
// wins for as long as every lap keeps to it. Otherwise the draft does, so it may change each lap.
pub fn next_knots(take last: Knots?, laps: [Lap], scene: Scene, draft: Draft?) -> Knots? {
  require not laps.is_empty()
  claim are_next_knots(result, old last, laps, scene, draft)

  if draft is some(best) and best.is_kept() { return none }
  if last is some(knots) and knots.is_chosen and laps[laps.size - 1].stops == knots.stops() {
    lap = (knots.lap + 1) % knots.round.laps.size
    return Knots { ..knots, lap, laps_to_go: knots.laps_to_go - 1 }
  }

  counted((try draft).round, false, laps, scene)
}

pub spec fn are_next_knots(
  next: Knots?,
  last: Knots?,
  laps: [Lap],
  scene: Scene,
  draft: Draft?,
) -> Bool {
  if draft?.laps_to_repeat == 0 {
    next is none
  } else if last is some(knots)
      and knots.is_chosen
      and laps[laps.size - 1].stops == knots.round.laps[knots.lap] {
    next is some(same)
      and (same.round, same.is_chosen) == (knots.round, true)
      and same.lap == (knots.lap + 1) % knots.round.laps.size
      and same.laps_to_go == knots.laps_to_go - 1
  } else if draft is some(best) {
    next is some(own)
      and (own.round, own.lap, own.is_chosen) == (best.round, 0, false)
      and is_counted(own, laps, scene)
  } else {
    next is none
  }
}

// Knots for a round that starts now, with the ant on her nest and these laps behind her.
fn counted(round: Round, is_chosen: Bool, laps: [Lap], scene: Scene) -> Knots {
  laps_to_go = laps_to_evening(round, 0, is_chosen, laps, scene)
    else panic("a round that holds leads to an evening")
  Knots { round, is_chosen, laps_to_go }
}

pub spec fn is_counted(knots: Knots, laps: [Lap], scene: Scene) -> Bool {
  laps_to_evening(knots.round, knots.lap, knots.is_chosen, laps, scene) is some(count)
    and count == knots.laps_to_go
}

// Follows knots ahead from the nest, a lap at a time, and counts the laps until a round is kept.
// That may be a shorter round than theirs. It's none if her own knots run out on the way, or if a
// chosen round isn't kept by its second time through.
fn laps_to_evening(round: Round, lap: Size, is_chosen: Bool, laps: [Lap], scene: Scene) -> Int? {
  claim if result is some(count) {
    count >= 1 and if is_chosen { laps.size + count <= 2 * round.laps.size }
  }

  // A lap that follows the knots leaves just one fewer to go.
  claim if result is some(count) {
    walked = Lap { stops: round.laps[lap] }
    home = Rehearsal { scene, lap }.later(round, walked.beats()).scene
    draft = best_draft(laps + [walked], home)
    if draft?.laps_to_repeat == 0 {
      count == 1
    } else if is_chosen {
      laps_to_evening(round, (lap + 1) % round.laps.size, true, laps + [walked], home) is some(rest)
        and rest == count - 1
    } else {
      draft is some(best)
        and laps_to_evening(best.round, 0, false, laps + [walked], home) is some(rest)
        and rest == count - 1
    }
  }

  if is_chosen and laps.size >= 2 * round.laps.size { return none }
  walked = Lap { stops: round.laps[lap] }
  home = Rehearsal { scene, lap }.later(round, walked.beats()).scene
  later = laps + [walked]
  draft = best_draft(later, home)
  if draft is some(best) and best.is_kept() { return 1 }
  rest = if is_chosen {
    laps_to_evening(round, (lap + 1) % round.laps.size, true, later, home)
  } else {
    laps_to_evening((try draft).round, 0, false, later, home)
  }

  1 + try rest
}

// What the player is shown of the knots.
pub data Guide { stops: List<Place>, laps_to_go: Int }

// They're shown for as long as the stops that the ant has made on this lap have kept to them.
pub fn Knots.guide(self, made: [Place], ant: Ant) -> Guide? {
  claim if result is some(guide) {
    guide == Guide { stops: @round.laps[@lap], laps_to_go: @laps_to_go }
      and has_kept_to(guide.stops, made, ant)
  }

  so_far = @stops().filter(stop => stop < ant.place or (stop == ant.place and ant.has_milked))
  if made == so_far { Guide { stops: @stops(), laps_to_go: @laps_to_go } } else { none }
}
