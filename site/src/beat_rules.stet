// What one beat does to a season. It's all proof, for the claims on `Season.tick`.
import ./aphid { Place, capacity }
import ./diary { Lap, best_draft }
import ./knots { are_next_knots }
import ./season { Season }

// The aphids who were full lose their five drops, and no others do.
pub spec fn spills_the_full(before: Season, now: Season, spills: [Place]) -> Bool {
  spills == before.garden.scene.aphids.filter(aphid => aphid.is_full()).map(it => it.place)
    and now.garden.tally.spilled == before.garden.tally.spilled + capacity * spills.size
}

// While the knots are shown, nothing spills unless the ant is at one and hasn't milked.
pub spec fn spares_a_follower(before: Season, spills: [Place]) -> Bool {
  ant = before.garden.scene.ant
  before.guide() is not some(guide)
    or spills.is_empty()
    or (guide.stops.has(ant.place) and not ant.has_milked)
}

// The lap is recorded as it was walked, and ends at the nest.
pub spec fn records_the_lap(before: Season, now: Season, spills: [Place]) -> Bool {
  next = before.garden.scene.ticked()
  walked = if next.is_at_nest() { now.laps[now.laps.size - 1] } else { now.lap }
  steps_in_honeydew = next.ant.place != before.garden.scene.ant.place and next.ant.is_wading
  walked.stops == before.lap.stops
    and walked.spills == before.lap.spills + spills
    and walked.wades == before.lap.wades + (if steps_in_honeydew { 1 } else { 0 })
    and if next.is_at_nest() {
      now.laps == before.laps + [walked] and now.lap == Lap {}
    } else {
      now.laps == before.laps
    }
}

// The day ends just when a lap completes a round that's kept, and that round is the day's.
pub spec fn ends_with_a_kept_round(before: Season, now: Season) -> Bool {
  next = before.garden.scene.ticked()
  if next.is_at_nest() and best_draft(now.laps, next) is some(draft) and draft.laps_to_repeat == 0 {
    now.is_evening
      and now.days.size == before.days.size + 1
      and now.days[now.days.size - 1].round == draft.round
      and now.garden.tally.collected == before.garden.tally.collected + next.drops_held()
  } else {
    not now.is_evening
  }
}

// If it doesn't end, the scene is a beat later, and the knots change only as a lap ends.
pub spec fn goes_on(before: Season, now: Season) -> Bool {
  next = before.garden.scene.ticked()
  now.garden.scene == next
    and now.garden.tally.collected == before.garden.tally.collected
    and now.days == before.days
    and if next.is_at_nest() {
      are_next_knots(now.knots, before.knots, now.laps, next, best_draft(now.laps, next))
    } else {
      now.knots == before.knots
    }
}
