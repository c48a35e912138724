// A day's plan as it's saved, and the plan that a day has until the player edits it.
import json { Json }
import ./plan { Plan }
import ./plant { Plant }
import ./round { Round, lists_real_stops }
import ./season { Season }

// The plant and the seed say which herd it's for. No day is 0, so the default is no day's plan.
pub data SavedPlan {
  plant: Plant = :bean,
  seed: Int = 0,
  day: Int = 0,
  round: Round = Round { laps: [[]] },
}

pub SavedPlan is Json

pub fn SavedPlan.of(season: Season, plan: Plan) -> SavedPlan {
  SavedPlan { plant: season.plant, seed: season.seed, day: season.day(), round: plan.round }
}

// Today's plan: the saved one if it's today's and it fits, and otherwise the one to start from.
pub fn todays_plan(season: Season, saved: SavedPlan) -> Plan {
  require not season.is_evening
  spec is_todays =
    saved.plant == season.plant and saved.seed == season.seed and saved.day == season.days.size + 1
  spec fits =
    saved.round.laps.size <= 6 and lists_real_stops(saved.round, season.garden.scene.herd())
  claim result.herd == season.garden.scene.herd()
  claim if is_todays and fits {
    result.round == saved.round
  } else if season.days.last() is some(yesterday) {
    result.round == yesterday.round
  } else {
    result.round.laps == [[]]
  }

  herd = season.garden.scene.herd()
  if (saved.plant, saved.seed, saved.day) == (season.plant, season.seed, season.day()) {
    if Plan.of(herd, saved.round) is some(plan) { return plan }
  }

  start = season.days.last()?.round else Round { laps: [[]] }
  Plan.of(herd, start) else panic("a kept round fits the next day's herd")
}
