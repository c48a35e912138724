// Brings a season back from its saved days. This is part of that module, since no other may finish
// a day that wasn't played.
part of season

// Nobody could make this many drops. A save that has more might leave no room to go on counting.
const most_saved_drops = 1_000_000_000_000

// The season on the evening of the last of these days. It's none if a day's round wouldn't hold.
pub fn resume(plant: Plant, seed: Int, days: [Day], collected: Size) -> Season? {
  claim if result is some(season) {
    season.plant == plant
      and season.seed == seed
      and season.days == days
      and if days.is_empty() {
        is_dawn(season) and season.garden.tally == Tally {}
      } else {
        season.is_evening and season.garden.tally.collected == collected
      }
  }

  // Every cloth shows a round that holds for the herd of its day.
  claim if result is some(season) { every_round_holds(season) }

  if days.size > plant.day_count() { return none }
  var season = Season(plant, seed)
  for done, day in days {
    invariant season.plant == plant and season.seed == seed and season.days == days[..done]
    invariant season.is_evening == (done > 0) and if done == 0 { is_dawn(season) }
    invariant season.garden.tally.spilled == season.days.sum(saved => saved.spilled)
    invariant season.knots is none and every_round_holds(season)

    season.start_next_day()
    if day.round.laps.size > most_laps_in_round or not can_keep(season.garden.scene, day.round) {
      return none
    }

    season.garden.carry_over(0, day.spilled)
    season.days.push(day)
    season.is_evening = true
  }

  // Before the first evening there's nothing to keep, though the first version could save a count.
  if days.is_empty() { return season }
  season.garden.carry_over(collected, 0)
  if season.garden.tally.made > most_saved_drops { return none }
  season
}

// Each day's round has real stops, and from dawn it never lets that day's herd spill.
pub spec fn every_round_holds(season: Season) -> Bool {
  every number, day in season.days {
    herd = season.garden.scene.herd()[..season.plant.founders + number]
    never_spills(Scene(herd), day.round) and lists_real_stops(day.round, herd)
  }
}
