// A round that the player is working out for a herd. Unlike a kept one, it needn't hold.
import ./aphid { Aphid, Place }
import ./diary { most_laps }
import ./round { Round, are_real_stops, lists_real_stops }

pub type Plan { pub readonly herd: List<Aphid>, pub readonly round: Round }
  claim 1 <= @round.laps.size <= 6 and lists_real_stops(@round, @herd)
  claim every method { @herd == old @herd }

// The round as a plan for this herd, if it fits.
pub fn Plan.of(take herd: List<Aphid>, take round: Round) -> Plan? {
  claim (result is not none) == (round.laps.size <= 6 and lists_real_stops(round, herd))
  claim if result is some(plan) { plan.herd == herd and plan.round == round }

  if round.laps.size > most_laps or not round.laps.all(stops => are_real_stops(stops, herd)) {
    return none
  }

  Plan { herd, round }
}

// Ties a knot where a lap, counted from 0, crosses an aphid's row, or unties the one that's there.
pub fn Plan.toggle(edit self, lap: Size, index: Size) {
  require lap < @round.laps.size and index < @herd.size
  claim @round.laps.size == old @round.laps.size
  claim every other, stops in old @round.laps { other == lap or @round.laps[other] == stops }
  claim every place: Place {
    had_knot = (old @round.laps)[lap].has(place)
    @round.laps[lap].has(place) == if place == @herd[index].place { not had_knot } else { had_knot }
  }

  place: Place = @herd[index].place
  stops = @round.laps[lap]
  knot: List<Place> = if stops.has(place) { [] } else { [place] }
  @round.laps[lap] = stops.filter(stop => stop < place) + knot + stops.filter(stop => stop > place)
}

pub fn Plan.can_add_lap(self) -> Bool { @round.laps.size < most_laps }

pub fn Plan.add_lap(edit self) {
  claim @round.laps
    == if old @round.laps.size < 6 { old @round.laps + [[]] } else { old @round.laps }

  if @can_add_lap() { @round.laps.push([]) }
}

pub fn Plan.can_remove_lap(self) -> Bool { @round.laps.size > 1 }

pub fn Plan.remove_lap(edit self) {
  claim @round.laps == (old @round.laps)[..max(1, old @round.laps.size - 1)]

  if @can_remove_lap() { _ = @round.laps.pop() }
}
