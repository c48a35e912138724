// A round that the player is working out for a herd. Unlike a kept one, it needn't hold.
import ./aphid { Aphid, Place }
import ./round {
  Rehearsal, Round, after, are_real_stops, can_keep, is_dry_after, lists_real_stops,
  most_laps_in_round, never_spills,
}
import ./scene { Scene }

pub type Plan { pub readonly herd: List<Aphid>, pub readonly round: Round }
  claim 1 <= @round.laps.size <= 6 and lists_real_stops(@round, @herd)
  claim every method { @herd == old @herd }

// The round as a plan for this herd, if it fits.
pub fn Plan.of(take herd: List<Aphid>, take round: Round) -> Plan? {
  claim (result is not none) == (round.laps.size <= 6 and lists_real_stops(round, herd))
  claim if result is some(plan) { plan.herd == herd and plan.round == round }

  if round.laps.size > most_laps_in_round
      or not round.laps.all(stops => are_real_stops(stops, herd)) {
    return none
  }

  Plan { herd, round }
}

// Ties a knot where a lap, counted from 0, crosses an aphid's row, or unties the one that's there.
pub fn Plan.toggle(edit self, lap: Size, index: Size) {
  require lap < @round.laps.size and index < @herd.size
  claim @round.laps.size == old @round.laps.size
  claim every other, stops in old @round.laps { other == lap or @round.laps[other] == stops }
  claim every place: Place {
    had_knot = (old @round.laps)[lap].has(place)
    @round.laps[lap].has(place) == if place == @herd[index].place { not had_knot } else { had_knot }
  }

  place: Place = @herd[index].place
  stops = @round.laps[lap]
  knot: List<Place> = if stops.has(place) { [] } else { [place] }
  @round.laps[lap] = stops.filter(stop => stop < place) + knot + stops.filter(stop => stop > place)
}

pub fn Plan.can_add_lap(self) -> Bool { @round.laps.size < most_laps_in_round }

pub fn Plan.add_lap(edit self) {
  claim @round.laps
    == if old @round.laps.size < 6 { old @round.laps + [[]] } else { old @round.laps }

  if @can_add_lap() { @round.laps.push([]) }
}

pub fn Plan.can_remove_lap(self) -> Bool { @round.laps.size > 1 }

pub fn Plan.remove_lap(edit self) {
  claim @round.laps == (old @round.laps)[..max(1, old @round.laps.size - 1)]

  if @can_remove_lap() { _ = @round.laps.pop() }
}

// The most beats from one of an aphid's milkings to her next. It's none if she's never milked.
pub fn Plan.longest_wait(self, index: Size) -> Int? {
  claim (result is none) == every stops in @round.laps { not stops.has(@herd[index].place) }

  place = @herd[index].place
  if not @round.laps.any(stops => stops.has(place)) { return none }
  @round.longest_wait(place)
}

// A spill comes after `beats` dry ones. Its lap counts from 1, and on past the plan's end.
pub data Spill { beats: Int, lap: Int, places: List<Place> }

// What would spill first, if the ant followed the plan from dawn and the day never ended.
pub fn Plan.first_spill(self) -> Spill? {
  spec start = Rehearsal { scene: Scene(@herd) }
  claim (result is none) == never_spills(Scene(@herd), @round)
  claim if result is some(spill) {
    not after(start, @round, spill.beats).has_spilled
      and after(start, @round, spill.beats + 1).has_spilled
  }

  if can_keep(Scene(@herd), @round) { return none }

  // Every wait comes up within two rounds, unless it's that of an aphid who's never milked.
  slowest = @herd.map(aphid => aphid.filling_time).max() else 0
  var rehearsal = Rehearsal { scene: Scene(@herd) }, lap = 1
  for beats in 0..2 * @round.beats() + slowest {
    invariant rehearsal == after(start, @round, beats) and not rehearsal.has_spilled

    next = rehearsal.next(@round)
    if next.has_spilled {
      prove after(start, @round, beats + 1).has_spilled
      proof if never_spills(Scene(@herd), @round) { is_dry_after(start, @round, beats + 1) }

      // Someone else may be full too, and be milked just in time.
      var scene = copy rehearsal.scene
      if @round.stops(rehearsal.lap).has(scene.ant.place) { _ = scene.milk() }
      return Spill { beats, lap, places: scene.about_to_spill().sorted() }
    }

    if next.scene.is_at_nest() { lap += 1 }
    rehearsal = next
  }

  panic("a plan that fails its rehearsal lets someone spill")
}

pub fn Plan.holds(self) -> Bool {
  claim result == never_spills(Scene(@herd), @round)

  @first_spill() is none
}
