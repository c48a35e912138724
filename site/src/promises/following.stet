// What's promised to a player who follows the verified round, or the gold knots.
// Nothing here runs in the page. Each function plays a game with the very moves that the page's
// handlers make, and its claims say how that game has to go.
import ../aphid { Place }
import ../diary { Draft, Lap, offered_draft }
import ../plan { Plan }
import ../round { Rehearsal, Round, after, is_dry_after, lists_real_stops, never_spills }
import ../scene { Scene }
import ../season { Guide, Route, Season, followed, is_dawn }
import ./timing { beats_into_lap }

// A player who follows the verified round from dawn goes through just the scenes that its rehearsal
// did, and so never spills a drop.
pub fn follow_known_round(dawn: Season, beats: Size) -> Season {
  proved require is_dawn(dawn)
  spec start = Rehearsal { scene: dawn.garden.scene }
  claim result.garden.tally.spilled == dawn.garden.tally.spilled
  claim result.is_evening
    or result.garden.scene == after(start, dawn.garden.known_round, beats).scene

  round = dawn.garden.known_round
  var season = copy dawn
  for beat in 0..beats {
    invariant season.garden.tally.spilled == dawn.garden.tally.spilled
    invariant season.is_evening
      or (season.garden.scene == after(start, round, beat).scene
        and season.laps.size % round.laps.size == after(start, round, beat).lap)

    proof is_dry_after(start, round, beat + 1)
    if round.stops(season.laps.size).has(season.garden.scene.ant.place) { _ = season.milk() }

    // The rehearsal would have seen a spill if anyone were still full.
    prove every aphid in season.garden.scene.aphids { not aphid.is_full() }
    _ = season.tick()
  }

  season
}

// A player who milks at just a plan's gold knots has them all day, never spills a drop, and ends
// the day after just the laps that she was told at dawn. This returns those laps, and the evening.
pub fn follow_plan(take season: Season, plan: Plan) -> (Int, Season)? {
  proved require not season.is_evening and plan.herd == season.garden.scene.herd()
  proved require never_spills(Scene(plan.herd), plan.round)

  // The rain that starts the day over takes what the aphids hold.
  spec spilled = old season.garden.tally.spilled + old season.garden.scene.drops_held()
  claim result is some((promised, evening))
    and evening.is_evening
    and evening.laps.size == promised
    and evening.garden.tally.spilled == spilled

  _ = season.walk_plan(plan)
  promised = (try season.guide()).laps_to_go
  round = plan.round
  route = Route { round, lap_count: promised }

  // The game goes just as the trial did, from which the laps were counted.
  dawn = season.unguided()
  var trial = copy dawn
  for beat in 0..2 * round.beats() {
    invariant trial == followed(dawn, round, beat) and is_same_day(season, trial)
    invariant season.garden.tally.spilled == spilled and season.garden.scene.herd() == plan.herd
    invariant season.is_evening or is_on_route(season, route)

    spec (season_before, trial_before) = (season, trial)
    trial = trial.next(round)
    season = follow_knots(season, route)
    proof the_day_stays_the_same(season_before, trial_before, season, trial, round)
  }

  (promised, season)
}

// One beat of that day, in which the player goes by the knots alone.
fn follow_knots(before: Season, route: Route) -> Season {
  proved require before.is_evening or is_on_route(before, route)
  proved require lists_real_stops(route.round, before.garden.scene.herd())
  claim before.is_evening
    or before.guide() == Guide {
      stops: route.round.stops(before.laps.size),
      laps_to_go: route.lap_count - before.laps.size,
    }

  claim result == before.next(route.round)
  claim result.is_evening or is_on_route(result, route)
  claim result.garden.tally.spilled == before.garden.tally.spilled
  claim result.garden.scene.herd() == before.garden.scene.herd()

  var season = copy before
  place = season.garden.scene.ant.place
  if season.guide() is some(guide) and guide.stops.has(place) { _ = season.milk() }

  // She's done with this place now, so the knots still stand, and nothing can spill.
  spec stops = route.round.stops(before.laps.size)
  proof if not before.is_evening {
    a_stop_comes_in_its_turn(stops, place)
    prove season.garden.scene.ant.place == place
    prove if stops.has(place) { season.garden.scene.ant.has_milked }
    prove season.lap.stops == stops.filter(stop => stop <= place)
    prove is_on_route(season, route)
    prove season.guide() is some(guide) and guide.stops == stops
    prove if place == 11 { season.lap.stops == stops }
  }

  _ = season.tick()
  prove route.round.stops(season.laps.size).filter(stop => stop < 0).is_empty()
  prove if not season.is_evening and season.garden.scene.is_at_nest() {
    season.lap.stops.is_empty() and is_on_route(season, route)
  }

  season
}

proof fn the_day_stays_the_same(
  one: Season,
  other: Season,
  one_next: Season,
  other_next: Season,
  round: Round,
) {
  require is_same_day(one, other)
    and one_next == one.next(round)
    and other_next == other.next(round)
  claim is_same_day(one_next, other_next)
}

spec fn is_same_day(one: Season, other: Season) -> Bool {
  one.garden.scene == other.garden.scene
    and one.laps == other.laps
    and one.lap == other.lap
    and one.is_evening == other.is_evening
}

// So far on this lap, the ant has made the route's stops and no others.
spec fn is_on_route(season: Season, route: Route) -> Bool {
  ant = season.garden.scene.ant
  stops = route.round.stops(season.laps.size)
  season.route == route
    and season.lap.stops
      == stops.filter(stop => stop < ant.place or (stop == ant.place and ant.has_milked))
}

proof fn a_stop_comes_in_its_turn(stops: [Place], place: Place) {
  require every later in 0..stops.size {
    every earlier in 0..later { stops[earlier] < stops[later] }
  }

  spec earlier = stops.filter(stop => stop < place)
  claim stops.filter(stop => stop <= place)
    == if stops.has(place) { earlier + [place] } else { earlier }

  if stops.size > 0 { a_stop_comes_in_its_turn(stops[..stops.size - 1], place) }
}

// Knots that are read from the player's own laps appear as a lap ends, so this takes one beat. If
// it brings such knots, a player who milks at just those ends the day after just the laps that she
// was told. This returns the number of the lap that was to be her last, and the evening.
pub fn follow_own_knots(take season: Season) -> (Int, Season)? {
  claim if result is some((last_lap, evening)) {
    evening.is_evening and evening.laps.size == last_lap
  }

  _ = season.tick()
  if not season.garden.scene.is_at_nest() or season.route is not none { return none }
  last_lap = season.laps.size + (try season.guide()).laps_to_go
  while season.laps.size < last_lap and not season.is_evening {
    invariant season.laps.size + laps_offered(season) == last_lap
    invariant season.is_evening or is_offered_a_lap(season)

    season = follow_knots_for_a_lap(season)
  }

  (last_lap, season)
}

spec fn laps_offered(season: Season) -> Int { season.draft?.laps_to_go else 0 }

// The ant is on her nest, with knots that were read from her own laps.
spec fn is_offered_a_lap(season: Season) -> Bool {
  season.garden.scene.is_at_nest()
    and season.route is none
    and season.draft == offered_draft(season.laps, season.garden.scene)
    and laps_offered(season) > 0
}

// One lap of that day, which goes just as it did when the laps were counted.
fn follow_knots_for_a_lap(start: Season) -> Season {
  proved require is_offered_a_lap(start)
  claim result.laps.size == start.laps.size + 1 and laps_offered(result) == laps_offered(start) - 1
  claim result.is_evening or is_offered_a_lap(result)

  draft = start.draft else panic("knots are on offer")
  spec counted = Rehearsal { scene: start.garden.scene }
  var season = copy start
  loop {
    invariant is_on_draft(season, draft) and season.laps == start.laps
    invariant after(counted, draft.round, beats_into_lap(season))
      == Rehearsal { scene: season.garden.scene }

    season = follow_draft(season, draft)
    if season.garden.scene.is_at_nest() { return season }
  }
}

// One beat of that lap. The ant keeps in step with the rehearsal, and her lap is recorded as clean.
fn follow_draft(before: Season, draft: Draft) -> Season {
  proved require is_on_draft(before, draft)
  spec stops = draft.round.stops(0)
  spec next = Rehearsal { scene: before.garden.scene }.next(draft.round)
  spec is_home = next.scene.is_at_nest()
  claim before.guide() == Guide { stops, laps_to_go: draft.laps_to_go }
  claim result.garden.scene.is_at_nest() == is_home and result.route is none
  claim beats_into_lap(before) + 1
    == if is_home { Lap { stops }.beats() } else { beats_into_lap(result) }
  claim if not is_home { is_on_draft(result, draft) and result.laps == before.laps }
  claim if not is_home { next == Rehearsal { scene: result.garden.scene } }
  claim if is_home { result.laps == before.laps + [Lap { stops }] }
  claim if is_home {
    offered = offered_draft(result.laps, next.scene)
    if offered?.laps_to_go == 0 {
      result.is_evening
    } else {
      result.garden.scene == next.scene and result.draft == offered
    }
  }

  var season = copy before
  place = season.garden.scene.ant.place
  if season.guide() is some(guide) and guide.stops.has(place) { _ = season.milk() }

  proof a_stop_comes_in_its_turn(stops, place)
  prove season.garden.scene.ant.place == place
  prove if stops.has(place) { season.garden.scene.ant.has_milked }
  prove season.lap.stops == stops.filter(stop => stop <= place)
  prove is_on_draft(season, draft)
  prove season.guide() is some(guide) and guide.stops == stops
  prove if place == 11 { season.lap.stops == stops }
  prove season.garden.scene.is_clean()
  prove next.scene == season.garden.scene.ticked()

  // A milking takes no time until the next beat, and on clean stems she won't wade in that.
  prove beats_into_lap(season) == beats_into_lap(before)
  prove not next.scene.ant.is_wading
  _ = season.tick()
  season
}

// So far this lap is clean, and the ant has made the draft's stops and no others.
spec fn is_on_draft(season: Season, draft: Draft) -> Bool {
  ant = season.garden.scene.ant
  stops = draft.round.stops(0)
  season.route is none
    and season.draft == draft
    and lists_real_stops(draft.round, season.garden.scene.herd())
    and season.lap.is_clean()
    and season.lap.stops
      == stops.filter(stop => stop < ant.place or (stop == ant.place and ant.has_milked))
}
