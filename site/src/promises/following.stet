// What's promised to a player who follows the verified round, or the gold knots.
// Nothing here runs in the page. Each function plays a game with the very moves that the page's
// handlers make, and its claims say how that game has to go.
import ../aphid { Place }
import ../diary { Lap, best_draft }
import ../knots { Guide, Knots, are_next_knots, is_counted }
import ../plan { Plan }
import ../round { Rehearsal, Round, after, is_dry_after, lists_real_stops, never_spills }
import ../scene { Scene }
import ../season { Season, is_dawn }
import ./timing { beats_into_lap }

// A player who follows the verified round from dawn goes through just the scenes that its rehearsal
// did, and so never spills a drop.
pub fn follow_known_round(dawn: Season, beats: Size) -> Season {
  proved require is_dawn(dawn)
  spec start = Rehearsal { scene: dawn.garden.scene }
  claim result.garden.tally.spilled == dawn.garden.tally.spilled
  claim result.is_evening
    or result.garden.scene == after(start, dawn.garden.known_round, beats).scene

  round = dawn.garden.known_round
  var season = copy dawn
  for beat in 0..beats {
    invariant season.garden.tally.spilled == dawn.garden.tally.spilled
    invariant season.is_evening
      or (season.garden.scene == after(start, round, beat).scene
        and season.laps.size % round.laps.size == after(start, round, beat).lap)

    proof is_dry_after(start, round, beat + 1)
    if round.stops(season.laps.size).has(season.garden.scene.ant.place) { _ = season.milk() }

    // The rehearsal would have seen a spill if anyone were still full.
    prove every aphid in season.garden.scene.aphids { not aphid.is_full() }
    _ = season.tick()
  }

  season
}

// A player who milks at just a plan's gold knots has them all day, never spills a drop, and ends
// the day after just the laps that she was told at dawn. This returns those laps, and the evening.
pub fn follow_plan(take season: Season, plan: Plan) -> (Int, Season)? {
  proved require not season.is_evening and plan.herd == season.garden.scene.herd()
  proved require never_spills(Scene(plan.herd), plan.round)

  // The rain that starts the day over takes what the aphids hold.
  spec spilled = old season.garden.tally.spilled + old season.garden.scene.drops_held()
  claim result is some((promised, evening))
    and evening.is_evening
    and evening.laps.size == promised
    and evening.garden.tally.spilled == spilled

  _ = season.walk_plan(plan)
  promised = (try season.guide()).laps_to_go
  (promised, follow_to_evening(season))
}

// Knots that are read from the player's own laps appear as a lap ends, so this takes one beat. If
// it brings such knots, a player who milks at just those ends the day after just the laps that she
// was told. This returns the number of the lap that was to be her last, and the evening.
pub fn follow_own_knots(take season: Season) -> (Int, Season)? {
  claim if result is some((last_lap, evening)) {
    evening.is_evening and evening.laps.size == last_lap
  }

  _ = season.tick()
  if not season.garden.scene.is_at_nest() or season.knots?.is_chosen == true { return none }
  last_lap = season.laps.size + (try season.guide()).laps_to_go
  (last_lap, follow_to_evening(season))
}

// The rest of the day, whichever kind the knots are.
fn follow_to_evening(start: Season) -> Season {
  proved require is_ready_to_follow(start)
  claim result.is_evening and result.laps.size == start.laps.size + laps_to_go(start)
  claim result.garden.tally.spilled == start.garden.tally.spilled

  var season = copy start
  for walked in 0..laps_to_go(start) {
    invariant laps_to_go(season) == laps_to_go(start) - walked
    invariant season.is_evening or is_ready_to_follow(season)

    season = follow_for_a_lap(season)
  }

  season
}

fn laps_to_go(season: Season) -> Int { season.knots?.laps_to_go else 0 }

// The ant is on her nest, with knots whose laps were counted by looking ahead.
spec fn is_ready_to_follow(season: Season) -> Bool {
  season.garden.scene.is_at_nest()
    and season.knots is some(knots)
    and knots.laps_to_go >= 1
    and is_counted(knots, season.laps, season.garden.scene)
    and lists_real_stops(knots.round, season.garden.scene.herd())
}

// One lap of that day, which goes just as it did when the laps were counted.
fn follow_for_a_lap(start: Season) -> Season {
  proved require is_ready_to_follow(start)
  claim result.laps.size == start.laps.size + 1 and laps_to_go(result) == laps_to_go(start) - 1
  claim result.is_evening or is_ready_to_follow(result)
  claim result.garden.tally.spilled == start.garden.tally.spilled

  // Knots that the player chose go on to their round's next lap.
  claim if start.knots is some(knots) and knots.is_chosen and result.knots is some(next) {
    next.is_chosen
      and next.round == knots.round
      and next.lap == (knots.lap + 1) % knots.round.laps.size
  }

  knots = start.knots else never
  spec counted = Rehearsal { scene: start.garden.scene, lap: knots.lap }
  walked = Lap { stops: knots.round.laps[knots.lap] }
  var season = copy start
  for beat in 0..walked.beats() {
    invariant beat == beats_into_lap(season) and beat < walked.beats()
    invariant is_following(season, knots) and season.laps == start.laps
    invariant season.garden.scene.herd() == start.garden.scene.herd()
    invariant after(counted, knots.round, beat)
      == Rehearsal { scene: season.garden.scene, lap: knots.lap }

    season = follow_for_a_beat(season, knots)
    if season.garden.scene.is_at_nest() { break }
  }

  prove season.laps == start.laps + [walked]
  prove season.is_evening or season.garden.scene == counted.later(knots.round, walked.beats()).scene
  prove if not season.is_evening {
    season.knots is some(next) and next.is_chosen == knots.is_chosen
  }

  prove if season.knots is some(next) { lists_real_stops(next.round, season.garden.scene.aphids) }
  prove if season.knots is some(next) and not knots.is_chosen {
    is_counted(next, season.laps, season.garden.scene)
  }

  prove if season.knots is some(next) and knots.is_chosen {
    is_counted(next, season.laps, season.garden.scene)
  }

  season
}

// One beat of that lap, in which the player goes by what she's shown. The ant keeps in step with
// the rehearsal, and her lap is recorded as clean.
fn follow_for_a_beat(before: Season, knots: Knots) -> Season {
  proved require is_following(before, knots)
  spec stops = knots.round.laps[knots.lap]
  spec next = Rehearsal { scene: before.garden.scene, lap: knots.lap }.next(knots.round)
  spec is_home = next.scene.is_at_nest()
  claim before.guide() == Guide { stops, laps_to_go: knots.laps_to_go }
  claim result.garden.tally.spilled == before.garden.tally.spilled
  claim result.garden.scene.herd() == before.garden.scene.herd()
  claim result.garden.scene.is_at_nest() == is_home
  claim beats_into_lap(before) + 1
    == if is_home { Lap { stops }.beats() } else { beats_into_lap(result) }
  claim if not is_home { is_following(result, knots) and result.laps == before.laps }
  claim if not is_home {
    next == Rehearsal { scene: result.garden.scene, lap: knots.lap }
  }

  claim if is_home { result.laps == before.laps + [Lap { stops }] }
  claim if is_home {
    draft = best_draft(result.laps, next.scene)
    if draft?.laps_to_repeat == 0 {
      result.is_evening
    } else {
      result.garden.scene == next.scene
        and are_next_knots(result.knots, knots, result.laps, next.scene, draft)
    }
  }

  var season = copy before
  place = season.garden.scene.ant.place
  if season.guide() is some(guide) and guide.stops.has(place) { _ = season.milk() }

  // She's done with this place now, so the knots still stand, and nothing can spill.
  proof a_stop_comes_in_its_turn(stops, place)
  prove season.garden.scene.ant.place == place
  prove if stops.has(place) { season.garden.scene.ant.has_milked }
  prove season.lap.stops == stops.filter(stop => stop <= place)
  prove is_following(season, knots)
  prove season.guide() is some(guide) and guide.stops == stops
  prove if place == 11 { season.lap.stops == stops }
  prove season.garden.scene.is_clean()
  prove next.scene == season.garden.scene.ticked()

  // A milking takes no time until the next beat, and on clean stems she won't wade in that.
  prove beats_into_lap(season) == beats_into_lap(before)
  prove not next.scene.ant.is_wading
  prove knots.lap % knots.round.laps.size == knots.lap
  spec ready = season
  _ = season.tick()
  prove if not is_home { next.lap == knots.lap and not next.has_spilled }
  prove if not is_home {
    season.lap == ready.lap and season.garden.scene == next.scene
  }

  prove if is_home {
    place == 11 and ready.garden.scene.ant.beats_here + 1 == ready.garden.scene.ant.stay()
  }

  prove if not is_home { beats_into_lap(season) == beats_into_lap(ready) + 1 }
  season
}

// So far this lap is clean, and the ant has made the knots' stops and no others.
spec fn is_following(season: Season, knots: Knots) -> Bool {
  ant = season.garden.scene.ant
  season.knots == knots
    and lists_real_stops(knots.round, season.garden.scene.herd())
    and season.lap.is_clean()
    and season.lap.stops == knots.round.laps[knots.lap].filter(
      stop => stop < ant.place or (stop == ant.place and ant.has_milked)
    )
}

proof fn a_stop_comes_in_its_turn(stops: [Place], place: Place) {
  require every later in 0..stops.size {
    every earlier in 0..later { stops[earlier] < stops[later] }
  }

  spec earlier = stops.filter(stop => stop < place)
  claim stops.filter(stop => stop <= place)
    == if stops.has(place) { earlier + [place] } else { earlier }

  if stops.size > 0 { a_stop_comes_in_its_turn(stops[..stops.size - 1], place) }
}
