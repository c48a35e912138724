// What's promised about the beats that a lap or a round takes.
// Nothing here runs in the page. Each function plays a game with the very moves that the page's
// handlers make, and its claims say how that game has to go.
import ../aphid { Aphid, Place }
import ../diary { Lap }
import ../round { Rehearsal, Round, after, lists_real_stops, never_spills }
import ../scene { Ant, Scene }
import ../season { Season }

// Whenever the player presses, the ant comes round to her nest again, and the beats that the loom
// shows for that lap are the beats that it took.
pub fn time_a_lap(take season: Season, presses: [Bool; 36]) -> (Int, Lap)? {
  proved require not season.is_evening and season.garden.scene.is_at_nest() and season.lap == Lap {}
  claim result is some((beats, lap))
    and beats == lap.beats()
    and beats == 12 + lap.stops.size + lap.wades

  for beat, is_pressed in presses {
    invariant not season.is_evening and beat == beats_into_lap(season)
    invariant season.lap.stops.size + season.lap.wades
      <= 2 * season.garden.scene.ant.place + season.garden.scene.ant.stay() - 1

    if is_pressed { _ = season.milk() }
    _ = season.tick()
    if season.garden.scene.is_at_nest() { return (beat + 1, try season.laps.last()) }
  }

  none
}

// The lap's record already counts the ant's whole stay on her place, and some of that is to come.
pub spec fn beats_into_lap(season: Season) -> Int {
  ant = season.garden.scene.ant
  ant.place + season.lap.stops.size + season.lap.wades - (ant.stay() - 1 - ant.beats_here)
}

// The length that the evening gives for a round is the time that an ant takes to walk it once.
pub fn time_a_round(herd: [Aphid], round: Round) -> Int {
  proved require never_spills(Scene(herd), round) and lists_real_stops(round, herd)
  claim result == round.beats()

  spec start = Rehearsal { scene: Scene(herd) }
  var rehearsal = Rehearsal { scene: Scene(herd) }, beats = 0
  loop {
    invariant beats >= 0 and rehearsal == after(start, round, beats)
    invariant is_in_step(rehearsal, round) and beats == beats_into_round(rehearsal, round)

    next = rehearsal.next(round)
    beats += 1
    prove next == after(start, round, beats)
    proof a_beat_is_one_further(rehearsal, next, round)
    rehearsal = next
    if rehearsal.lap == 0 and rehearsal.scene.is_at_nest() { return beats }
  }
}

// Nothing has held the ant up but the round's own stops.
spec fn is_in_step(rehearsal: Rehearsal, round: Round) -> Bool {
  ant = rehearsal.scene.ant
  rehearsal.lap < round.laps.size
    and rehearsal.scene.is_clean()
    and lists_real_stops(round, rehearsal.scene.aphids)
    and ant.has_milked == (ant.beats_here == 1)
    and if ant.has_milked { round.laps[rehearsal.lap].has(ant.place) }
}

// Each place that's behind the ant has taken a beat, and so has each stop.
spec fn beats_into_round(rehearsal: Rehearsal, round: Round) -> Int {
  ant = rehearsal.scene.ant
  round.laps[..rehearsal.lap].sum(stops => 12 + stops.size)
    + round.laps[rehearsal.lap].count(stop => stop < ant.place)
    + ant.place
    + ant.beats_here
}

proof fn a_beat_is_one_further(now: Rehearsal, next: Rehearsal, round: Round) {
  require is_in_step(now, round) and next == now.next(round) and not next.has_spilled
  claim is_in_step(next, round)
  claim beats_into_round(now, round) + 1
    == if next.lap == 0 and next.scene.is_at_nest() {
      round.beats()
    } else {
      beats_into_round(next, round)
    }

  ant = now.scene.ant
  stops = round.laps[now.lap]
  a_place_has_one_stop(stops, ant.place)
  prove now.lap % round.laps.size == now.lap
  if stops.has(ant.place) and not ant.has_milked {
    prove now.scene.within_reach() is not none
    prove next.scene.ant == Ant { ..ant, beats_here: 1, has_milked: true }
  } else if ant.place < 11 {
    prove next.scene.ant == Ant { place: ant.place + 1 }
    prove stops.count(stop => stop < ant.place + 1) == stops.count(stop => stop <= ant.place)
  } else {
    prove next.scene.ant == Ant {}
    prove stops.count(stop => stop <= ant.place) == stops.size
    prove round.laps[next.lap].count(stop => stop < 0) == 0
    prove next.lap == if now.lap + 1 == round.laps.size { 0 } else { now.lap + 1 }
    prove round.laps[..now.lap + 1].sum(lap => 12 + lap.size)
      == round.laps[..now.lap].sum(lap => 12 + lap.size) + 12 + stops.size
  }
}

proof fn a_place_has_one_stop(stops: [Place], place: Place) {
  require every later in 0..stops.size {
    every earlier in 0..later { stops[earlier] < stops[later] }
  }

  claim stops.count(stop => stop <= place)
    == stops.count(stop => stop < place) + (if stops.has(place) { 1 } else { 0 })

  if stops.size > 0 { a_place_has_one_stop(stops[..stops.size - 1], place) }
}
