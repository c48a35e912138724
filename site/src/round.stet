// A round is a routine of a few laps that the ant repeats. This file decides whether a round can
// be kept, by rehearsing it under the very rules that the player plays by.
import ./aphid { Aphid, Place, place_count }
import ./scene { Scene }

// The longest round that a player can keep or plan.
pub const most_laps_in_round = 6

// How many beats a lap with these stops takes on clean stems.
pub fn clean_lap_beats(stops: [Place]) -> Int { place_count + stops.size }

// Each lap lists the places where the ant stops.
pub data Round { laps: List<List<Place>> } where laps.size >= 1

// How many beats the round takes on clean stems.
pub fn Round.beats(self) -> Int { @laps.sum(stops => clean_lap_beats(stops)) }

// The stops of a lap, counted from 0, when the round is walked over and over.
pub fn Round.stops(self, lap: Size) -> read List<Place> { @laps[lap % @laps.size] }

// The most beats from one stop at a place to the next, as the round repeats. It has to stop there.
pub fn Round.longest_wait(self, place: Place) -> Int {
  var times = List<Int>(), lap_start = 0
  for stops in @laps {
    if stops.find(place) is some(earlier_stops) { times.push(lap_start + place + earlier_stops) }
    lap_start += clean_lap_beats(stops)
  }

  var longest = @beats() - (times[times.size - 1] - times[0])
  for i in 1..times.size { longest = max(longest, times[i] - times[i - 1]) }
  longest
}

// Each lap lists just the stops that the ant would make: every one is at an aphid, and they're in
// walking order, with none twice.
pub spec fn lists_real_stops(round: Round, herd: [Aphid]) -> Bool {
  every stops in round.laps {
    (every later in 0..stops.size {
      every earlier in 0..later { stops[earlier] < stops[later] }
    })
      and every stop in stops {
        any aphid in herd { aphid.place == stop }
      }
  }
}

pub fn are_real_stops(stops: [Place], herd: [Aphid]) -> Bool {
  for i, stop in stops {
    if i > 0 and stop <= stops[i - 1] { return false }
    if not herd.any(aphid => aphid.place == stop) { return false }
  }

  true
}

// An ant who follows a round without a slip.
pub data Rehearsal { scene: Scene, lap: Size = 0, has_spilled: Bool = false }

// She milks if the round says so, and then one beat passes.
pub fn Rehearsal.next(self, round: Round) -> Rehearsal {
  // No spill goes unnoticed. If none is reported, then any aphid who was full has been milked.
  claim result.has_spilled or every aphid in @scene.aphids {
    not aphid.is_full() or (aphid.place == @scene.ant.place and round.stops(@lap).has(aphid.place))
  }

  claim result.scene.herd() == @scene.herd()

  spec ready = if round.laps[@lap % round.laps.size].has(@scene.ant.place) {
    @scene.milked()
  } else {
    @scene
  }

  claim result.scene == ready.ticked()
  claim result.has_spilled == (@has_spilled or ready.aphids.any(aphid => aphid.is_full()))
  claim result.lap == if result.scene.ant.place == 0 { (@lap + 1) % round.laps.size } else { @lap }

  var scene = copy @scene
  if round.stops(@lap).has(scene.ant.place) { _ = scene.milk() }
  spilled = scene.tick().spilled
  lap = if scene.is_at_nest() { (@lap + 1) % round.laps.size } else { @lap }
  Rehearsal { scene, lap, has_spilled: @has_spilled or spilled > 0 }
}

// Where a rehearsal stands after any number of beats.
pub spec fn after(start: Rehearsal, round: Round, beats: Int) -> Rehearsal {
  if beats <= 0 { start } else { after(start, round, beats - 1).next(round) }
}

// An ant who follows the round from this scene never sees a spill, however long she walks.
pub spec fn never_spills(scene: Scene, round: Round) -> Bool {
  stays_dry(Rehearsal { scene }, round)
}

// The same, from partway through the round.
pub spec fn stays_dry(start: Rehearsal, round: Round) -> Bool {
  every walk: Walk { not after(start, round, walk.beats).has_spilled }
}

// An `every` over a plain Int would stop at 64 bits, and this one has no limit.
pub spec data Walk { beats: Int }

pub fn Rehearsal.later(self, round: Round, beats: Int) -> Rehearsal {
  claim result == after(self, round, beats)

  var rehearsal = self
  for beat in 0..beats {
    invariant rehearsal == after(self, round, beat)

    rehearsal = rehearsal.next(round)
  }

  rehearsal
}

// Rehearses the round twice. If nothing spills, and the second time ends just as the first did,
// then so will every time after that.
pub fn can_keep(scene: Scene, round: Round) -> Bool {
  claim if result {
    never_spills(scene, round) and lists_real_stops(round, scene.aphids)
  }

  // A rehearsal would pass over any other stop, and yet `beats` would count it.
  if not round.laps.all(stops => are_real_stops(stops, scene.aphids)) { return false }
  start = Rehearsal { scene }
  once = start.later(round, round.beats())
  twice = once.later(round, round.beats())
  if once.has_spilled or twice != once { return false }

  proof beats_add_up(start, round, round.beats(), round.beats())
  prove every walk: Walk { not after(start, round, walk.beats).has_spilled } by {
    a_cycle_never_spills(start, round, round.beats(), walk.beats)
  }

  true
}

proof fn beats_add_up(start: Rehearsal, round: Round, first: Int, second: Int) {
  require first >= 0 and second >= 0
  claim after(after(start, round, first), round, second) == after(start, round, first + second)

  if second > 0 { beats_add_up(start, round, first, second - 1) }
}

proof fn a_spill_is_remembered(start: Rehearsal, round: Round, early: Int, late: Int) {
  require early <= late and after(start, round, early).has_spilled
  claim after(start, round, late).has_spilled
  decreases late - early

  if early < late { a_spill_is_remembered(start, round, early, late - 1) }
}

// Every beat past the second time round is the same as the beat one round before it.
proof fn a_cycle_never_spills(start: Rehearsal, round: Round, period: Int, beats: Int) {
  require period > 0 and after(start, round, period) == after(start, round, 2 * period)
  require not after(start, round, period).has_spilled
  claim not after(start, round, beats).has_spilled

  if beats > 2 * period {
    beats_add_up(start, round, period, beats - 2 * period)
    beats_add_up(start, round, 2 * period, beats - 2 * period)
    a_cycle_never_spills(start, round, period, beats - period)
  } else if after(start, round, beats).has_spilled {
    a_spill_is_remembered(start, round, beats, 2 * period)
  }
}

pub proof fn is_dry_after(start: Rehearsal, round: Round, beats: Int) {
  require stays_dry(start, round)
  claim not after(start, round, beats).has_spilled
}

pub proof fn stays_dry_a_beat_later(start: Rehearsal, next: Rehearsal, round: Round) {
  require next == start.next(round) and not start.has_spilled
  claim stays_dry(start, round) == stays_dry(next, round)

  prove next == after(start, round, 1)

  if stays_dry(start, round) {
    prove every walk: Walk { not after(next, round, walk.beats).has_spilled } by {
      if walk.beats > 0 { beats_add_up(start, round, 1, walk.beats) }
    }
  }

  if stays_dry(next, round) {
    prove every walk: Walk { not after(start, round, walk.beats).has_spilled } by {
      if walk.beats > 0 { beats_add_up(start, round, 1, walk.beats - 1) }
    }
  }
}
