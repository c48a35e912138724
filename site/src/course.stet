// Why the gold knots can be trusted. It's all proof, for the claims on a Season.
import ./aphid { Place, place_count }
import ./diary { Lap }
import ./round { Rehearsal, Round, is_dry_after, stays_dry, stays_dry_a_beat_later }
import ./scene { Ant, Scene }

// Whether the ant has left a place behind on this lap, or has milked there already.
pub spec fn is_done_with(ant: Ant, place: Int) -> Bool {
  place < ant.place or (place == ant.place and ant.has_milked)
}

// The record of an unfinished lap fits the scene. If it's clean, so is the way that she has come.
pub spec fn is_record_of(lap: Lap, scene: Scene) -> Bool {
  ant = scene.ant
  lap.wades >= 0
    and lap.stops.has(ant.place) == ant.has_milked
    and (every stop in lap.stops { stop <= ant.place })
    and if lap.is_clean() {
      not ant.is_wading and every place in 0..=ant.place { scene.stickiness[place] == 0 }
    }
}

// So far on this lap, she has made the stops that were asked for and no others.
pub spec fn has_kept_to(asked: [Place], made: [Place], ant: Ant) -> Bool {
  every place: Place {
    made.has(place) == (asked.has(place) and is_done_with(ant, place))
  }
}

// Unless she has strayed from this lap of the round, she can follow it for ever with no spill.
pub spec fn is_on_course(scene: Scene, made: [Place], round: Round, lap: Size) -> Bool {
  lap < round.laps.size
    and if has_kept_to(round.laps[lap], made, scene.ant) {
      scene.is_clean() and stays_dry(Rehearsal { scene, lap }, round)
    }
}

pub proof fn milking_keeps_course(scene: Scene, made: [Place], round: Round, lap: Size) {
  require is_on_course(scene, made, round, lap)
  require scene.within_reach() is not none and not made.has(scene.ant.place)
  claim is_on_course(scene.milked(), made + [scene.ant.place], round, lap)

  milked = scene.milked()
  if has_kept_to(round.laps[lap], made + [scene.ant.place], milked.ant) {
    before = Rehearsal { scene, lap }

    // The rehearsal would have milked here too, so a beat later the two are the same.
    prove milked.milked() == milked
    stays_dry_a_beat_later(before, before.next(round), round)

    // What holds from that beat on therefore holds from the milking.
    stays_dry_a_beat_later(Rehearsal { scene: milked, lap }, before.next(round), round)
  }
}

pub proof fn a_beat_keeps_course(scene: Scene, made: [Place], round: Round, lap: Size) {
  require is_on_course(scene, made, round, lap)
  require made.has(scene.ant.place) == scene.ant.has_milked

  spec asked = round.laps[lap]
  spec next = scene.ticked()
  spec follows =
    has_kept_to(asked, made, scene.ant) and (scene.ant.has_milked or not asked.has(scene.ant.place))
  claim if follows {
    every aphid in scene.aphids { not aphid.is_full() }
  }

  claim if next.is_at_nest() {
    if made == asked { is_on_course(next, [], round, (lap + 1) % round.laps.size) }
  } else {
    is_on_course(next, made, round, lap)
  }

  if follows {
    before = Rehearsal { scene, lap }
    now = before.next(round)
    stays_dry_a_beat_later(before, now, round)
    is_dry_after(now, round, 0)
  }
}
