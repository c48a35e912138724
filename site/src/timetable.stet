// A round laid out beat by beat, as it runs once it has settled into repeating.
import ./aphid { Aphid, capacity }
import ./round { Rehearsal, Round }
import ./scene { Scene }

pub data Beat {
  starts_lap: Bool,
  // The index of the aphid who's milked on this beat.
  milked: Int?,
  // How full each aphid is before any milking, in fifths, rounded up.
  fullness: List<Int>,
}

pub fn timetable(herd: [Aphid], round: Round) -> List<Beat> {
  // The first time through starts from empty aphids, so it isn't like the rest.
  var rehearsal = Rehearsal { scene: Scene(herd) }.later(round, round.beats())
  var beats = List<Beat>()
  for _ in 0..round.beats() {
    scene = rehearsal.scene
    is_stop = round.stops(rehearsal.lap).has(scene.ant.place)
    beats.push(Beat {
      starts_lap: scene.is_at_nest(),
      milked: if is_stop { scene.within_reach() } else { none },
      fullness: scene.aphids.map(aphid => (aphid.age * capacity).ceil_div(aphid.filling_time)),
    })

    rehearsal = rehearsal.next(round)
  }

  beats
}

// A stretch where a thread lies on top of the cloth, from one beat up to another.
pub data Float { thread: Int, from: Int, to: Int, is_dyed: Bool }

// An aphid's band has a thread for each fifth of her filling, which is dyed while she's that full.
// It's a twill: every thread dives under one beat in four, a beat later than the thread below it.
pub fn floats(beats: [Beat], index: Int) -> List<Float> {
  var found = List<Float>()
  for thread in 0..capacity {
    for at, beat in beats {
      if (at - thread).floor_mod(4) == 3 { continue }
      is_dyed = beat.fullness[index] > thread
      if edit found.last() is some(last)
          and (last.thread, last.to, last.is_dyed) == (thread, at, is_dyed) {
        last.to += 1
      } else {
        found.push(Float { thread, from: at, to: at + 1, is_dyed })
      }
    }
  }

  found
}
