const beats =
  timetable([Aphid(2, 14), Aphid(5, 28), Aphid(9, 40)], Round { laps: [[2, 5], [2, 9]] })

fn times(is_wanted: fn(Beat) -> Bool) -> List<Int> {
  var found = List<Int>()
  for at, beat in beats {
    if is_wanted(beat) { found.push(at) }
  }

  found
}

test "each stop comes a beat later for every stop before it" {
  expect beats.size == 28
  expect times(beat => beat.starts_lap) == [0, 14]
  expect times(beat => beat.milked == 0) == [2, 16]
  expect times(beat => beat.milked == 1) == [6]
  expect times(beat => beat.milked == 2) == [24]
}

test "the filling carries over from the end of the round to its start" {
  // The three were last milked 12, 22 and 4 beats before the round begins.
  expect beats[0].fullness == [5, 4, 1]
  expect beats[24].fullness == [3, 4, 4]
  expect beats[25].fullness == [4, 4, 1]
}

test "a thread is dyed while the aphid is that full, and dives under every fourth beat" {
  expect floats(beats[..8], 0).filter(float => float.thread == 1) == [
    Float { thread: 1, from: 1, to: 3, is_dyed: true },
    Float { thread: 1, from: 3, to: 4, is_dyed: false },
    Float { thread: 1, from: 5, to: 8, is_dyed: true },
  ]
}
