fn pass(edit scene: Scene, beats: Int) -> Tally {
  var tally = Tally {}
  for _ in 0..beats { tally = tally.plus(scene.tick()) }
  tally
}

// Walks to the nest without stopping, and returns how many beats that took.
fn finish_lap(edit scene: Scene) -> Int {
  var beats = 0
  loop {
    _ = scene.tick()
    beats += 1
    if scene.is_at_nest() { return beats }
  }
}

test "a lap with no stops takes twelve beats" {
  var scene = Scene([Aphid(4, 99)])
  expect finish_lap(edit scene) == 12
}

test "milking takes the whole drops, restarts the filling and costs a beat" {
  var scene = Scene([Aphid(7, 15), Aphid(9, 15)])
  expect pass(edit scene, 7) == Tally { made: 4 }
  expect scene.milk() == Tally { collected: 2 }
  expect scene.aphids.map(aphid => aphid.age) == [0, 7]
  expect finish_lap(edit scene) == 6
}

test "a press does nothing away from an aphid, or twice at the same one" {
  var scene = Scene([Aphid(3, 15)])
  _ = pass(edit scene, 2)
  expect scene.milk() == Tally {} and scene.ant.stay() == 1
  _ = scene.tick()
  expect scene.milk() == Tally { collected: 1 }
  _ = scene.tick()
  expect scene.ant.place == 3 and scene.milk() == Tally {}
  expect finish_lap(edit scene) == 9
}

test "an aphid can wait for exactly her filling time, and spills on the next beat" {
  var scene = Scene([Aphid(5, 20)])
  expect pass(edit scene, 20) == Tally { made: 5 }
  expect scene.tick() == Tally { spilled: 5 }
  expect scene.drops_held() == 0
  expect scene.stickiness == [0, 0, 0, 0, 2, 0, 0, 0, 0, 0, 0, 0]
}

test "a spill slows the next two laps by a beat each" {
  var scene = Scene([Aphid(5, 70)])
  expect List.filled_by(9, _ => finish_lap(edit scene)) == [12, 12, 12, 12, 12, 12, 13, 13, 12]
}
