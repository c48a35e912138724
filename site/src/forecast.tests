fn idle_for(beats: Int) -> Scene {
  var scene = Scene([Aphid(2, 15), Aphid(6, 33), Aphid(9, 35)])
  for _ in 0..beats { _ = scene.tick() }
  scene
}

fn urgencies(scene: Scene) -> List<Urgency> { scene.aphids.map(aphid => urgency(scene, aphid)) }

expect spare_beats(idle_for(0)) == 3

test "an aphid is due when she couldn't wait for a full lap after the next visit" {
  expect urgencies(idle_for(0)) == [:due, :calm, :calm]

  // The second will have 15 beats left at the next visit, and the third only 14.
  expect urgencies(idle_for(12)) == [:due, :calm, :due]
}

test "an aphid is late once the ant can't reach her in time" {
  expect urgencies(idle_for(14))[0] == :due
  expect urgencies(idle_for(15))[0] == :late
}
