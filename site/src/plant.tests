// The laps in each day's verified round, for as long as aphids keep coming.
fn round_lengths(plant: Plant, seed: Int) -> List<Int> {
  var garden = Garden(), lengths = List<Int>()
  while plant.bring_aphid(edit garden, seed) {
    if garden.scene.aphids.size >= plant.founders { lengths.push(garden.known_round.laps.size) }
  }

  lengths
}

test "every aphid finds a place, and the rounds grow as they were designed to" (seed: u32) {
  set_time_limit(120s)
  expect round_lengths(:bean, seed) == [1, 1, 2, 2]
  expect round_lengths(:rose, seed) == [1, 2, 2, 3]
  expect round_lengths(:thistle, seed) == [2, 2, 3, 4]
}

expect Plant.all.map(plant => plant.day_count()) == [4, 4, 4]

fn whole_herd(plant: Plant, seed: Int) -> List<Aphid> {
  var garden = Garden()
  while plant.bring_aphid(edit garden, seed) {}
  garden.scene.herd()
}

test "a seed decides the herd, and no two of its aphids fill at the same rate" {
  expect whole_herd(:rose, 7) == whole_herd(:rose, 7)
  expect whole_herd(:rose, 7) != whole_herd(:rose, 8)
  for plant in Plant.all {
    herd = whole_herd(plant, 7)
    expect Set.of(herd.map(aphid => aphid.filling_time)).size == herd.size
  }
}
