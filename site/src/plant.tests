import ./round { can_keep }
import ./season_helpers { places_and_times }

// The laps in each day's verified round, for as long as aphids keep coming.
fn round_lengths(plant: Plant, seed: Int) -> List<Int> {
  var garden = Garden(), lengths = List<Int>()
  while plant.bring_aphid(edit garden, seed) {
    if garden.scene.aphids.size >= plant.founders { lengths.push(garden.known_round.laps.size) }
  }

  lengths
}

test "every aphid finds a place, and the rounds grow as they were designed to" (seed: u32) {
  set_time_limit(120s)
  expect round_lengths(:bean, seed) == [1, 1, 2, 2]
  expect round_lengths(:rose, seed) == [1, 2, 2, 3]
  expect round_lengths(:thistle, seed) == [2, 2, 3, 4]
}

expect Plant.all.map(plant => plant.day_count()) == [4, 4, 4]

fn whole_herd(plant: Plant, seed: Int) -> List<Aphid> {
  var garden = Garden()
  while plant.bring_aphid(edit garden, seed) {}
  garden.scene.herd()
}

test "a seed decides the herd, and no two of its aphids fill at the same rate" {
  expect whole_herd(:rose, 7) == whole_herd(:rose, 7)
  expect whole_herd(:rose, 7) != whole_herd(:rose, 8)
  for plant in Plant.all {
    herd = whole_herd(plant, 7)
    expect Set.of(herd.map(aphid => aphid.filling_time)).size == herd.size
  }
}

// The place and filling time of each aphid, as the first version chose them. Players have seeds in
// their saves, so this is never to be brought into line with the code.
fn first_version_herd(plant: Plant, seed: Int) -> List<(Int, Int)> {
  ranges: List<(Int, Int)> = match plant {
    :bean => [(15, 15), (30, 34), (45, 50), (35, 40), (51, 58)]
    :rose => [(16, 16), (17, 19), (32, 38), (48, 50), (54, 56), (51, 53), (57, 62)]
    :thistle => [(16, 16), (17, 19), (32, 35), (64, 66), (70, 73), (67, 69), (74, 78), (36, 40)]
  }

  var places = List<Int>(), times = List<Int>()
  for index, range in ranges {
    var rng = random.stream(seed, index)
    times.push(range.0 + rng.below(range.1 - range.0 + 1))
    var free = List.filled_by(10, i => Int(i) + 2).filter(place => not places.has(place))
    if index > 0 { rng.shuffle(edit free) }
    emptiest = free.min_by(place => places.count(other => other == place - 1 or other == place + 1))
    places.push(emptiest else panic("the loop is full"))
  }

  List.filled_by(places.size, i => (places[i], times[i]))
}

test "a seed gives the herd that it gave in the first version" (seed: Int) {
  set_time_limit(120s)
  for plant in Plant.all {
    expect places_and_times(whole_herd(plant, seed)) == first_version_herd(plant, seed)
  }
}

// Tries every order in which the rest of the herd could sit round the loop, and counts them. Where
// they sit makes no other difference to a wait, and a slower aphid can only be easier to keep.
fn orders_with_rounds(plant: Plant, herd: [Aphid]) -> Int {
  (least, _) = filling_times(plant).get(herd.size) else {
    round = find_round(herd) else return 0
    return if can_keep(Scene(herd), round) { 1 } else { 0 }
  }

  var count = 0
  for place in 3..filling_times(plant).size + 2 {
    if herd.all(aphid => aphid.place != place) {
      count += orders_with_rounds(plant, herd + [Aphid(place, least)])
    }
  }

  count
}

test "each plant's quickest herd has a round, whatever order it sits in" {
  set_time_limit(5m)
  expect orders_with_rounds(:bean, [Aphid(2, 15)]) == 24
  expect orders_with_rounds(:rose, [Aphid(2, 16)]) == 720
  expect orders_with_rounds(:thistle, [Aphid(2, 16)]) == 5040
}
