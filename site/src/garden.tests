fn two_aphids() -> Garden {
  var garden = Garden()
  expect garden.welcome(Aphid(2, 14), Round { laps: [[2]] })
  expect garden.welcome(Aphid(5, 28), Round { laps: [[2, 5]] })
  garden
}

test "a newcomer is refused with a round that spills, and welcomed with one that doesn't" {
  var garden = two_aphids()
  expect not garden.welcome(Aphid(9, 28), Round { laps: [[2, 5, 9]] })
  expect garden == two_aphids()
  expect garden.welcome(Aphid(9, 28), Round { laps: [[2, 5], [2, 9]] })
  expect garden.scene.aphids.map(aphid => aphid.place) == [2, 5, 9]
}

test "a newcomer can't have a place that's taken" {
  var garden = two_aphids()
  expect not garden.welcome(Aphid(5, 99), Round { laps: [[2, 5]] })
}

test "the herd's drops are spilled by rain, and collected at dusk" {
  var rainy = two_aphids()
  for _ in 0..12 { _ = rainy.tick() }
  var fine = copy rainy
  rainy.rain()
  fine.gather()
  expect rainy.tally == Tally { made: 6, spilled: 6 }
  expect fine.tally == Tally { made: 6, collected: 6 }
}

test "the known round spills nothing in a long day's play" {
  var garden = two_aphids()
  expect garden.welcome(Aphid(9, 28), Round { laps: [[2, 5], [2, 9]] })
  var lap = 0
  while lap < 100 {
    if garden.known_round.stops(lap).has(garden.scene.ant.place) { _ = garden.milk() }
    _ = garden.tick()
    if garden.scene.is_at_nest() { lap += 1 }
  }

  expect garden.tally.spilled == 0 and garden.tally.collected > 900
}
