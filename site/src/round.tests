import ./aphid { Aphid, FillingTime, Perch }

const herd: List<Aphid> = [Aphid(2, 14), Aphid(5, 28), Aphid(9, 28)]

test "two slow aphids have to take turns when the quick one allows two stops a lap" {
  expect can_keep(Scene(herd), Round { laps: [[2, 5], [2, 9]] })
  expect not can_keep(Scene(herd), Round { laps: [[2, 5, 9]] })
  expect not can_keep(Scene(herd), Round { laps: [[2, 5, 9], [2]] })
}

test "a round that leaves an aphid out can't be kept, however slowly she fills" {
  expect not can_keep(Scene([Aphid(2, 15), Aphid(6, 999)]), Round { laps: [[2]] })
}

test "one beat makes the difference" {
  round = Round { laps: [[4], []] }
  expect can_keep(Scene([Aphid(4, 25)]), round)
  expect not can_keep(Scene([Aphid(4, 24)]), round)
}

test "a good round is refused if an aphid will spill before it first reaches her" {
  var scene = Scene(herd)
  _ = scene.tick()
  _ = scene.tick()
  _ = scene.milk()
  for _ in 0..11 { _ = scene.tick() }
  expect scene.is_at_nest()
  expect not can_keep(scene, Round { laps: [[2, 5], [2, 9]] })
}

// Each of these has stops that cost nothing, and would seem to take a whole number of real rounds.
test "a round is refused unless its stops are the ones that the ant would make" {
  scene = Scene([Aphid(2, 15), Aphid(4, 31)])
  expect can_keep(scene, Round { laps: [[2, 4]] })
  expect not can_keep(scene, Round { laps: [[2, 4] + List.filled(14, Place(2))] })
  expect not can_keep(scene, Round { laps: [[2] + List.filled(15, Place(4))] })
  expect not can_keep(scene, Round { laps: [[4, 2]] })

  everywhere: List<Place> = [0, 1, 2, 3, 4, 5, 6, 7, 8, 9, 10, 11]
  expect not can_keep(scene, Round { laps: [everywhere, everywhere[..10]] + [everywhere] })
}

type Time = Int where 12 <= it <= 50
type LapCount = Int where 1 <= it <= 3
type Resident { filling_time: Time, is_milked: [Bool; 3] }

// This works the answer out from a timetable, and knows nothing of scenes or rehearsals.
fn is_milked_in_time(aphid: Aphid, round: Round) -> Bool {
  var clock = 0, last_milked = 0
  for lap in 0..3 * round.laps.size {
    for place in 0..12 {
      if round.laps[lap % round.laps.size].has(place) {
        if place == aphid.place {
          if clock - last_milked > aphid.filling_time { return false }
          last_milked = clock
        }

        clock += 1
      }

      clock += 1
    }
  }

  last_milked > 0
}

test "a round can be kept just when a timetable says so" (
  residents: [Resident; 2],
  laps: LapCount,
) {
  places: List<Perch> = [3, 11]
  aphids = List.filled_by(2, i => Aphid(places[i], residents[i].filling_time))
  var stops = List.filled(laps, List<Place>())
  for i, resident in residents {
    for lap in 0..laps {
      if resident.is_milked[lap] { stops[lap].push(places[i]) }
    }
  }

  round = Round { laps: stops }
  expect can_keep(Scene(aphids), round) == aphids.all(aphid => is_milked_in_time(aphid, round))
}
