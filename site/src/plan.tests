// Plum came before Tansy, but the ant meets her later.
const bean: List<Aphid> = [Aphid(2, 15), Aphid(4, 31), Aphid(6, 47), Aphid(11, 36), Aphid(8, 54)]

fn plan_of(herd: [Aphid], laps: List<List<Place>>) -> Plan {
  Plan.of(herd, Round { laps }) else panic("it doesn't fit")
}

test "knots are kept in walking order however they're tied, and a second press unties one" {
  var plan = plan_of(bean, [[], [4]])
  for index in [3, 0, 4, 1] { plan.toggle(0, index) }
  expect plan.round.laps == [[2, 4, 8, 11], [4]]
  plan.toggle(0, 1)
  expect plan.round.laps == [[2, 8, 11], [4]]
}

test "a plan has from one to six laps, and a lap that's removed takes its knots with it" {
  var plan = plan_of(bean, [[2], [4]])
  for _ in 0..2 { plan.remove_lap() }
  expect plan.round.laps == [[2]] and not plan.can_remove_lap()
  for _ in 0..6 { plan.add_lap() }
  expect plan.round.laps == [[2], [], [], [], [], []] and not plan.can_add_lap()
}

test "a round doesn't fit if it has seven laps, or a stop that the ant wouldn't make" {
  expect Plan.of(bean, Round { laps: List.filled(6, [2]) }) is not none
  misfits: List<List<List<Place>>> = [List.filled(7, [2]), [[2], [3]], [[4, 2]], [[2, 2]]]
  for laps in misfits { expect Plan.of(bean, Round { laps }) is none }
}
