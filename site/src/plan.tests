import ./aphid { Perch }
import ./season_helpers { plan_of }

// Plum came before Tansy, but the ant meets her later.
const bean: List<Aphid> = [Aphid(2, 15), Aphid(4, 31), Aphid(6, 47), Aphid(11, 36), Aphid(8, 54)]

test "knots are kept in walking order however they're tied, and a second press unties one" {
  var plan = plan_of(bean, [[], [4]])
  for index in [3, 0, 4, 1] { plan.toggle(0, index) }
  expect plan.round.laps == [[2, 4, 8, 11], [4]]
  plan.toggle(0, 1)
  expect plan.round.laps == [[2, 8, 11], [4]]
}

test "a plan has from one to six laps, and a lap that's removed takes its knots with it" {
  var plan = plan_of(bean, [[2], [4]])
  for _ in 0..2 { plan.remove_lap() }
  expect plan.round.laps == [[2]] and not plan.can_remove_lap()
  for _ in 0..6 { plan.add_lap() }
  expect plan.round.laps == [[2], [], [], [], [], []] and not plan.can_add_lap()
}

test "a round doesn't fit if it has seven laps, or a stop that the ant wouldn't make" {
  expect Plan.of(bean, Round { laps: List.filled(6, [2]) }) is not none
  misfits: List<List<List<Place>>> = [List.filled(7, [2]), [[2], [3]], [[4, 2]], [[2, 2]]]
  for laps in misfits { expect Plan.of(bean, Round { laps }) is none }
}

fn waits(plan: Plan) -> List<Int?> { List.filled_by(plan.herd.size, i => plan.longest_wait(i)) }

test "an aphid's longest wait may be the one that spans the plan's end" {
  plan = plan_of(bean[..2], [[2], [2, 4], [2, 4]])
  expect waits(plan) == [14, 27] and plan.holds()
}

test "those who would spill on the same beat are all named" {
  plan = plan_of(bean, [[2, 6], [2, 6, 8, 11]])
  expect waits(plan) == [16, none, 16, 30, 30]
  expect plan.first_spill() == Spill { beats: 31, lap: 3, places: [2, 4] }
}

test "they're named in walking order, without one who's full but is milked on that beat" {
  plan = plan_of([Aphid(9, 15), Aphid(2, 13), Aphid(5, 15)], [[2]])
  expect plan.first_spill() == Spill { beats: 15, lap: 2, places: [5, 9] }
}

test "a spill on the step home belongs to the lap that it ends, as it does on the loom" {
  expect plan_of([Aphid(5, 23)], [[]]).first_spill()?.lap == 2
  expect plan_of([Aphid(5, 24)], [[]]).first_spill()?.lap == 3
}

test "the slowest aphid who's left out spills, however short the plan is" {
  expect plan_of([Aphid(2, 15), Aphid(6, 999)], [[2]]).first_spill()
    == Spill { beats: 999, lap: 77, places: [6] }
}

// The model is a plain timetable, which knows nothing of scenes or rehearsals. It has the lap of
// each beat, and the place of whoever is milked as that beat begins.
fn schedule(round: Round) -> List<(Int, Int?)> {
  var beats = List<(Int, Int?)>()
  for lap in 0..20 {
    for place in 0..12 {
      if round.laps[lap % round.laps.size].has(place) { beats.push((lap + 1, place)) }
      beats.push((lap + 1, none))
    }
  }

  beats
}

fn model_wait(round: Round, place: Int) -> Int? {
  var last: Int? = none, waits = List<Int>()
  for beat, (_, milked) in schedule(round) {
    if milked != place { continue }
    if last is some(before) { waits.push(beat - before) }
    last = beat
  }

  waits.max()
}

fn model_spill(plan: Plan) -> Spill? {
  var emptied_at = [0; 12]
  for beat, (lap, milked) in schedule(plan.round) {
    if milked is some(place) { emptied_at[place] = beat }
    late = plan.herd.filter(aphid => beat + 1 - emptied_at[aphid.place] > aphid.filling_time)
    places: List<Place> = late.map(aphid => aphid.place)
    if not late.is_empty() { return Spill { beats: beat, lap, places: places.sorted() } }
  }

  none
}

type Time = Int where 12 <= it <= 90
type LapCount = Int where 1 <= it <= 6
type Row { filling_time: Time, knots: [Bool; 6] }

test "the waits and the first spill are the model's, and a plan holds just when no wait is too long" (
  rows: [Row; 3],
  lap_count: LapCount,
) {
  places: List<Perch> = [11, 2, 7]
  herd = List.filled_by(3, i => Aphid(places[i], rows[i].filling_time))
  var plan = plan_of(herd, List.filled(lap_count, List<Place>()))
  for index, row in rows {
    for lap in 0..lap_count {
      if row.knots[lap] { plan.toggle(lap, index) }
    }
  }

  expect waits(plan) == herd.map(aphid => model_wait(plan.round, aphid.place))
  expect plan.first_spill() == model_spill(plan)
  expect plan.holds() == herd.all(
    aphid => model_wait(plan.round, aphid.place) is some(wait) and wait <= aphid.filling_time
  )
}
