expect upright(4.0, outward: 72.0) == "translate(-259.8 -150.0)"
expect along(3.0, outward: 12.0) == "rotate(270.00) translate(0 -240)"

type Percent = Int where 0 <= it < 100

test "the ant never jumps, whenever the press comes" (is_wading: Bool, percent: Percent) {
  walking = Ant { place: 4, is_wading }
  milking = Ant { ..walking, has_milked: true }
  pressed_at = F64(walking.stay() * percent) / 100.0
  var last = 3.5
  for hundredths in 0..=100 * milking.stay() {
    elapsed = F64(hundredths) / 100.0
    position =
      pose(if elapsed < pressed_at { walking } else { milking }, elapsed, pressed_at).position
    expect (position - last).abs() < 0.03
    last = position
  }

  expect (last - 4.5).abs() < 0.001
}
