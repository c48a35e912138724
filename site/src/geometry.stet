// Where things are in the picture. The loop is a circle round the origin, with the nest at the
// bottom, and the ant goes clockwise. A position is counted in places, and may lie between two.
import math { tau }
import ./aphid { place_count }
import ./scene { Ant }

pub const loop_radius = 228.0

fn degrees(position: F64) -> F64 { 180.0 + position * 360.0 / F64(place_count) }

// A transform for something that's `outward` of the stem. Its x axis points the way that the ant
// walks, and its y axis toward the middle.
pub fn along(position: F64, outward: F64 = 0.0) -> Text {
  "rotate({degrees(position).to_fixed(2)}) translate(0 {-(loop_radius + outward)})"
}

// The same spot, for something that has to be read, and so isn't turned.
pub fn upright(position: F64, outward: F64 = 0.0) -> Text {
  "translate({point(position, outward)})"
}

fn point(position: F64, outward: F64) -> Text {
  angle = position * tau / F64(place_count)
  radius = loop_radius + outward
  "{(-radius * angle.sin()).to_fixed(1)} {(radius * angle.cos()).to_fixed(1)}"
}

// A path that follows the loop between two positions, and strays from it by `outward`.
pub fn path_along(from: F64, to: F64, outward: fn(F64) -> F64) -> Text {
  steps = ((to - from) * 12.0).to_int_clamped(1, 500)
  points = List.filled_by(steps + 1, step => {
    position = from + (to - from) * F64(step) / F64(steps)
    point(position, outward(position))
  })

  "M" + points.join("L")
}

// How the ant is drawn between two beats.
pub data Pose { position: F64, is_stroking: Bool = false }

// These are the beats that she takes to reach an aphid's side after a press, and to leave again.
const darting = 0.2
const leaving = 0.5

// A press can come anywhere on an aphid's stretch of stem. The ant darts to the middle of it, and
// stays there so as to leave the stretch just when the rules say. `elapsed` is the time since she
// entered it, and `pressed_at` is what that was at the press.
pub fn pose(ant: Ant, elapsed: F64, pressed_at: F64) -> Pose {
  middle = F64(ant.place)
  crossing = if ant.is_wading { 2.0 } else { 1.0 }
  if not ant.has_milked { return Pose { position: middle - 0.5 + elapsed / crossing } }

  remaining = F64(ant.stay()) - elapsed
  if remaining < leaving { return Pose { position: middle + leaving - remaining } }

  still_to_dart = max(0.0, 1.0 - (elapsed - pressed_at) / darting)
  Pose { position: middle + (pressed_at / crossing - 0.5) * still_to_dart, is_stroking: true }
}
