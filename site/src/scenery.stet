// The parts of the picture that never move: the ground, the stems, their leaves and their flowers.
import math { tau }
import ./aphid { place_count }
import ./geometry { along, path_along, upright }
import ./plant { Plant }

// A stalk leaves the loop at each of these positions, and bears a flower in a corner of the
// picture.
const flower_positions = [1.45, 4.5, 7.5, 10.55]

pub view Scenery(plant: Plant) {
  <g class="scenery">
    <circle class="wash" r="352"/>
    <circle class="clearing" r={geometry.loop_radius}/>
    <Ground/>
    for i, position in flower_positions key i {
      <g transform={along(position)}>
        <path class="stalk" d="M-70 10C-10 -6 10 -50 -4 -110S4 -180 0 -208"/>
        <Leaf transform="translate(-5 -150) rotate(58) scale(0.42)"/>
        <Leaf transform="translate(-6 -168) rotate(-52) scale(0.36)"/>
        <g transform="translate(0 -216)"><Flower plant={plant}/></g>
      </g>
    }
    for place in 1..place_count {
      <g transform={along(F64(place) + 0.5)}>
        <Leaf transform="rotate({if place % 2 == 0 { 128 } else { 140 }}) scale(0.44)"/>
      </g>
    }
    <path class="vine" d={path_along(0.0, 12.0, at => 17.0 * (at * tau / 2.0).cos())}/>
    <circle class="stem-edge" r={geometry.loop_radius}/>
    <circle class="stem" r={geometry.loop_radius}/>
    <path class="stem-light" d={path_along(0.0, 12.0, at => 3.0 * (at * tau / 3.0).sin())}/>
    // The joints divide the loop into places, each of which takes a beat to cross.
    for place in 0..place_count {
      <rect
        class="joint"
        transform={along(F64(place) + 0.5)}
        x="-3"
        y="-13"
        width="6"
        height="26"
        rx="3"
      />
    }
  </g>
}

view Ground() {
  <g transform={upright(0.0)}>
    <path class="trunk" d="M-64 -8C-20 6 -10 40 -8 130M64 -8C20 6 10 40 8 130"/>
    <Leaf transform="translate(-8 84) rotate(-68) scale(0.8)"/>
    <Leaf transform="translate(8 70) rotate(64) scale(0.7)"/>
    <path class="soil" d="M-190 166C-90 160 -70 104 0 104S90 160 190 166Z"/>
    <path class="nest" d="M-20 166V152a20 22 0 0 1 40 0V166Z"/>
    <path class="grit" d="M-62 146h1M-40 128h1M-86 158h1M44 134h1M70 152h1M14 117h1M104 160h1"/>
  </g>
}

// A leaf that grows up from the origin, and is 120 long.
pub view Leaf(transform: Str) {
  <g transform={transform}>
    <path class="leaf" d="M0 0C-58 -18 -56 -84 0 -122C56 -84 58 -18 0 0Z"/>
    <path class="vein" d="M0 0V-104M0 -22L-26 -44M0 -22L26 -44M0 -52L-22 -74M0 -52L22 -74"/>
  </g>
}

view Flower(plant: Plant) {
  match plant {
    :bean => {
      for turn in [-62, 62, 0] {
        <g transform="translate(0 12) rotate({turn})">
          <path class="bean-petal" d="M0 0C-34 -18 -26 -58 0 -48C26 -58 34 -18 0 0Z"/>
          <ellipse class="bean-spot" cy="-22" rx="6.5" ry="10"/>
        </g>
      }
    }
    :rose => {
      for petal in 0..5 {
        <path
          class="rose-petal"
          transform="rotate({72 * petal})"
          d="M0 0C-42 -20 -24 -56 0 -42C24 -56 42 -20 0 0Z"
        />
      }
      <circle class="rose-stamens" r="13"/>
      <circle class="rose-heart" r="7"/>
    }
    :thistle => {
      for tuft in -6..=6 {
        <path
          class="thistle-tuft"
          transform="rotate({9 * tuft})"
          d="M0 0V{-50 + 6 * (tuft % 2).abs()}"
        />
      }
      <path class="leaf" d="M-15 -12C-34 10 -16 28 0 28S34 10 15 -12Z"/>
      <path class="vein" d="M-16 0L12 24M-6 -10L20 14M16 0L-12 24M6 -10L-20 14"/>
    }
  }
}
