// Drawings of the ant and the aphids. Each is centered on the origin.

// She faces along the x axis. Her legs swing with the distance that she has walked.
pub view AntFigure(distance: F64) {
  live swing = 13.0 * (distance * 19.0).sin()

  for side in [1, -1] {
    <g class="ant-limbs" transform="scale(1 {side})">
      <path
        transform="rotate({(@swing * F64(side)).to_fixed(1)})"
        d="M6 0L17 14L30 19M-4 0L-15 16L-31 24"
      />
      <path transform="rotate({(-@swing * F64(side)).to_fixed(1)})" d="M1 0L3 17L-4 29"/>
      <path class="antenna" d="M27 3L34 14L49 11"/>
    </g>
  }
  <g class="ant-body">
    <ellipse cx="-27" rx="18" ry="13"/>
    <circle cx="-8" r="4.5"/>
    <ellipse cx="3" rx="11" ry="6.5"/>
    <ellipse cx="22" rx="10.5" ry="9.5"/>
  </g>
  <path class="ant-shine" d="M-37 -5Q-29 -11 -19 -6"/>
  <circle class="ant-eye" cx="26" cy="-5" r="2.2"/>
  <circle class="ant-eye" cx="26" cy="5" r="2.2"/>
}

// The drops gather at her tail, which she turns toward the stem, in this order.
const drop_spots = [(0, 27), (-10, 24), (10, 24), (-6, 35), (6, 35)]

// She faces up, and swells as she fills.
pub view AphidFigure(fullness: F64, drops: Int) {
  <g class="aphid-figure">
    for side in [1, -1] {
      <path
        class="aphid-limbs"
        transform="scale({side} 1)"
        d="M5 -10L16 -17L20 -14M6 -3L20 -4L24 1M6 4L19 11L21 17M2 -21Q8 -33 18 -28"
      />
    }
    <ellipse class="aphid-body" cy="-16" rx="7.5" ry="7"/>
    <path
      class="aphid-body"
      transform="scale({(0.8 + 0.35 * fullness).to_fixed(2)} 1)"
      d="M0 -14C10 -14 16 0 16 8S6 22 0 23C-6 22 -16 16 -16 8S-10 -14 0 -14Z"
    />
    <path class="aphid-bands" d="M-8 -1Q0 2 8 -1M-9 6Q0 9 9 6M-7 13Q0 16 7 13"/>
    <circle class="aphid-eye" cx="-4" cy="-18" r="1.8"/>
    <circle class="aphid-eye" cx="4" cy="-18" r="1.8"/>
  </g>
  for i, (x, y) in drop_spots[..drops] key i {
    <g transform="translate({x} {y})"><circle class="drop" r="6"/></g>
  }
}
