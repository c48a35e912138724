// A kept round as a woven timetable. Time runs across, with one upright thread for each beat, and
// each aphid has a band.
import ./aphid { Aphid, capacity }
import ./names { in_walking_order, name }
import ./round { Round }
import ./sound
import ./timetable { Beat, Float, floats, timetable }

const width = 900.0

// A short round is repeated until the cloth has about this many beats.
const usual_beats = 56

// A phone draws the cloth at a third of its size, so there a band keeps this height in any herd.
const phone = "(max-width: 40rem)"
const band_on_phone = 120.0

// The size of a beat and of a band.
data Weave { beat: F64, band: F64 }

fn Weave.x(self, beat: Int) -> F64 { @beat * (F64(beat) + 0.5) }

// Each band is as high as its threads, and one more for a gap.
fn Weave.thread(self) -> F64 { @band / F64(capacity + 1) }

// While `is_playing`, a shuttle crosses the cloth and sounds each knot that it meets.
pub view Cloth(herd: List<Aphid>, round: Round, is_playing: Bool) {
  var shuttle = 0
  var is_on_phone = Window.matches_media(phone)
  live once = timetable(herd, round)
  live beats =
    List.filled_by(@once.size * usual_beats.ceil_div(@once.size), at => @once[at % @once.size])
  live band = if @is_on_phone { band_on_phone } else { min(104.0, 368.0 / F64(herd.size)) }
  live weave = Weave { beat: width / F64(@beats.size), band: @band }
  live height = @weave.band * F64(herd.size)

  task follow_window {
    loop {
      await Window.wait_for(["resize"])
      @is_on_phone = Window.matches_media(phone)
    }
  }

  task play_tune {
    run while is_playing

    @shuttle = 0
    loop {
      if @beats[@shuttle].milked is some(index) { sound.milking(index) }
      await sleep(130ms)
      @shuttle = (@shuttle + 1) % @beats.size
    }
  }

  <svg
    class="cloth"
    viewBox="-96 -66 {width + 192.0} {@height + 104.0}"
    role="img"
    aria-label="The round, woven"
  >
    <rect class="backing" width={width} height={@height}/>
    for at, beat in @beats key at {
      <path
        class="upright"
        class.stop={beat.milked is not none}
        class.lap-start={beat.starts_lap}
        stroke-width={@weave.beat * 0.84}
        d="M{@weave.x(at)} -31V{@height + 14.0 + F64(at * 7 % 4) * 4.0}"
      />
    }
    <path class="twig" d="M-46 -20Q300 -28 520 -22T{width + 44.0} -24M{width + 14.0} -23l34 -20"/>
    for lap, at in lap_starts(@beats) key lap {
      <text class="lap" x={@weave.beat * F64(at)} y="-48">
        if lap < round.laps.size {
          "Lap {lap + 1}"
        } else if lap % round.laps.size == 0 {
          "and again"
        }
      </text>
    }
    for row, index in in_walking_order(herd) key row {
      <g class="band dye-{index}" transform="translate(0 {@weave.band * F64(row)})">
        <Band index={index} beats={@beats} weave={@weave}/>
        <text class="name" x="-14" y={@weave.band / 2.0}>{name(index)}</text>
        <text class="filling-time" x={width + 14.0} y={@weave.band / 2.0}>
          "{herd[index].filling_time}"
        </text>
      </g>
    }
    if is_playing {
      <path class="shuttle" stroke-width={@weave.beat} d="M{@weave.x(@shuttle)} 0V{@height}"/>
    }
  </svg>
}

fn lap_starts(beats: [Beat]) -> List<Int> {
  List.filled_by(beats.size, at => Int(at)).filter(at => beats[at].starts_lap)
}

view Band(index: Int, beats: List<Beat>, weave: Weave) {
  live all = floats(beats, index)

  <g stroke-width={weave.thread() * 0.92}>
    <path class="undyed" d={path_of(@all.filter(float => not float.is_dyed), weave)}/>
    <path class="dyed" d={path_of(@all.filter(float => float.is_dyed), weave)}/>
  </g>
  <path
    class="sheen"
    stroke-width={weave.thread() * 0.2}
    transform="translate(0 {-0.18 * weave.thread()})"
    d={path_of(@all, weave)}
  />
  for at, beat in beats key at {
    if beat.milked == index {
      <g class="knot" data-beat="{at}" transform="translate({weave.x(at)} {weave.band / 2.0})">
        <path d="M0 -16L12 0L0 16L-12 0Z"/>
        <circle r="3"/>
      </g>
    }
  }
}

// The lines stop short by the radius of their round ends.
fn path_of(floats: [Float], weave: Weave) -> Text {
  inset = min(weave.thread() * 0.36, weave.beat / 2.0)
  floats
    .map(float => {
      y = weave.band - weave.thread() * F64(float.thread + 1)
      from = weave.beat * F64(float.from) + inset
      to = weave.beat * F64(float.to) - inset
      "M{from.to_fixed(1)} {y.to_fixed(1)}H{to.to_fixed(1)}"
    })
    .join("")
}
