// The game in progress, and the clock that drives it.
import ./geometry
import ./season { Season }

const beat_ms = 560.0

// The ant begins halfway through her first beat, which puts her in the middle of her nest.
const halfway = 0.5

pub var season = Season(:bean, Random.below(1_000_000))
pub var is_walking = false
pub var has_set_out = false

// How much of the current beat has gone, from 0 to 1.
pub var fraction = halfway

// How long the ant had been on her place when she last milked.
var pressed_at = 0.0

live elapsed_here = F64(@season.garden.scene.ant.beats_here) + @fraction
pub live pose = geometry.pose(@season.garden.scene.ant, @elapsed_here, @pressed_at)

task walk {
  run while @is_walking

  var last_frame = await Window.next_frame()
  loop {
    now = await Window.next_frame()

    // If the browser stalls, the ant waits for it, so that she never skips an aphid.
    advance(min(now - last_frame, 100.0) / beat_ms)
    last_frame = now
  }
}

fn advance(beats: F64) {
  @fraction += beats
  if @fraction < 1.0 { return }
  @fraction -= 1.0
  _ = @season.tick()
  if @season.is_evening { wait_at_nest() }
}

task pause_when_away {
  loop {
    await Window.wait_for(["blur"])
    pause()
  }
}

// The game's one button. It sets the ant walking, and after that it milks.
pub fn press() {
  if not @is_walking {
    @is_walking = true
    @has_set_out = true
    return
  }

  if @season.milk() is not none { @pressed_at = @elapsed_here }
}

pub fn pause() { @is_walking = false }

pub fn start_next_day() { @season.start_next_day() }

pub fn rain() {
  @season.rain()
  wait_at_nest()
}

pub fn show_round() {
  @season.show_round()
  wait_at_nest()
}

fn wait_at_nest() {
  @is_walking = false
  @has_set_out = false
  @fraction = halfway
}
