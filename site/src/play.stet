// The game in progress, and the clock that drives it.
import storage
import widgets/toasts
import ./flashes
import ./geometry
import ./plan { Plan }
import ./plant { Plant }
import ./progress { Progress }
import ./season { Season }
import ./settings
import ./sound

// The ant begins halfway through her first beat, which puts her in the middle of her nest.
const halfway = 0.5

live progress = storage.slot("progress", Progress(), on.outside_change: catch_up())

pub var season = open_season(@progress.value.plant)

// The seasons on the other plants that have been visited, just as they were left.
var set_aside = Map<Plant, Season>()

pub var is_walking = false
pub var is_planning = false

tested claim not (@is_planning and @is_walking)

// How much of the current beat has gone, from 0 to 1.
pub var fraction = halfway

// How long the ant had been on her place when she last milked.
var pressed_at = 0.0

// At the patient pace, the ant stops beside each aphid until she's told to milk or to pass.
var has_passed = false

live must_ask =
  settings.pace == :patient and not @has_passed and @season.garden.scene.within_reach() is not none

pub live is_waiting = @is_walking and @must_ask and @fraction >= halfway
pub live is_moving = @is_walking and not @is_waiting

live elapsed_here = F64(@season.garden.scene.ant.beats_here) + @fraction
pub live pose = geometry.pose(@season.garden.scene.ant, @elapsed_here, @pressed_at)

fn open_season(plant: Plant) -> Season { @progress.value.season(plant) else new_season(plant) }

fn new_season(plant: Plant) -> Season { Season(plant, Random.below(1_000_000_000)) }

fn save() {
  latest = @season
  @progress.change(it => it.record(latest))
  catch_up()
}

// A season that another tab has overtaken could never be saved, so it gives way to the saved one.
fn catch_up() {
  @season = @progress.value.ahead_of(@season) else return
  stand_still()
  toasts.show("This plant was played in another tab, so the game goes on from there.")
}

// A tab that was frozen may have missed another's save.
pub fn check_other_tabs() {
  @progress.read_again()
  catch_up()
}

// A herd is saved before it's played, so that a reload doesn't swap it for another.
task save_new_herd {
  restart on @season.plant, @season.seed

  if @season.days.is_empty() and not @season.has_set_out() { save() }
}

pub fn days_kept(plant: Plant) -> Int { @progress.value.saved(plant)?.days.size else 0 }

pub fn choose(plant: Plant) {
  if plant == @season.plant { return }
  @set_aside[@season.plant] = @season
  @season = @set_aside.swap_remove(plant) else open_season(plant)
  @progress.change(it => it.visit(plant))
  stand_still()
  catch_up()
}

// Replaces the season that the player was asked about, unless another tab has done so already.
pub fn start_new_herd(take finished: Season) {
  @progress.change(it => it.forget(finished))
  @season = new_season(finished.plant)
  stand_still()
}

task walk {
  run while @is_walking

  var last_frame = await Window.next_frame()
  loop {
    now = await Window.next_frame()

    // If the browser stalls, the ant waits for it, so that she never skips an aphid.
    advance(min(now - last_frame, 100.0) / settings.pace.beat_ms)
    last_frame = now
  }
}

fn advance(beats: F64) {
  if @is_waiting { return }
  @fraction += beats
  if @fraction < 1.0 { return }
  @fraction -= 1.0
  next_beat()
}

fn next_beat() {
  spills = @season.tick()
  for place in spills { flashes.show(:spill(place)) }
  if spills.is_empty() { sound.footstep() } else { sound.spill() }
  if @season.garden.scene.ant.beats_here == 0 { @has_passed = false }
  if @season.is_evening {
    stand_still()
    save()
    sound.dusk()
  }
}

task pause_when_away {
  loop {
    await Window.wait_for(["blur"])
    pause()
  }
}

// The game's one button. It sets the ant walking, and after that it milks.
pub fn press() {
  claim if old @is_planning { @is_walking == old @is_walking }

  if @is_planning { return }
  if @is_walking { milk() } else { @is_walking = true }
}

fn milk() {
  index = @season.garden.scene.within_reach() else return
  drops = @season.milk() else return
  @pressed_at = @elapsed_here
  flashes.show(:milking(@season.garden.scene.ant.place, drops))
  sound.milking(index)
}

pub fn pass() {
  if @is_walking { @has_passed = true }
}

pub fn pause() { @is_walking = false }

pub fn open_plan() {
  claim @is_planning and not @is_walking
  claim never uses Season.tick
  claim never uses Season.milk
  claim never uses Season.rain
  claim never uses Storage.set

  pause()
  @is_planning = true
}

pub fn close_plan() { @is_planning = false }

pub fn start_next_day() { @season.start_next_day() }

pub fn rain() {
  @season.rain()
  flashes.show(:rain)
  stand_still()
}

pub fn show_round() {
  @season.show_round()
  flashes.show(:rain)
  stand_still()
}

pub fn walk_plan(plan: Plan) {
  if not @season.walk_plan(plan) { return }
  flashes.show(:rain)
  stand_still()
}

pub fn take_back_lap() {
  // Nothing is saved, so neither a finished day nor the plan is changed there.
  claim never uses Storage.set

  if @is_planning { return }
  if @season.take_back_lap() { stand_still() }
}

fn stand_still() {
  @is_walking = false
  @is_planning = false
  @fraction = halfway
  @pressed_at = 0.0
  @has_passed = false
}
