// A season on one plant. Each day ends when the player keeps a round, and the next brings a
// newcomer.
import ./aphid { Aphid, Place }
import ./diary { Draft, Lap, best_draft, most_laps }
import ./garden { Garden }
import ./plant { Plant }
import ./round { Round, can_keep }

// Nobody could make this many drops. A save that has more might leave no room to go on counting.
const most_saved_drops = 1_000_000_000_000

// A finished day: the round that was kept, the drops that were lost, and whether the page helped.
pub data Day { round: Round, spilled: Size, was_shown: Bool }

pub type Season {
  pub readonly plant: Plant,
  pub readonly seed: Int,
  pub readonly garden: Garden,
  pub readonly days: List<Day> = [],
  pub readonly is_evening: Bool = false,
  // The laps since dawn or the last rain, and the one that the ant is on.
  pub readonly laps: List<Lap> = [],
  pub readonly lap: Lap = Lap {},
  draft: Draft? = none,
  // Whether the player asked to see a round today, and whether it's still being followed.
  was_shown: Bool = false,
  pub readonly is_guided: Bool = false,
}

pub fn Season.new(plant: Plant, seed: Int) -> Season {
  var garden = Garden()
  for _ in 0..plant.founders {
    if not plant.bring_aphid(edit garden, seed) { panic("a plant has room for its founders") }
  }

  Season { plant, seed, garden }
}

// The season on the evening of the last of these days. It's none if a day's round wouldn't hold.
pub fn resume(plant: Plant, seed: Int, days: [Day], collected: Size) -> Season? {
  if days.size > plant.day_count() { return none }
  var season = Season(plant, seed)
  for day in days {
    season.start_next_day()
    if day.round.laps.size > most_laps or not can_keep(season.garden.scene, day.round) {
      return none
    }

    season.days.push(day)
    season.is_evening = true
  }

  // Before the first evening there's nothing to keep, though the first version could save a count.
  if days.is_empty() { return season }
  spilled = days.sum(day => day.spilled)
  if collected + spilled > most_saved_drops { return none }
  season.garden.carry_over(collected, spilled)
  season
}

// Whether the ant has left her nest since dawn or the last rain.
pub fn Season.has_set_out(self) -> Bool { not @laps.is_empty() or not @garden.scene.is_at_nest() }

// Today's number, from 1.
pub fn Season.day(self) -> Int {
  if @is_evening { @days.size } else { @days.size + 1 }
}

// The herd as it was on a day, counted from 0. Aphids never leave, so it's the start of today's.
pub fn Season.herd_on(self, day: Size) -> List<Aphid> {
  @garden.scene.herd()[..@plant.founders + day]
}

pub fn Season.is_over(self) -> Bool { @days.size == @plant.day_count() }

// Milks the aphid beside the ant, and returns how many drops she gave. It's none if there's nobody
// to milk.
pub fn Season.milk(edit self) -> Int? {
  claim @garden.scene.herd() == old @garden.scene.herd()

  if @garden.scene.within_reach() is none { return none }
  @lap.stops.push(@garden.scene.ant.place)
  @garden.milk()
}

// Lets a beat pass, and returns the places of the aphids who spilled in it.
pub fn Season.tick(edit self) -> List<Place> {
  claim @garden.scene.herd() == old @garden.scene.herd()

  if @is_evening { return [] }
  spills: List<Place> = @garden.scene.aphids.filter(aphid => aphid.is_full()).map(it => it.place)
  @lap.spills.extend(spills)
  _ = @garden.tick()
  ant = @garden.scene.ant
  if ant.is_wading and ant.beats_here == 0 { @lap.wades += 1 }
  if @garden.scene.is_at_nest() { @finish_lap() }
  spills
}

fn Season.finish_lap(edit self) {
  if @lap.stops != @garden.known_round.stops(@laps.size) { @is_guided = false }
  @laps.push(replace(edit @lap, Lap {}))
  @draft = best_draft(@laps, @garden.scene)
  if @draft is some(draft) and draft.laps_to_go == 0 { @finish_day(draft.round) }
}

fn Season.finish_day(edit self, take round: Round) {
  spilled = @garden.tally.spilled - @days.sum(day => day.spilled)
  @days.push(Day { round, spilled, was_shown: @was_shown })
  @garden.gather()
  @is_evening = true
}

// Starts the day over.
pub fn Season.rain(edit self) {
  claim @garden.scene.herd() == old @garden.scene.herd()

  if @is_evening { return }
  @garden.rain()
  @forget_laps()
}

// Starts the day over, with the round that was verified for this herd as a guide.
pub fn Season.show_round(edit self) {
  claim @garden.scene.herd() == old @garden.scene.herd()

  if @is_evening { return }
  @rain()
  @is_guided = true
  @was_shown = true
}

// Goes on from the evening to the next morning, which brings a newcomer.
pub fn Season.start_next_day(edit self) {
  // Those who were here keep their places and their filling times.
  claim @garden.scene.herd().starts_with(old @garden.scene.herd())

  if not @is_evening or @is_over() { return }
  if not @plant.bring_aphid(edit @garden, @seed) { panic("a plant has room for all of its herd") }
  @forget_laps()
  @is_evening = false
  @was_shown = false
}

fn Season.forget_laps(edit self) {
  @laps = []
  @lap = Lap {}
  @draft = none
  @is_guided = false
}

// The stops that a round asks for on this lap, and how many laps are left until it's kept.
pub data Guide { stops: List<Place>, laps_to_go: Int }

// The round that the player is following, for as long as this lap has kept to it.
pub fn Season.guide(self) -> Guide? {
  known = @garden.known_round
  guide = if @is_guided {
    Guide { stops: known.stops(@laps.size), laps_to_go: 2 * known.laps.size - @laps.size }
  } else {
    draft = try @draft
    Guide { stops: draft.round.stops(0), laps_to_go: draft.laps_to_go }
  }

  ant = @garden.scene.ant
  so_far = guide.stops.filter(stop => stop < ant.place or (stop == ant.place and ant.has_milked))
  if @lap.stops == so_far { guide } else { none }
}
