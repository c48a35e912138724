// A season on one plant. Each day ends when the player keeps a round, and the next brings a
// newcomer.
part resume

import ./aphid { Aphid, Place }
import ./beat_rules {
  ends_with_a_kept_round, goes_on, records_the_lap, spares_a_follower, spills_the_full,
}
import ./course { a_beat_keeps_course, is_on_course, is_record_of, milking_keeps_course }
import ./diary { Lap, best_draft }
import ./garden { Garden }
import ./knots { Guide, Knots, is_counted, next_knots }
import ./plan { Plan }
import ./plant { Plant }
import ./round { Round, can_keep, lists_real_stops, most_laps_in_round, never_spills }
import ./scene { Scene }
import ./tally { Tally }

// A finished day: the round that was kept, the drops that were lost, and whether the page helped.
pub data Day { round: Round, spilled: Size, was_shown: Bool }

// How things stood as the ant left her nest, with `number` laps behind her.
type LapStart { number: Size, scene: Scene, collected: Size, knots: Knots? }
  claim @scene.is_at_nest()
  // Knots that come back can be trusted, just as they could then.
  claim if @knots is some(knots) { is_on_course(@scene, [], knots.round, knots.lap) }

pub type Season {
  pub readonly plant: Plant,
  pub readonly seed: Int,
  pub readonly garden: Garden,
  pub readonly days: List<Day> = [],
  // The rest is about today, and its defaults are how a day begins. The rain, the evening and the
  // morning each go back to those, and name just what they keep.
  pub readonly is_evening: Bool = false,
  // The laps since dawn or the last rain, and the one that the ant is on.
  pub readonly laps: List<Lap> = [],
  pub readonly lap: Lap = Lap {},
  pub readonly knots: Knots? = none,
  // Whether the player asked to see a round today.
  pub readonly was_shown: Bool = false,
  // The start of each lap that can be taken back.
  pub readonly starts: List<LapStart> = [],
}
  // Each morning after the first brings just one aphid.
  claim @garden.scene.aphids.size
    == @plant.founders + @days.size - (if @is_evening { 1 } else { 0 })
  claim if @is_evening {
    not @days.is_empty() and @garden.scene == Scene(@garden.scene.herd())
  }
  // Every spill is put down to some day, so the days are enough to restore the count.
  claim if @is_evening { @garden.tally.spilled == @days.sum(day => day.spilled) }
  // A round that the player is following holds from where the ant is now.
  claim is_record_of(@lap, @garden.scene)
  claim if @is_evening { @lap == Lap {} and @knots is none }
  claim if @knots is some(knots) {
    is_on_course(@garden.scene, @lap.stops, knots.round, knots.lap)
  }
  // By day, there's a start for each lap that the ant has set out on, and for no other.
  claim @starts.size
    == if @is_evening {
      0
    } else {
      @laps.size + (if @garden.scene.is_at_nest() { 0 } else { 1 })
    }
  claim every number, start in @starts {
    start.number == number and start.scene.herd() == @garden.scene.herd()
  }
  claim if @garden.scene.is_at_nest() { @lap == Lap {} }
  // No method changes an aphid's filling time or her place, or a day that's finished.
  claim every method {
    @plant == old @plant
      and @seed == old @seed
      and @days.starts_with(old @days)
      and @garden.scene.herd().starts_with(old @garden.scene.herd())
  }
  // Nor does any unspill a drop.
  claim every method { @garden.tally.spilled >= old @garden.tally.spilled }

// The day has yet to begin: the ant is at her nest, every aphid is empty, and no lap is recorded.
pub spec fn is_dawn(season: Season) -> Bool {
  not season.is_evening
    and season.garden.scene == Scene(season.garden.scene.herd())
    and season.laps.is_empty()
    and season.lap == Lap {}
    and (season.knots is not some(knots) or knots.is_chosen)
}

pub fn Season.new(plant: Plant, seed: Int) -> Season {
  claim result.plant == plant and result.seed == seed and result.days.is_empty()
  claim is_dawn(result) and result.garden.tally == Tally {} and result.knots is none

  var garden = Garden()
  for _ in 0..plant.founders {
    if not plant.bring_aphid(edit garden, seed) { panic("a plant has room for its founders") }
  }

  Season { plant, seed, garden }
}

// Whether the ant has left her nest since dawn or the last rain.
pub fn Season.has_set_out(self) -> Bool { not @laps.is_empty() or not @garden.scene.is_at_nest() }

// Today's number, from 1.
pub fn Season.day(self) -> Int {
  if @is_evening { @days.size } else { @days.size + 1 }
}

// The herd as it was on a day, counted from 0. Aphids never leave, so it's the start of today's.
pub fn Season.herd_on(self, day: Size) -> List<Aphid> {
  @garden.scene.herd()[..@plant.founders + day]
}

pub fn Season.is_over(self) -> Bool { @days.size == @plant.day_count() }

// The knots, if the player is being shown any.
pub fn Season.guide(self) -> Guide? { (try @knots).guide(@lap.stops, @garden.scene.ant) }

// Milks the aphid beside the ant, and returns how many drops she gave. It's none if there's nobody
// to milk.
pub fn Season.milk(edit self) -> Int? {
  claim @garden.scene.herd() == old @garden.scene.herd()
  claim @garden.scene == (old @garden.scene).milked()
  claim @garden.tally.spilled == old @garden.tally.spilled
  claim if old @garden.scene.within_reach() is some(index) {
    drops = (old @garden.scene).aphids[index].drops()
    lap = Lap { ..old @lap, stops: @lap.stops }
    result == drops
      and @garden.tally == (old @garden.tally).plus(Tally { collected: drops })
      and @lap.stops == old @lap.stops + [@garden.scene.ant.place]
      and @garden.known_round == old @garden.known_round
      and identical(self, Season { ..old self, garden: @garden, lap })
  } else {
    result is none and identical(self, old self)
  }

  if @garden.scene.within_reach() is none { return none }
  proof if @knots is some(knots) {
    milking_keeps_course(@garden.scene, @lap.stops, knots.round, knots.lap)
  }

  @lap.stops.push(@garden.scene.ant.place)
  @garden.milk()
}

// Lets a beat pass, and returns the places of the aphids who spilled in it.
pub fn Season.tick(edit self) -> List<Place> {
  claim @garden.scene.herd() == old @garden.scene.herd()
  claim @garden.known_round == old @garden.known_round
  claim spills_the_full(old self, self, result) and spares_a_follower(old self, result)
  claim if old @is_evening { identical(self, old self) }
  claim if not old @is_evening { records_the_lap(old self, self, result) }
  claim if not old @is_evening { ends_with_a_kept_round(old self, self) }
  claim if not @is_evening { goes_on(old self, self) }

  if @is_evening { return [] }
  proof if @knots is some(knots) {
    a_beat_keeps_course(@garden.scene, @lap.stops, knots.round, knots.lap)
  }

  if @garden.scene.is_at_nest() { @starts.push(@lap_start()) }
  spills = @garden.scene.about_to_spill()
  _ = @garden.tick()
  @lap.record_beat(spills, @garden.scene.ant)
  if not @garden.scene.is_at_nest() { return spills }

  @laps.push(replace(edit @lap, Lap {}))
  draft = best_draft(@laps, @garden.scene)
  @knots = next_knots(@knots.take(), @laps, @garden.scene, draft)
  if draft is some(best) and best.is_kept() { @finish_day(best.round) }
  spills
}

pub fn Season.lap_start(self) -> LapStart {
  proved require @garden.scene.is_at_nest()

  LapStart {
    number: @laps.size,
    scene: @garden.scene,
    collected: @garden.tally.collected,
    knots: @knots,
  }
}

fn Season.finish_day(edit self, take round: Round) {
  require not @is_evening and @lap == Lap {}

  spilled = @garden.tally.spilled - @days.sum(day => day.spilled)
  @days.push(Day { round, spilled, was_shown: @was_shown })
  @garden.gather()

  // The laps stay until the morning, as the record of how the round was kept. The help is in `days`
  // now, and an evening has no knots to follow or lap to take back.
  self = Season {
    plant: @plant,
    seed: @seed,
    garden: @garden,
    days: @days,
    is_evening: true,
    laps: @laps,
  }
}

// Goes back to the start of the lap that the ant is on, or from her nest to the start of the one
// before. Returns false if there's no such lap.
pub fn Season.take_back_lap(edit self) -> Bool {
  claim result == (not old @is_evening and old @has_set_out())
  claim if result {
    @garden.scene.is_at_nest()
      and @lap == Lap {}
      and @laps
        == (old @laps)[..old @laps.size - (if old @garden.scene.is_at_nest() { 1 } else { 0 })]
  } else {
    identical(self, old self)
  }

  // It can't undo a spill, a finished day or help that was given, and it isn't help itself.
  claim @garden.tally.spilled == old @garden.tally.spilled
  claim @days == old @days and @is_evening == old @is_evening and @was_shown == old @was_shown

  start = @starts.pop() else return false
  @garden.go_back(start.scene, start.collected)
  @laps.truncate(start.number)
  @lap = Lap {}
  @knots = start.knots
  true
}

// It's dawn on the same day, and what the herd held has been spilled.
pub spec fn is_restart(before: Season, now: Season) -> Bool {
  is_dawn(now)
    and now.days == before.days
    and now.garden.scene.herd() == before.garden.scene.herd()
    and now.garden.known_round == before.garden.known_round
    and now.garden.tally.collected == before.garden.tally.collected
    and now.garden.tally.spilled == before.garden.tally.spilled + before.garden.scene.drops_held()
}

// Starts the day over.
pub fn Season.rain(edit self) {
  claim if old @is_evening { identical(self, old self) } else { is_restart(old self, self) }
  claim @was_shown == old @was_shown and @knots is none

  if @is_evening { return }
  @garden.rain()

  // It's still the same day, so any help that was given still counts.
  self = Season { plant: @plant, seed: @seed, garden: @garden, days: @days, was_shown: @was_shown }
}

// Starts the day over, with the round that was verified for this herd as a guide.
pub fn Season.show_round(edit self) {
  claim if old @is_evening {
    identical(self, old self)
  } else {
    known = @garden.known_round
    is_restart(old self, self) and @knots == Knots.of_known_round(known) and @was_shown
  }

  if @is_evening { return }
  @rain()
  @knots = Knots.of_known_round(@garden.known_round)
  @was_shown = true
}

// Starts the day over with a plan as the guide, if it's for today's herd and it holds.
pub fn Season.walk_plan(edit self, plan: Plan) -> Bool {
  claim result
    == (not old @is_evening
      and plan.herd == old @garden.scene.herd()
      and never_spills(Scene(plan.herd), plan.round))
  claim if result {
    is_restart(old self, self)
      and @knots is some(knots)
      and (knots.round, knots.lap, knots.is_chosen) == (plan.round, 0, true)
      and is_counted(knots, @laps, @garden.scene)
  } else {
    identical(self, old self)
  }

  // A plan isn't help, and doesn't make up for any.
  claim @was_shown == old @was_shown

  if @is_evening or plan.herd != @garden.scene.herd() or not plan.holds() { return false }
  @rain()
  @knots = Knots.of_plan(plan)
  true
}

// Goes on from the evening to the next morning, which brings a newcomer.
pub fn Season.start_next_day(edit self) {
  // Those who were here keep their places and their filling times.
  claim @garden.scene.herd().starts_with(old @garden.scene.herd())
  claim @days == old @days and @garden.tally == old @garden.tally
  claim if old @is_evening and not old @is_over() {
    is_dawn(self)
      and @garden.scene.aphids.size == old @garden.scene.aphids.size + 1
      and @knots is none
      and not @was_shown
  } else {
    identical(self, old self)
  }

  if not @is_evening or @is_over() { return }
  if not @plant.bring_aphid(edit @garden, @seed) { panic("a plant has room for all of its herd") }
  self = Season { plant: @plant, seed: @seed, garden: @garden, days: @days }
}
