// The garden that's played in. The brief's three rules are claims here, and since other files can't
// write its fields, nothing that the page does can break them.
import ./aphid { Aphid }
import ./round { Round, can_keep, never_spills }
import ./scene { Scene }
import ./tally { Tally }

pub type Garden {
  pub readonly scene: Scene,
  pub readonly tally: Tally,
  // The round that was verified when the latest aphid came.
  pub readonly known_round: Round,
}
  // Every drop that was made has been collected or spilled, or is still on an aphid.
  claim @tally.made == @tally.collected + @tally.spilled + @scene.drops_held()
  claim @tally.made >= 0 and @tally.collected >= 0 and @tally.spilled >= 0
  // From the start of a day, the herd can always be kept from spilling.
  claim never_spills(Scene(@scene.herd()), @known_round)
  // No two aphids share a place.
  claim are_apart(@scene.herd())

fn are_apart(herd: [Aphid]) -> Bool {
  every later in 0..herd.size {
    every earlier in 0..later { herd[earlier].place != herd[later].place }
  }
}

// A garden with no aphids yet.
pub fn Garden.new() -> Garden {
  claim result.scene.aphids.is_empty() and result.tally == Tally {}

  scene = Scene([])
  known_round = Round { laps: [[]] }
  if not can_keep(scene, known_round) { panic("an empty garden has nothing to spill") }
  Garden { scene, tally: Tally {}, known_round }
}

// Lets a beat pass, and returns what happened to the drops in it.
pub fn Garden.tick(edit self) -> Tally {
  claim @scene.herd() == old @scene.herd()
  claim @tally == (old @tally).plus(result) and result.collected == 0

  change = @scene.tick()
  @tally = @tally.plus(change)
  change
}

// Milks the aphid beside the ant, if there is one, and returns how many drops that gave.
pub fn Garden.milk(edit self) -> Int {
  claim @scene.herd() == old @scene.herd()
  claim @tally == (old @tally).plus(Tally { collected: result })

  change = @scene.milk()
  @tally = @tally.plus(change)
  change.collected
}

// A shower starts the day over. It washes the stems clean, but the herd's drops are lost.
pub fn Garden.rain(edit self) {
  claim @scene.herd() == old @scene.herd() and @scene == Scene(@scene.herd())
  claim @tally == (old @tally).plus(Tally { spilled: old @scene.drops_held() })

  @tally.spilled += @scene.drops_held()
  @scene = Scene(@scene.herd())
}

// At dusk, the ant's sisters collect whatever the herd still holds.
pub fn Garden.gather(edit self) {
  claim @scene.herd() == old @scene.herd() and @scene == Scene(@scene.herd())
  claim @tally == (old @tally).plus(Tally { collected: old @scene.drops_held() })

  @tally.collected += @scene.drops_held()
  @scene = Scene(@scene.herd())
}

// Adds the counts from the days before a reload.
pub fn Garden.carry_over(edit self, collected: Size, spilled: Size) {
  claim @scene == old @scene

  @tally = @tally.plus(Tally { made: collected + spilled, collected, spilled })
}

// Starts a day with one more aphid, but only if her place is free and `round` can be kept with her
// there. This is the only way to add an aphid.
pub fn Garden.welcome(edit self, newcomer: Aphid, round: Round) -> Bool {
  spec enlarged = old @scene.herd() + [newcomer.emptied()]
  claim result == (are_apart(enlarged) and can_keep(Scene(enlarged), round))
  claim if result {
    @scene.herd() == enlarged and never_spills(@scene, round) and @known_round == round
  } else {
    identical(self, old self)
  }

  claim @tally.made == old @tally.made and @tally.spilled == old @tally.spilled

  herd = @scene.herd() + [newcomer.emptied()]
  if not are_apart(herd) or not can_keep(Scene(herd), round) { return false }
  @gather()
  @scene = Scene(herd)
  @known_round = round
  true
}
