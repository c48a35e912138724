// The garden that's played in. The brief's three rules are claims here, and since other files can't
// write its fields, nothing that the page does can break them.
import ./aphid { Aphid, capacity }
import ./round { Round, can_keep, lists_real_stops, never_spills }
import ./scene { Scene }
import ./tally { Tally }

pub type Garden {
  pub readonly scene: Scene,
  pub readonly tally: Tally,
  // The round that was verified when the latest aphid came.
  pub readonly known_round: Round,
}
  // Every drop that was made has been collected or spilled, or is still on an aphid.
  claim @tally.made == @tally.collected + @tally.spilled + @scene.drops_held()
  claim @tally.made >= 0 and @tally.collected >= 0 and @tally.spilled >= 0
  // From the start of a day, the herd can always be kept from spilling.
  claim never_spills(Scene(@scene.herd()), @known_round)
  claim lists_real_stops(@known_round, @scene.herd())
  // No two aphids share a place.
  claim every i, one in @scene.aphids {
    every j, other in @scene.aphids { i == j or one.place != other.place }
  }
  // No method, even one that's added later, changes an aphid's filling time or her place.
  claim every method { @scene.herd().starts_with(old @scene.herd()) }
  // Only a newcomer changes the herd or the known round.
  claim every method except [welcome] {
    @scene.herd() == old @scene.herd() and @known_round == old @known_round
  }

fn are_apart(herd: [Aphid]) -> Bool {
  every later in 0..herd.size {
    every earlier in 0..later { herd[earlier].place != herd[later].place }
  }
}

// A garden with no aphids yet.
pub fn Garden.new() -> Garden {
  claim result.scene.aphids.is_empty() and result.tally == Tally {}

  scene = Scene([])
  known_round = Round { laps: [[]] }
  if not can_keep(scene, known_round) { panic("an empty garden has nothing to spill") }
  Garden { scene, tally: Tally {}, known_round }
}

// Lets a beat pass, and returns what happened to the drops in it.
pub fn Garden.tick(edit self) -> Tally {
  claim @scene == (old @scene).ticked()
  claim @tally == (old @tally).plus(result) and result.collected == 0
  claim result.spilled == capacity * (old @scene.aphids).count(aphid => aphid.is_full())
  claim @tally.spilled == old @tally.spilled + result.spilled
  claim @tally.collected == old @tally.collected

  change = @scene.tick()
  @tally = @tally.plus(change)
  change
}

// Milks the aphid beside the ant, if there is one, and returns how many drops that gave.
pub fn Garden.milk(edit self) -> Int {
  claim @scene == (old @scene).milked()
  claim result
    == if old @scene.within_reach() is some(i) { (old @scene).aphids[i].drops() } else { 0 }
  claim @tally == (old @tally).plus(Tally { collected: result })

  change = @scene.milk()
  @tally = @tally.plus(change)
  change.collected
}

// A shower starts the day over. It washes the stems clean, but the herd's drops are lost.
pub fn Garden.rain(edit self) {
  claim @scene.herd() == old @scene.herd() and @scene == Scene(@scene.herd())
  claim @tally == (old @tally).plus(Tally { spilled: old @scene.drops_held() })

  @tally.spilled += @scene.drops_held()
  @scene = Scene(@scene.herd())
}

// At dusk, the ant's sisters collect whatever the herd still holds.
pub fn Garden.gather(edit self) {
  claim @scene.herd() == old @scene.herd() and @scene == Scene(@scene.herd())
  claim @tally == (old @tally).plus(Tally { collected: old @scene.drops_held() })

  @tally.collected += @scene.drops_held()
  @scene = Scene(@scene.herd())
}

// Goes back to an earlier scene, and to what had been collected by then. Spills stay spilled, and
// so their drops still count as made.
pub fn Garden.go_back(edit self, take scene: Scene, collected: Size) {
  proved require scene.herd() == @scene.herd()
  claim @scene == old scene
    and @tally.collected == collected
    and @tally.spilled == old @tally.spilled

  @tally.collected = collected
  @tally.made = collected + @tally.spilled + scene.drops_held()
  @scene = scene
}

// Adds the counts from the days before a reload.
pub fn Garden.carry_over(edit self, collected: Size, spilled: Size) {
  claim @scene == old @scene
  claim @tally.collected == old @tally.collected + collected
  claim @tally.spilled == old @tally.spilled + spilled

  @tally = @tally.plus(Tally { made: collected + spilled, collected, spilled })
}

// Starts a day with one more aphid, but only if her place is free and `round` can be kept with her
// there. This is the only way to add an aphid.
pub fn Garden.welcome(edit self, newcomer: Aphid, round: Round) -> Bool {
  spec enlarged = old @scene.herd() + [newcomer.emptied()]
  claim result == (are_apart(enlarged) and can_keep(Scene(enlarged), round))
  claim if result {
    @scene == Scene(enlarged)
      and @scene.herd() == enlarged
      and never_spills(@scene, round)
      and @known_round == round
  } else {
    identical(self, old self)
  }

  claim @tally.made == old @tally.made and @tally.spilled == old @tally.spilled

  herd = @scene.herd() + [newcomer.emptied()]
  if not are_apart(herd) or not can_keep(Scene(herd), round) { return false }
  @gather()
  @scene = Scene(herd)
  @known_round = round
  true
}
