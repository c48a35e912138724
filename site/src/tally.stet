// Counts of drops, for one beat or for a whole game.
pub data Tally { made: Int = 0, collected: Int = 0, spilled: Int = 0 }

pub fn Tally.plus(self, other: Tally) -> Tally {
  claim result.made == @made + other.made and result.collected == @collected + other.collected
  claim result.spilled == @spilled + other.spilled

  Tally {
    made: @made + other.made,
    collected: @collected + other.collected,
    spilled: @spilled + other.spilled,
  }
}
