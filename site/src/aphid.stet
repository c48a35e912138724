// One aphid, and how she fills. All time in the game is counted in whole beats.

// The loop has this many places, and the ant crosses one in a beat. Place 0 is her nest.
pub const place_count = 12

// An aphid holds this many drops when she's full.
pub const capacity = 5

pub type Place = Int where 0 <= it < place_count

// Aphids keep clear of the nest and of the place after it, so that a lap never opens with a choice.
pub type Perch = Int where 2 <= it < place_count

pub type FillingTime = Int where capacity <= it <= 999

// Other files can read an aphid, but only the methods here can change her.
pub type Aphid {
  pub readonly place: Perch,
  pub readonly filling_time: FillingTime,
  // The beats since she was last empty.
  pub readonly age: Int,
}
  claim 0 <= @age <= @filling_time

pub fn Aphid.new(place: Perch, filling_time: FillingTime) -> Aphid {
  claim result.place == place and result.filling_time == filling_time and result.age == 0

  Aphid { place, filling_time, age: 0 }
}

// The same aphid, at the start of her filling.
pub fn Aphid.emptied(self) -> Aphid {
  claim result.place == @place and result.filling_time == @filling_time
  claim result.drops() == 0 and result.beats_left() == @filling_time

  Aphid(@place, @filling_time)
}

// The same aphid a beat later. If she was full already, she has flicked her drops away.
pub fn Aphid.older(self) -> Aphid {
  claim result.place == @place and result.filling_time == @filling_time
  claim result.age == if @age == @filling_time { 0 } else { @age + 1 }

  if @is_full() { @emptied() } else { Aphid { ..self, age: @age + 1 } }
}

// Her drops form at an even rate, and one that's only partly formed doesn't count.
pub fn Aphid.drops(self) -> Int {
  claim 0 <= result <= capacity
  claim (result == capacity) == @is_full()
  claim result * @filling_time <= 5 * @age < (result + 1) * @filling_time

  @age * capacity / @filling_time
}

pub fn Aphid.is_full(self) -> Bool { @age == @filling_time }

// How many more beats she can wait without spilling.
pub fn Aphid.beats_left(self) -> Int { @filling_time - @age }

// How many drops she finishes in the next beat.
pub fn Aphid.drops_forming(self) -> Int {
  claim 0 <= result <= 1

  if @is_full() { 0 } else { @older().drops() - @drops() }
}

// How many drops she flicks away in the next beat.
pub fn Aphid.drops_spilling(self) -> Int {
  if @is_full() { @drops() } else { 0 }
}

// Her drops land on the place before her own.
pub fn Aphid.splash_place(self) -> Place { @place - 1 }
