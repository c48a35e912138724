// The loop of stems at one beat: where the ant is, how full the aphids are, and what's sticky.
// A scene has no running totals, so two moments of a game can be equal. That's what a round is.
import ./aphid { Aphid, Place, capacity, place_count }
import ./tally { Tally }

// A sticky place slows the ant this many times before her feet have worn it away.
pub const sticky_crossings = 2

// The ant is never on one place for more than three beats.
pub type Dwell = Int where 0 <= it < 3

pub data Ant {
  place: Place = 0,
  beats_here: Dwell = 0,
  is_wading: Bool = false,
  has_milked: Bool = false,
}

// How many beats she spends on her place. Milking adds one, and so does wading through honeydew.
pub fn Ant.stay(self) -> Int {
  1 + (if @has_milked { 1 } else { 0 }) + (if @is_wading { 1 } else { 0 })
}

pub type Scene {
  // The aphids are in the order in which they came.
  pub readonly aphids: List<Aphid>,
  // For each place, this is how many more crossings it will slow.
  pub readonly stickiness: [Int; place_count],
  pub readonly ant: Ant,
}
  claim @ant.beats_here < @ant.stay()
  claim every place in 0..place_count { 0 <= @stickiness[place] <= sticky_crossings }
  // Nothing holds her up at the nest, so she's there for just one beat of each lap.
  claim @stickiness[0] == 0 and if @ant.place == 0 { @ant == Ant {} }

// The start of a day, with the ant at her nest, the stems clean and every aphid empty.
pub fn Scene.new(herd: [Aphid]) -> Scene {
  claim result.drops_held() == 0 and result.aphids == herd.map(aphid => aphid.emptied())
  claim result.ant == Ant {} and every place in 0..place_count { result.stickiness[place] == 0 }

  Scene { aphids: herd.map(aphid => aphid.emptied()), stickiness: [0; place_count], ant: Ant {} }
}

// Who lives here: each aphid's place and filling time, without her drops.
pub fn Scene.herd(self) -> List<Aphid> {
  claim result.size == @aphids.size and every i, aphid in @aphids {
    result[i].place == aphid.place and result[i].filling_time == aphid.filling_time
  }

  @aphids.map(aphid => aphid.emptied())
}

pub fn Scene.drops_held(self) -> Int { @aphids.sum(aphid => aphid.drops()) }

// The places of the aphids who spill if a beat passes now.
pub fn Scene.about_to_spill(self) -> List<Place> {
  claim result.size == @aphids.count(aphid => aphid.is_full())

  @aphids.filter(aphid => aphid.is_full()).map(it => it.place)
}

// The index of the aphid whom a press would milk. The ant milks each just once as she goes by.
pub fn Scene.within_reach(self) -> Int? {
  claim (result is not none)
    == (not @ant.has_milked and any aphid in @aphids { aphid.place == @ant.place })
  claim if result is some(index) { @aphids[index].place == @ant.place }

  if @ant.has_milked { return none }
  @aphids.find_where(aphid => aphid.place == @ant.place)
}

// Milks the aphid beside the ant, if there is one.
pub fn Scene.milk(edit self) -> Tally {
  claim @herd() == old @herd()
  claim result == Tally { collected: old @drops_held() - @drops_held() }
  claim if old @within_reach() is some(index) {
    @aphids[index].age == 0
      and @ant.stay() == old @ant.stay() + 1
      and @ant == Ant { ..old @ant, has_milked: true }
  } else {
    identical(self, old self)
  }

  // No other aphid is touched, and nor are the stems.
  claim @stickiness == old @stickiness
  claim every i, aphid in old @aphids { aphid.place == @ant.place or @aphids[i] == aphid }

  index = @within_reach() else return Tally {}
  collected = @aphids[index].drops()
  @aphids[index] = @aphids[index].emptied()
  @ant.has_milked = true
  Tally { collected }
}

// Lets one beat pass.
pub fn Scene.tick(edit self) -> Tally {
  claim @herd() == old @herd()
  claim @drops_held() == old @drops_held() + result.made - result.spilled
  claim result.made >= 0 and result.collected == 0

  // Drops are spilled by the aphids who were full already, and by no others.
  claim result.spilled == capacity * (old @aphids).count(aphid => aphid.is_full())
  claim @aphids == (old @aphids).map(aphid => aphid.older())
  claim @ant == next_ant(old self)

  // A spill makes the place before the aphid sticky for two crossings, and only crossing wears it.
  claim every place in 0..place_count {
    is_splashed = any aphid in old @aphids { aphid.is_full() and aphid.place == place + 1 }
    @stickiness[place] == if is_splashed { 2 } else { crossings_left(old self, place) }
  }

  made = @aphids.sum(aphid => aphid.drops_forming())
  spilled = @aphids.sum(aphid => aphid.drops_spilling())
  @move_ant()
  for aphid in @aphids {
    if aphid.is_full() { @stickiness[aphid.splash_place()] = sticky_crossings }
  }

  @aphids = @aphids.map(aphid => aphid.older())
  Tally { made, spilled }
}

// A claim can't call `milk` or `tick`, so it uses these to say that other code does the same.
pub fn Scene.milked(self) -> Scene {
  var scene = copy self
  _ = scene.milk()
  scene
}

pub fn Scene.ticked(self) -> Scene {
  var scene = copy self
  _ = scene.tick()
  scene
}

// The ant a beat later. She goes round twelve places in order, and spends a beat on each, with one
// more if she stops to milk, and one more if it was sticky when she stepped onto it.
pub spec fn next_ant(scene: Scene) -> Ant {
  ant = scene.ant
  is_held_up = match ant.beats_here {
    0 => ant.has_milked or ant.is_wading
    1 => ant.has_milked and ant.is_wading
    else => false
  }

  if is_held_up {
    return Ant { ..ant, beats_here: if ant.beats_here == 0 { 1 } else { 2 } }
  }

  place = if ant.place == 11 { 0 } else { ant.place + 1 }
  Ant { place, beats_here: 0, is_wading: scene.stickiness[place] > 0, has_milked: false }
}

// How many more crossings a place will slow, once the ant has taken her next beat.
pub spec fn crossings_left(scene: Scene, place: Place) -> Int {
  steps_on = scene.ant.place != place and next_ant(scene).place == place
  max(0, scene.stickiness[place] - if steps_on { 1 } else { 0 })
}

fn Scene.move_ant(edit self) {
  claim @ant == next_ant(old self) and @aphids == old @aphids
  claim every place in 0..place_count { @stickiness[place] == crossings_left(old self, place) }

  if @ant.beats_here + 1 < @ant.stay() {
    @ant.beats_here += 1
    return
  }

  place = (@ant.place + 1) % place_count
  is_wading = @stickiness[place] > 0
  if is_wading { @stickiness[place] -= 1 }
  @ant = Ant { place, is_wading }
}

// Whether the ant has just come to her nest, where one lap ends and the next begins.
pub fn Scene.is_at_nest(self) -> Bool { @ant.place == 0 }

// No place is sticky, and nor are the ant's feet.
pub spec fn Scene.is_clean(self) -> Bool {
  not @ant.is_wading and every place in 0..place_count { @stickiness[place] == 0 }
}
