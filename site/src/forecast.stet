// What a player can't judge by eye: which aphids won't wait.
import ./aphid { Aphid, place_count }
import ./scene { Scene }

// An aphid is `due` if she may not last another lap after the ant's next visit, and `late` if she's
// sure to spill before that visit.
pub type Urgency = calm | due | late

// The longest lap that the quickest aphid can wait for.
pub fn longest_lap(scene: Scene) -> Int {
  scene.aphids.map(aphid => aphid.filling_time).min() else place_count
}

// How many stops and sticky places fit into such a lap.
pub fn spare_beats(scene: Scene) -> Int { longest_lap(scene) - place_count }

pub fn urgency(scene: Scene, aphid: Aphid) -> Urgency {
  if scene.ant.place == aphid.place and scene.ant.has_milked { return :calm }
  distance = (aphid.place - scene.ant.place).floor_mod(place_count)
  if aphid.beats_left() < distance { return :late }
  if aphid.beats_left() < distance + longest_lap(scene) { :due } else { :calm }
}
