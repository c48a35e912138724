// The three plants, and the herds that come to live on them.
import random
import ./aphid { Aphid, FillingTime, Perch, place_count }
import ./garden { Garden }
import ./round_search { find_round }
import ./scene { Scene }
import ./tally { Tally }

pub table Plant | title: Str   | founders: Int {
  bean          | "Broad bean" | 2
  rose          | "Rose"       | 4
  thistle       | "Thistle"    | 5
}

// The least and the greatest filling time of each aphid, in the order in which they come. The first
// is the quickest, and so sets how many stops a lap can hold. The rest are chosen so that the last
// day takes a round of two laps on the bean, three on the rose and four on the thistle.
//
// A saved herd is made again from its seed, so these ranges, and the way that a seed picks times
// and places, are part of the saved format. Other herds need a new plant.
fn filling_times(plant: Plant) -> List<(Int, Int)> {
  match plant {
    :bean => [(15, 15), (30, 34), (45, 50), (35, 40), (51, 58)]
    :rose => [(16, 16), (17, 19), (32, 38), (48, 50), (54, 56), (51, 53), (57, 62)]
    :thistle => [(16, 16), (17, 19), (32, 35), (64, 66), (70, 73), (67, 69), (74, 78), (36, 40)]
  }
}

// The founders are there on the first day, and one more aphid comes on each day after it.
pub fn Plant.day_count(self) -> Int { filling_times(self).size - @founders + 1 }

// Brings the plant's next aphid to the first place where the garden verifies a round for her.
// Returns false if there's no such place. The same seed always gives the same herd.
pub fn Plant.bring_aphid(self, edit garden: Garden, seed: Int) -> Bool {
  claim if result {
    garden.scene.aphids.size == old garden.scene.aphids.size + 1
      and garden.scene.herd().starts_with(old garden.scene.herd())
      and garden.scene == Scene(garden.scene.herd())
      and garden.tally
        == (old garden.tally).plus(Tally { collected: old garden.scene.drops_held() })
  } else {
    identical(garden, old garden)
  }

  herd = garden.scene.herd()
  (least, greatest) = filling_times(self).get(herd.size) else return false
  var rng = random.stream(seed, herd.size)
  filling_time = rng.between(least, greatest)
  for place in places_to_try(herd, edit rng) {
    newcomer = Aphid(place, filling_time)
    round = find_round(garden.scene.herd() + [newcomer]) else continue
    if garden.welcome(newcomer, round) { return true }
  }

  false
}

// The free places, with the least crowded first. The quickest aphid sits at the start of the loop,
// so that the wait between two visits to her is just one lap.
fn places_to_try(herd: [Aphid], edit rng: random.Rng) -> List<Perch> {
  if herd.is_empty() { return [2] }
  var places = List<Perch>()
  for place in 2..place_count {
    if herd.all(aphid => aphid.place != place) { places.push(place) }
  }

  rng.shuffle(edit places)
  places.sorted_by(place => herd.count(aphid => (aphid.place - place).abs() == 1))
}
