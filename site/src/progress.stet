// What outlasts a reload: each plant's season, as it stood on its latest evening.
import json { Json }
import ./aphid { FillingTime, Perch }
import ./plant { Plant }
import ./season { Day, Season }

pub data SavedAphid { place: Perch, filling_time: FillingTime }

// The herd is placed again from the seed, and so is verified again. It then has to match `herd`,
// which is the one that was played. The first version's saves don't have that.
pub data SavedSeason {
  plant: Plant,
  seed: Int,
  days: List<Day>,
  collected: Size,
  herd: List<SavedAphid> = [],
}

fn saved_herd(season: Season) -> List<SavedAphid> {
  season.garden.scene.aphids.map(aphid => SavedAphid {
    place: aphid.place,
    filling_time: aphid.filling_time,
  })
}

pub data Progress { plant: Plant = :bean, seasons: List<SavedSeason> = [] }

pub Progress is Json

pub fn Progress.saved(self, plant: Plant) -> SavedSeason? {
  @seasons.first_where(saved => saved.plant == plant)
}

// The plant's season, unless there's none or it doesn't make sense.
pub fn Progress.season(self, plant: Plant) -> Season? {
  saved = try @saved(plant)
  resumed = try season.resume(plant, saved.seed, saved.days, saved.collected)
  if saved.herd.is_empty() or saved.herd == saved_herd(resumed) { resumed } else { none }
}

// Records a season that's on its first day, or has just reached an evening.
pub fn Progress.record(edit self, latest: Season) {
  require latest.is_evening or latest.days.is_empty()

  // Another tab may have gone further with the same herd.
  if @season(latest.plant) is some(other) {
    if other.seed == latest.seed and other.days.size > latest.days.size { return }
  }

  @seasons.retain(saved => saved.plant != latest.plant)
  @seasons.push(SavedSeason {
    plant: latest.plant,
    seed: latest.seed,
    days: latest.days,
    collected: if latest.is_evening { latest.garden.tally.collected } else { 0 },
    herd: saved_herd(latest),
  })
}
