// What outlasts a reload: each plant's season, as it stood on its latest evening.
import json { Json }
import ./aphid { FillingTime, Perch }
import ./plant { Plant }
import ./season { Day, Season }

pub data SavedAphid { place: Perch, filling_time: FillingTime }

// The herd is placed again from the seed, and so is verified again. It then has to match `herd`,
// which is the one that was played. The first version's saves don't have that.
pub data SavedSeason {
  plant: Plant,
  seed: Int,
  days: List<Day>,
  collected: Size,
  herd: List<SavedAphid> = [],
}

fn saved_herd(season: Season) -> List<SavedAphid> {
  season.garden.scene.aphids.map(aphid => SavedAphid {
    place: aphid.place,
    filling_time: aphid.filling_time,
  })
}

// The season and the save agree on all that a save holds.
pub spec fn is_saved_as(season: Season, saved: SavedSeason) -> Bool {
  aphids = season.garden.scene.aphids
  season.plant == saved.plant
    and season.seed == saved.seed
    and season.days == saved.days
    and season.is_evening == not saved.days.is_empty()
    and (saved.days.is_empty() or season.garden.tally.collected == saved.collected)
    and (saved.herd.is_empty()
      or (saved.herd.size == aphids.size and every i, aphid in aphids {
        aphid.place == saved.herd[i].place and aphid.filling_time == saved.herd[i].filling_time
      }))
}

// Other files can't write the saves, so the methods here are the only way to change one.
pub type Progress { pub readonly plant: Plant = :bean, seasons: List<SavedSeason> = [] }
  // No other method, even one that's added later, swaps a herd or loses or changes a finished day.
  claim every method except [forget] {
    every plant: Plant {
      if old @season(plant) is some(kept) {
        @saved(plant) is some(saved)
          and saved.seed == kept.seed
          and saved.days.starts_with(kept.days)
      }
    }
  }

pub fn Progress.new(plant: Plant = :bean) -> Progress { Progress { plant } }

pub Progress is Json

// Notes which plant a reload should open.
pub fn Progress.visit(edit self, plant: Plant) { @plant = plant }

pub fn Progress.saved(self, plant: Plant) -> SavedSeason? {
  @seasons.first_where(saved => saved.plant == plant)
}

// The plant's season, unless there's none or it doesn't make sense.
pub fn Progress.season(self, plant: Plant) -> Season? {
  claim if result is some(resumed) { @saved(plant) is some(saved) and is_saved_as(resumed, saved) }

  saved = try @saved(plant)
  resumed = try season.resume(plant, saved.seed, saved.days, saved.collected)
  if saved.herd.is_empty() or saved.herd == saved_herd(resumed) { resumed } else { none }
}

// The plant's saved season, if another tab has given it a herd or a day that `played` doesn't have.
pub fn Progress.ahead_of(self, played: Season) -> Season? {
  claim result == if is_behind(played, self) { @season(played.plant) } else { none }

  saved = try @season(played.plant)
  if saved.seed == played.seed and played.days.starts_with(saved.days) { none } else { saved }
}

spec fn is_behind(played: Season, progress: Progress) -> Bool {
  progress.season(played.plant) is some(kept)
    and (kept.seed != played.seed or not played.days.starts_with(kept.days))
}

// Drops a season's save, to make room for a new herd. A save that's ahead of it stays.
pub fn Progress.forget(edit self, played: Season) {
  claim every plant: Plant { plant == played.plant or @saved(plant) == old @saved(plant) }
  claim if is_behind(played, old self) {
    identical(self, old self)
  } else {
    @saved(played.plant) is none
  }

  if @ahead_of(played) is none { @seasons.retain(saved => saved.plant != played.plant) }
}

// Records a season that's on its first day, or has just reached an evening. A save that's ahead of
// it stays.
pub fn Progress.record(edit self, latest: Season) {
  require latest.is_evening or latest.days.is_empty()
  claim every plant: Plant { plant == latest.plant or @saved(plant) == old @saved(plant) }
  claim if is_behind(latest, old self) {
    identical(self, old self)
  } else {
    @saved(latest.plant) is some(saved) and is_saved_as(latest, saved) and not saved.herd.is_empty()
  }

  if @ahead_of(latest) is not none { return }
  @seasons.retain(saved => saved.plant != latest.plant)
  @seasons.push(SavedSeason {
    plant: latest.plant,
    seed: latest.seed,
    days: latest.days,
    collected: if latest.is_evening { latest.garden.tally.collected } else { 0 },
    herd: saved_herd(latest),
  })
}
