import ./aphid { Place }
import ./round { Round }
import ./season_helpers { first_version_save, places_and_times, play_lap, played }

fn saved_after(days: Int) -> Progress {
  var progress = Progress {}
  progress.record(played(:rose, days))
  progress
}

test "a season comes back with the same herd, cloths and counts" {
  for days in 0..=4 {
    before = played(:rose, days)
    after =
      json.decode<Progress>(json.encode(saved_after(days))).season(:rose) else panic("it was lost")
    expect after.garden == before.garden and after.days == before.days
    expect after.is_evening == before.is_evening
  }
}

test "a saved round that wouldn't hold is refused, and so is a day too many" {
  var spilling = saved_after(2)
  spilling.seasons[0].days[1].round = Round { laps: [[2]] }
  expect spilling.season(:rose) is none

  var overlong = saved_after(4)
  overlong.seasons[0].days.push(overlong.seasons[0].days[3])
  expect overlong.season(:rose) is none
}

test "a saved round that lists a stop many times is refused" {
  var progress = Progress {}
  progress.record(played(:bean, 1))
  expect progress.season(:bean) is not none
  progress.seasons[0].days[0].round.laps = [[2, 4, 2, 2, 2, 2, 2, 2, 2, 2, 2, 2, 2, 2, 2, 2]]
  expect progress.season(:bean) is none
}

test "a count that the first version saved with no finished day is dropped, but not the herd" {
  progress = Progress { seasons: [SavedSeason { plant: :bean, seed: 1, days: [], collected: 4 }] }
  expect progress.season(:bean) == played(:bean, 0)
}

test "a save is refused if its counts leave no room for another day's drops" {
  var progress = saved_after(1)
  progress.seasons[0].collected = 1 << 56
  expect progress.season(:rose) is none
}

test "a save is refused if its seed doesn't give the herd that was played" {
  progress = saved_after(2)
  expect progress.seasons[0].herd.size == 5

  // Its rounds would still hold for these, so only the herd can tell.
  var slower = copy progress
  slower.seasons[0].herd[4].filling_time += 1
  expect slower.season(:rose) is none

  var moved = saved_after(0)
  moved.seasons[0].seed = 2
  expect moved.season(:rose) is none
}

test "a first version's save gains its herd on the next evening" {
  var progress = saved_after(1)
  progress.seasons[0].herd = []
  progress.record(played(:rose, 2))
  expect progress == saved_after(2)
}

test "a tab that's behind doesn't undo another's days, and a new herd waits until they're forgotten" {
  var progress = saved_after(3)
  progress.record(played(:rose, 1))
  progress.record(played(:rose, 0, seed: 2))
  progress.forget(played(:rose, 2))
  expect progress == saved_after(3)
  progress.forget(played(:rose, 3))
  progress.record(played(:rose, 0, seed: 2))
  expect progress.seasons.map(saved => (saved.seed, saved.days.size)) == [(2, 0)]
}

test "no saved text can make the page panic" (progress: Progress) {
  _ = progress.season(progress.plant)
}

// The herd of a saved season, once the mornings that are still to come have brought the rest.
fn whole_herd(text: Str) -> List<(Int, Int)> {
  progress = json.decode<Progress>(text)
  saved = progress.season(progress.plant) else panic("it was lost")
  var garden = saved.garden
  while saved.plant.bring_aphid(edit garden, saved.seed) {}
  places_and_times(garden.scene.aphids)
}

// These texts and herds were taken from the first version. If this fails, a player's aphids have
// changed, so mend the code and leave the figures.
test "a game that the first version saved goes on with the same aphids" {
  expect whole_herd(first_version_save)
    == [(2, 16), (8, 18), (11, 35), (4, 65), (6, 71), (10, 69), (9, 74), (3, 40)]

  rose = `{"plant":"rose","seasons":[{"plant":"rose","seed":999999999,"days":[`
    + `{"round":{"laps":[[2,5,8,10]]},"spilled":0,"was_shown":false},`
    + `{"round":{"laps":[[2,5,8,10],[2,5,7]]},"spilled":0,"was_shown":false}],"collected":71}]}`
  expect whole_herd(rose) == [(2, 16), (5, 17), (8, 33), (10, 48), (7, 55), (4, 51), (11, 60)]

  bean = `{"plant":"bean","seasons":[{"plant":"bean","seed":482913507,"days":[],"collected":0}]}`
  expect whole_herd(bean) == [(2, 15), (8, 30), (5, 49), (10, 37), (11, 58)]
}

test "a first version's save from mid-season comes back as the evening that play reaches" {
  var progress = json.decode<Progress>(first_version_save)
  progress.seasons[0].days.truncate(3)
  progress.seasons[0].collected = 187
  back = progress.season(:thistle) else panic("it was lost")
  evening = played(:thistle, 3, seed: 77)
  expect back.is_evening and back.garden == evening.garden and back.days == evening.days
}

fn reloaded(season: Season) -> Season? {
  var progress = Progress {}
  progress.record(season)
  json.decode<Progress>(json.encode(progress)).season(season.plant)
}

fn comes_back(season: Season) -> Bool {
  back = reloaded(season) else return false
  back.garden == season.garden and back.days == season.days
}

// A round is kept from wherever the player had got to, but a reload rehearses it from dawn.
type Detour = List<[Bool; 12]> where it.size <= 4

test "an evening comes back however the player came to it" (
  plant: Plant,
  seed: u32,
  detours: [Detour; 4],
  first_laps: [u8; 4],
) {
  set_time_limit(120s)
  places: List<Place> = [0, 1, 2, 3, 4, 5, 6, 7, 8, 9, 10, 11]
  var season = Season(plant, seed)
  for day, detour in detours {
    season.start_next_day()
    for presses in detour {
      play_lap(edit season, places.filter(place => presses[place]))
    }

    round = season.garden.known_round
    for lap in 0..40 {
      if lap == 20 { season.show_round() }
      stops = season.guide()?.stops else round.stops(first_laps[day] + lap)
      play_lap(edit season, stops)
    }

    expect season.is_evening and comes_back(season)
  }
}

test "the longest round that can be kept comes back, and a longer one is refused" {
  laps: List<List<Place>> = [[2, 4], [2], [2, 4], [2, 4], [2], [2, 4]]
  var progress = Progress {}
  progress.record(played(:bean, 1))
  progress.seasons[0].days[0].round.laps = laps
  expect progress.season(:bean) is not none
  progress.seasons[0].days[0].round.laps.push([2, 4])
  expect progress.season(:bean) is none
}

test "each plant's season is kept beside the others" {
  var progress = Progress {}
  for days, plant in Plant.all { progress.record(played(plant, days + 1)) }
  progress.forget(played(:rose, 2))
  progress.record(played(:rose, 0, seed: 2))
  expect Plant.all.map(plant => progress.season(plant)?.days.size else -1) == [1, 0, 3]
}
