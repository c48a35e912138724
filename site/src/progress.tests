import ./helpers { played }
import ./round { Round }

fn saved_after(days: Int) -> Progress {
  var progress = Progress {}
  progress.record(played(:rose, days))
  progress
}

test "a season comes back with the same herd, cloths and counts" {
  for days in 0..=4 {
    before = played(:rose, days)
    after =
      json.decode<Progress>(json.encode(saved_after(days))).season(:rose) else panic("it was lost")
    expect after.garden == before.garden and after.days == before.days
    expect after.is_evening == before.is_evening
  }
}

test "a saved round that wouldn't hold is refused, and so is a day too many" {
  var spilling = saved_after(2)
  spilling.seasons[0].days[1].round = Round { laps: [[2]] }
  expect spilling.season(:rose) is none

  var overlong = saved_after(4)
  overlong.seasons[0].days.push(overlong.seasons[0].days[3])
  expect overlong.season(:rose) is none
}

test "a tab that's behind doesn't undo another's days, but a new herd replaces them" {
  var progress = saved_after(3)
  progress.record(played(:rose, 1))
  expect progress == saved_after(3)
  progress.record(played(:rose, 0, seed: 2))
  expect progress.seasons.map(saved => (saved.seed, saved.days.size)) == [(2, 0)]
}

test "no saved text can make the page panic" (progress: Progress) {
  _ = progress.season(progress.plant)
}
