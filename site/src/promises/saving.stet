// What's promised about an evening that's saved.
// Nothing here runs in the page. Each function plays a game with the very moves that the page's
// handlers make, and its claims say how that game has to go.
import ../progress { Progress }
import ../season { Season }

// An evening that's saved comes back with the same aphids, counts and cloths, if it comes back.
pub fn save_and_reload(evening: Season) -> Season? {
  require evening.is_evening
  claim if result is some(back) {
    back.is_evening
      and back.garden.scene == evening.garden.scene
      and back.garden.tally == evening.garden.tally
      and back.days == evening.days
  }

  var progress = Progress()
  progress.record(evening)
  progress.season(evening.plant)
}
