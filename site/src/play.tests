// What one tab does to the games of another.
import json
import test_tabs { BrowserTab }
import ./helpers { open_game, open_saved, played, walk_lap }
import ./season { Day }

with test_tabs

// Stores a season as another tab would. A tab that's frozen doesn't hear of it.
fn save_elsewhere(tab: BrowserTab, latest: Season, is_heard: Bool) {
  var saved = Progress(latest.plant)
  saved.record(latest)
  tab.store(:local, "progress", json.encode(saved), is_heard: is_heard)
}

// The seed and the days of the bean's save.
fn stored_bean(tab: BrowserTab) -> (Int, List<Day>) {
  text = tab.stored(:local, "progress") else panic("nothing is saved")
  saved = json.decode<Progress>(text).saved(:bean) else panic("the bean isn't saved")
  (saved.seed, saved.days)
}

test "looking at another plant in an old tab doesn't wipe the days of a newer herd" (
  is_heard: Bool,
) {
  tab = open_game()
  newer = played(:bean, 3, seed: 2)
  save_elsewhere(tab, newer, is_heard)
  tab.click("Rose")
  tab.click("Broad bean")
  expect stored_bean(tab) == (2, newer.days)
}

test "finishing a day in an old tab doesn't replace the cloth that's saved for it" {
  tab = open_saved(played(:bean, 0))
  first = played(:bean, 1)
  save_elsewhere(tab, first, false)
  tab.press("space")
  for lap in 0..4 {
    walk_lap(tab, if lap % 2 == 0 { [2, 4] } else { [2] })
  }

  expect tab.is_visible("A round you can keep") and stored_bean(tab) == (1, first.days)
}

test "a yes to unpicking one herd's cloths doesn't unpick those of a newer herd" (is_heard: Bool) {
  tab = open_saved(played(:bean, 4))
  tab.click("Raise a new herd")
  newer = played(:bean, 2, seed: 2)
  save_elsewhere(tab, newer, is_heard)
  tab.click("Start over")
  expect stored_bean(tab) == (2, newer.days)
}
