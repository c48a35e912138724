// What one tab does to the games of another.
import json
import test_tabs { BrowserTab, css }
import ./season { Day }
import ./page_helpers {
  drop_counts, open_game, open_morning, open_saved, save_elsewhere, wait_beats, walk_lap,
}
import ./season_helpers { played }

with test_tabs

const caught_up = "This plant was played in another tab, so the game goes on from there."

// The seed and the days of the bean's save.
fn stored_bean(tab: BrowserTab) -> (Int, List<Day>) {
  text = tab.stored(:local, "progress") else panic("nothing is saved")
  saved = json.decode<Progress>(text).saved(:bean) else panic("the bean isn't saved")
  (saved.seed, saved.days)
}

test "looking at another plant in an old tab doesn't wipe the days of a newer herd" {
  tab = open_game()
  newer = played(:bean, 3, seed: 2)
  save_elsewhere(tab, newer, each(true, false))
  tab.click("Rose")
  tab.click("Broad bean")
  expect stored_bean(tab) == (2, newer.days)
}

test "finishing a day in an old tab doesn't replace the cloth that's saved for it" {
  tab = open_game()
  first = played(:bean, 1)
  save_elsewhere(tab, first, false)
  tab.press("space")
  for lap in 0..4 {
    walk_lap(tab, if lap % 2 == 0 { [2, 4] } else { [2] })
  }

  expect tab.is_visible("A round you can keep") and stored_bean(tab) == (1, first.days)
  expect tab.texts(css(".laps li")) == ["Lap 1 Pip, Moss 14 beats"] and tab.is_visible(caught_up)
}

test "a yes to unpicking one herd's cloths doesn't unpick those of a newer herd" {
  tab = open_saved(played(:bean, 4))
  tab.click("Raise a new herd")
  newer = played(:bean, 2, seed: 2)
  save_elsewhere(tab, newer, each(true, false))
  tab.click("Start over")
  expect stored_bean(tab) == (2, newer.days) and tab.is_visible("Morning: meet Plum")
}

test "a tab goes on from another's evening, even one with fewer days than it was showing" {
  tab = open_saved(played(:bean, 4))
  save_elsewhere(tab, played(:bean, 1, seed: 2), true)
  expect tab.is_visible(caught_up) and tab.texts(css(".band .filling-time")) == ["15", "32"]
}

test "a plant that was set aside catches up when it's chosen again" {
  tab = open_morning(:bean, 2)
  tab.click("Rose")
  save_elsewhere(tab, played(:bean, 3), each(true, false))
  tab.click("Broad bean")
  expect tab.is_visible(caught_up) and tab.is_visible("Morning: meet Tansy")
}

test "an unfinished day is left alone by a save that isn't ahead of it" {
  tab = open_morning(:bean, 2)
  tab.press("space")
  wait_beats(7)
  counts = drop_counts(tab)
  for other in [played(:rose, 2), played(:bean, 0), played(:bean, 1)] {
    save_elsewhere(tab, other, true)
    expect drop_counts(tab) == counts and tab.is_visible("Milk") and not tab.is_visible(caught_up)
  }
}

test "a new herd that can't be saved yet isn't swapped back for the old one" {
  tab = open_saved(played(:bean, 4))
  tab.set_storage_full(true)
  tab.click("Raise a new herd")
  tab.click("Start over")
  herd = tab.texts(css(".thread-row"))
  tab.click("Rose")
  tab.set_storage_full(false)
  tab.click("Broad bean")
  tab.reload()
  expect herd.size == 2 and tab.texts(css(".thread-row")) == herd
}
