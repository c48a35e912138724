import test_tabs { BrowserTab, css, open_tab, wait }
import ./page_helpers {
  drop_counts, knot_places, open_first_visit, open_game, open_saved, open_saved_text, places,
  question, summary, wait_beats, walk_lap, walk_laps, walk_to,
}
import ./season_helpers { first_version_save, played }

with test_tabs

test "README.md's first day goes as it's shown, on a first visit" {
  tab = open_first_visit()
  expect tab.texts(css(".thread-row .name")) == ["Pip", "Moss"]
  tab.click("Wait for me")
  tab.press("space")
  for lap in 1..=2 {
    for name in ["Pip", "Moss"] {
      wait(10s)
      expect question(tab).starts_with(name)
      if name == "Pip" {
        expect knot_places(tab) == if lap == 1 { [] } else { places(tab) }
      }

      tab.press("space")
    }
  }

  wait(10s)
  expect summary(tab)
    == "It repeats after 1 lap and 14 beats. You found it yourself, and never spilled a drop."
  tab.click("Morning: meet Fern")
  expect tab.texts(css(".news h2")) == ["Day 2 of 4"]
}

test "a reload keeps the herd, and goes back to the latest evening" {
  tab = open_first_visit()
  herd = (places(tab), tab.texts(css(".thread-row")))
  tab.reload()
  expect (places(tab), tab.texts(css(".thread-row"))) == herd
  tab.press("space")
  for _ in 0..2 { walk_lap(tab, herd.0) }
  evening = tab.screen()
  tab.reload()
  expect tab.screen() == evening and tab.count(css(".dots .kept")) == 1
}

test "a reload forgets the drops of an unfinished first day, even if its herd was saved again" {
  tab = open_game()
  tab.press("space")
  wait_beats(14)
  tab.press("space")
  tab.click("Call the rain")
  tab.click("Rose")
  tab.click("Broad bean")
  expect drop_counts(tab) == ["4", "2", "0", "6"]
  tab.reload()
  expect drop_counts(tab) == ["0", "0", "0", "0"]
}

test "the page shows the first version's save with the filling times that were played" {
  tab = open_saved_text(first_version_save)
  expect tab.texts(css(".band .name"))
    == ["Pip", "Wren", "Plum", "Tansy", "Moss", "Briar", "Sloe", "Fern"]
  expect tab.texts(css(".band .filling-time")) == ["16", "40", "65", "71", "18", "74", "69", "35"]
  expect drop_counts(tab) == ["319", "0", "0", "319"]
}

test "two tabs that play at once keep each other's days" {
  set_time_limit(120s)
  first = open_game()
  second = open_tab("/")
  second.set_frame_rate(20)
  second.click("Rose")
  herd = second.texts(css(".thread-row"))

  // This one is still on the bean's first morning when the first tab finishes that day.
  behind = open_tab("/")
  behind.click("Broad bean")
  walk_laps(first, [[2, 4], [2, 4]])
  behind.click("Thistle")
  behind.click("Broad bean")
  expect behind.is_visible("A round you can keep")

  behind.reload()
  expect behind.screen() == first.screen() and behind.is_visible("A round you can keep")
  behind.click("Rose")
  expect behind.texts(css(".thread-row")) == herd
}

test "a save that can't be read gives a new game" {
  tab = open_game()
  tab.store(:local, "progress", "[1, 2")
  tab.reload()
  expect tab.texts(css(".news h2")) == ["Day 1 of 4"]
}

test "a visit to another plant pauses this one, and leaves it as it was" {
  tab = open_game()
  tab.press("space")
  wait_beats(17)
  tab.click("Rose")
  wait(5s)
  expect tab.count(css(".aphid")) == 4 and drop_counts(tab) == ["0", "0", "0", "0"]
  tab.click("Broad bean")
  expect drop_counts(tab) == ["0", "5", "2", "7"] and tab.is_visible("Paused")
}

test "the choice of sound is remembered, and the game plays with it on" {
  tab = open_game()
  tab.click("Unmute")
  tab.reload()
  tab.press("space")
  walk_to(tab, 2)
  tab.press("space")
  expect tab.is_visible("Mute") and tab.count(css(".weft .stop")) == 1
}

// The four counts add up, and the drops that are drawn are the ones that are counted.
fn counts_agree(tab: BrowserTab) -> Bool {
  [collected, spilled, held, made] =
    drop_counts(tab).filter_map(text => text.to_int()) else return false
  collected + spilled + held == made and held == tab.count(css(".drop"))
}

test "a whole season can be played, and the counts agree all the way" {
  set_time_limit(5m)
  tab = open_game()
  rounds: List<List<List<Int>>> = [
    [[2, 4]],
    [[2, 4, 6]],
    [[2, 4, 6], [2, 11]],
    [[2, 6, 11], [2, 4, 8]],
  ]
  for day, round in rounds {
    if day > 0 { tab.click(css("footer .honey")) }
    tab.press("space")
    for stops in round + round {
      walk_lap(tab, stops)
      expect counts_agree(tab)
    }
  }

  expect tab.is_visible("The whole herd, in one round") and drop_counts(tab)[1] == "0"
  expect tab.texts(css(".laps li"))
    == ["Lap 1 Pip, Fern, Plum 15 beats", "Lap 2 Pip, Moss, Tansy 15 beats"]
  expect tab.count(css(".dots .kept")) == 4
}

test "random presses never break the page, or its counts" {
  set_time_limit(120s)
  tab = open_saved(played(:rose, 3))
  for _ in 0..6 {
    tab.run_random_steps(10)
    expect counts_agree(tab)
  }
}
