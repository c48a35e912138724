// What a plan does to the day, and how it's kept.
import test_tabs { BrowserTab, css, wait }
import ./helpers {
  advice_shown, ant_position, drop_counts, knot_places, make_plan, open_game, open_plan, plan_shown,
  wait_beats, walk_lap, walk_to,
}

with test_tabs

fn follow_knots(tab: BrowserTab, laps: Int) {
  tab.press("space")
  for _ in 0..laps { walk_lap(tab, knot_places(tab)) }
}

fn summary(tab: BrowserTab) -> Text { tab.texts(css(".summary > span")).join("") }

test "planning leaves the day where it was, and walking the plan starts it over, but isn't help" {
  tab = open_game()
  tab.press("space")
  wait_beats(9)
  expect drop_counts(tab) == ["0", "0", "4", "4"]
  tab.click("Plan a round")
  for key in ["tab", "space", "tab", "enter"] { tab.press(key) }
  wait(1m)
  expect plan_shown(tab) == "Pip, Moss"
  tab.press("escape")
  wait(5s)
  expect tab.is_visible("Paused") and tab.is_focused("Walk") and 8.9 < ant_position(tab) < 9.1
  expect drop_counts(tab) == ["0", "0", "4", "4"]

  tab.click("Plan a round")
  tab.click("Walk this plan")
  wait(5s)
  expect tab.count(css("dialog")) == 0 and tab.is_focused("Walk") and ant_position(tab) == 0.0
  expect drop_counts(tab) == ["0", "4", "0", "4"] and advice_shown(tab).contains("for 2 more laps")
  follow_knots(tab, 2)
  expect summary(tab).ends_with("You found it yourself, and spilled 4 drops on the way.")
  expect drop_counts(tab) == ["11", "4", "0", "15"]
}

test "a plan with a shorter round inside it ends the day early, just when it said that it would" {
  tab = open_plan(1)
  make_plan(tab, "Pip / Pip, Moss / Pip, Moss")
  expect tab.texts(css("td.beats")) == ["13", "14", "14"]
    and tab.texts(css("td.wait")) == ["14", "27"]
  tab.click("Walk this plan")
  expect advice_shown(tab).contains("for 3 more laps")
  tab.press("space")
  for laps_left in ["3 laps to go", "2 laps to go", "1 lap to go"] {
    expect tab.is_visible(laps_left)
    walk_lap(tab, knot_places(tab))
  }

  expect tab.texts(css(".laps li")) == ["Lap 1 Pip, Moss 14 beats"]
}

test "the knots go when the player passes one, and the plan stays as it was" {
  tab = open_plan(3)
  make_plan(tab, "Pip, Moss, Fern / Pip, Plum")
  tab.click("Walk this plan")
  tab.press("space")
  walk_to(tab, 2)
  tab.press("space")
  expect knot_places(tab) == [4, 6]
  walk_to(tab, 5)
  expect knot_places(tab).is_empty()
  tab.click("Plan a round")
  expect plan_shown(tab) == "Pip, Moss, Fern / Pip, Plum"
}

test "a plan replaces a shown round, whose help still counts, and the rain takes its knots away" {
  tab = open_plan(1)
  make_plan(tab, "Pip / Pip, Moss")
  tab.click("Walk this plan")
  tab.click("Call the rain")
  expect knot_places(tab).is_empty()
  tab.click("Show me a round")
  tab.click("Plan a round")
  tab.click("Walk this plan")
  expect knot_places(tab) == [2]
  follow_knots(tab, 4)
  expect summary(tab)
    == "It repeats after 2 laps and 27 beats. You kept it with help, and never spilled a drop."
}
