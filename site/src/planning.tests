// What a plan does to the day, and how it's kept.
import test_tabs { BrowserTab, css, open_tab, wait }
import ./page_helpers {
  advice_shown, ant_position, drop_counts, follow_knots, knot_places, make_plan, open_game,
  open_plan, open_saved, plan_shown, save_elsewhere, summary, wait_beats, walk_lap, walk_to,
}
import ./season_helpers { played }

with test_tabs

test "planning leaves the day where it was, and walking the plan starts it over, but isn't help" {
  tab = open_game()
  tab.press("space")
  wait_beats(9)
  expect drop_counts(tab) == ["0", "0", "4", "4"]
  tab.click("Plan a round")
  for key in ["tab", "space", "tab", "enter"] { tab.press(key) }
  wait(1m)
  expect plan_shown(tab) == "Pip, Moss"
  tab.press("escape")
  wait(5s)
  expect tab.is_visible("Paused") and tab.is_focused("Walk") and 8.9 < ant_position(tab) < 9.1
  expect drop_counts(tab) == ["0", "0", "4", "4"]

  tab.click("Plan a round")
  tab.click("Walk this plan")
  wait(5s)
  expect tab.count(css("dialog")) == 0 and tab.is_focused("Walk") and ant_position(tab) == 0.0
  expect drop_counts(tab) == ["0", "4", "0", "4"] and advice_shown(tab).contains("for 2 more laps")
  follow_knots(tab, 2)
  expect summary(tab).ends_with("You found it yourself, and spilled 4 drops on the way.")
  expect drop_counts(tab) == ["11", "4", "0", "15"]
}

test "the knots go when the player passes one, and the plan stays as it was" {
  tab = open_plan(3)
  make_plan(tab, "Pip, Moss, Fern / Pip, Plum")
  tab.click("Walk this plan")
  tab.press("space")
  walk_to(tab, 2)
  tab.press("space")
  expect knot_places(tab) == [4, 6]
  walk_to(tab, 5)
  expect knot_places(tab).is_empty()
  tab.click("Plan a round")
  expect plan_shown(tab) == "Pip, Moss, Fern / Pip, Plum"
}

test "a plan replaces a shown round, whose help still counts, and the rain takes its knots away" {
  tab = open_plan(1)
  make_plan(tab, "Pip / Pip, Moss")
  tab.click("Walk this plan")
  tab.click("Call the rain")
  expect knot_places(tab).is_empty()
  tab.click("Show me a round")
  tab.click("Plan a round")
  tab.click("Walk this plan")
  expect knot_places(tab) == [2]
  follow_knots(tab, 4)
  expect summary(tab)
    == "It repeats after 2 laps and 27 beats. You kept it with help, and never spilled a drop."
}

fn plan_after(tab: BrowserTab, clicks: [Str]) -> Text {
  for target in clicks + ["Plan a round"] { tab.click(target) }
  shown = plan_shown(tab)
  tab.click("Close")
  shown
}

test "only edits change a plan, they move no knots in the garden, and the next day starts afresh" {
  set_time_limit(120s)
  tab = open_plan(3)
  make_plan(tab, "Pip, Moss, Fern / Pip, Plum")
  for target in ["Walk this plan", "Plan a round", "Moss, lap 1", "Close"] { tab.click(target) }
  expect knot_places(tab) == [2, 4, 6]
  expect plan_after(tab, ["Show me a round", "Call the rain"]) == "Pip, Fern / Pip, Plum"
  expect plan_after(tab, ["Rose"]) == ""
  expect plan_after(tab, ["Broad bean"]) == "Pip, Fern / Pip, Plum"
  tab.reload()
  expect plan_after(tab, ["Morning: meet Plum"]) == "Pip, Fern / Pip, Plum"
  tab.press("space")
  for _ in 0..2 {
    walk_lap(tab, [2, 4, 11])
    walk_lap(tab, [2, 6])
  }

  expect plan_after(tab, ["Morning: meet Tansy"]) == "Pip, Moss, Plum / Pip, Fern"
}

test "each plant keeps its own plan, even when another's can't be read" {
  tab = open_game()
  for (plant, plan) in [("Broad bean", "Pip"), ("Rose", "Moss"), ("Thistle", "Fern")] {
    tab.click(plant)
    tab.click("Plan a round")
    make_plan(tab, plan)
    tab.click("Close")
  }

  tab.reload()
  expect ["Broad bean", "Rose", "Thistle"].map(plant => plan_after(tab, [plant]))
    == ["Pip", "Moss", "Fern"]
  tab.store(:local, "plan/rose", "[1, 2")
  tab.reload()
  expect ["Broad bean", "Rose", "Thistle"].map(plant => plan_after(tab, [plant]))
    == ["Pip", "", "Fern"]
}

fn bean_plan(laps: Str, seed: Int = 1, day: Int = 3) -> Text {
  `{"plant":"bean",` + "\"seed\":{seed},\"day\":{day},\"round\":\{\"laps\":{laps}}}"
}

test "a saved plan that's damaged or doesn't fit is dropped, and costs no finished day" {
  tab = open_saved(played(:bean, 2))
  tab.store(:local, "plan/bean", bean_plan("[[2],[2],[2],[2],[2],[11]]"))
  expect plan_after(tab, ["Morning: meet Plum"]) == "Pip / Pip / Pip / Pip / Pip / Plum"
  progress = tab.stored(:local, "progress")
  for laps in ["[[2],[2],[2],[2],[2],[2],[2]]", "[[2,3]]", "[[2,99]]", "[[4,2]]", "[]", "[[2"] {
    tab.store(:local, "plan/bean", bean_plan(laps))
    tab.reload()
    expect tab.is_visible("Day 1") and tab.is_visible("Day 2")
    expect plan_after(tab, ["Morning: meet Plum"]) == "Pip, Moss, Fern"
  }

  for target in ["Plan a round", "Moss, lap 1"] { tab.click(target) }
  tab.reload()
  expect plan_after(tab, ["Morning: meet Plum"]) == "Pip, Fern"
  expect tab.stored(:local, "progress") == progress
}

test "a new herd's plan is one empty lap, though the old herd's first plan would fit" {
  tab = open_saved(played(:bean, 4))
  tab.store(:local, "plan/bean", bean_plan("[[2],[2]]", day: 1))
  expect plan_after(tab, ["Raise a new herd", "Start over"]) == ""
}

test "two tabs on one day share its plan, and the latest edit is saved" {
  first = open_plan(1)
  second = open_tab("/")
  second.click("Plan a round")
  first.click("Pip, lap 1")
  second.click("Add a lap")
  first.click("Moss, lap 2")
  expect plan_shown(second) == "Pip / Moss"

  // This time the first tab doesn't hear of the other's edit.
  first.store(:local, "plan/bean", bean_plan("[[4]]", day: 1), is_heard: false)
  first.click("Pip, lap 2")
  second.reload()
  expect plan_after(second, []) == "Pip / Pip, Moss"
}

test "a tab that's behind closes its plan and catches up, and doesn't wipe the newer day's plan" {
  tab = open_plan(1)
  (seed, is_heard) = (each(1, 2), each(true, false))
  save_elsewhere(tab, played(:bean, 2, seed: seed), is_heard)
  tab.store(:local, "plan/bean", bean_plan("[[2],[2]]", seed: seed), is_heard: is_heard)
  if not is_heard { tab.click("Moss, lap 1") }
  tab.click("Morning: meet Plum")
  expect tab.count(css("dialog")) == 0
  tab.reload()
  expect plan_after(tab, ["Morning: meet Plum"]) == "Pip / Pip"
}

test "a plan can be made and walked when the disk is full, even for a herd that isn't saved yet" {
  tab = open_saved(played(:bean, 4))
  tab.set_storage_full(true)
  for target in ["Raise a new herd", "Start over", "Plan a round"] { tab.click(target) }
  make_plan(tab, "Pip, Moss")
  tab.click("Walk this plan")
  expect advice_shown(tab).contains("for 2 more laps")
}
