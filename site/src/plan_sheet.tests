import test_tabs { BrowserTab, css, wait }
import ./aphid { Aphid }
import ./page_helpers {
  advice_shown, ant_position, is_over, make_plan, open_largest_plan, open_plan, plan_shown,
}
import ./season_helpers { plan_of }

with test_tabs

fn beats(tab: BrowserTab) -> List<Text> { tab.texts(css("td.beats")) }

fn waits(tab: BrowserTab) -> List<Text> { tab.texts(css("td.wait")) }

fn marked(tab: BrowserTab) -> List<Text> { tab.texts(css(".marked .who")) }

fn verdict_shown(tab: BrowserTab) -> Text { tab.texts(css(".verdict[role=status]")).join("") }

test "a first day's plan starts empty, says what each knot does, and grows to six laps" {
  tab = open_plan(1)
  expect beats(tab) == ["12"] and waits(tab) == ["never milked", "never milked"]
  expect marked(tab) == ["Pip fills in 15", "Moss fills in 31"]
  expect verdict_shown(tab) == "Pip would spill first, on lap 2."
    and tab.is_disabled("Remove a lap")
  expect tab.is_disabled("Walk this plan")
  tab.click("Pip, lap 1")
  expect beats(tab) == ["13"] and waits(tab) == ["13", "never milked"]
  expect verdict_shown(tab) == "Moss would spill first, on lap 3."
  tab.click("Moss, lap 1")
  expect beats(tab) == ["14"] and waits(tab) == ["14", "14"] and marked(tab).is_empty()
  expect verdict_shown(tab) == "This plan holds." and tab.is_enabled("Walk this plan")
  for _ in 0..5 { tab.click("Add a lap") }
  expect beats(tab) == ["14", "12", "12", "12", "12", "12"] and tab.is_disabled("Add a lap")
  tab.click("Remove a lap")
  expect tab.is_visible("5 laps") and tab.is_enabled("Add a lap")
}

test "a later day's plan starts as yesterday's round, and a wait is marked once it's a beat too long" {
  tab = open_plan(3)
  expect plan_shown(tab) == "Pip, Moss, Fern" and beats(tab) == ["15"]
  expect waits(tab) == ["15", "15", "15", "never milked"] and marked(tab) == ["Plum fills in 36"]
  expect verdict_shown(tab) == "Plum would spill first, on lap 3."
  tab.click("Plum, lap 1")
  expect waits(tab) == ["16 1 too long", "16", "16", "16"] and marked(tab) == ["Pip fills in 15"]
  expect verdict_shown(tab) == "Pip would spill first, on lap 2."
  make_plan(tab, "Pip, Moss, Fern / Pip, Plum")
  expect beats(tab) == ["15", "14"] and waits(tab) == ["15", "29", "29", "29"]
  expect verdict_shown(tab) == "This plan holds."
}

test "all who would spill on the same beat are named, in walking order" {
  tab = open_plan(4)
  make_plan(tab, "Pip, Fern / Pip, Fern, Tansy, Plum")
  expect beats(tab) == ["14", "16"]
  expect waits(tab) == ["16 1 too long", "never milked", "16", "30", "30"]
  expect verdict_shown(tab) == "Pip and Moss would spill first, on lap 3."

  // Tansy came after Plum and Sloe, but is met before them.
  herd = [Aphid(2, 40), Aphid(3, 40), Aphid(4, 40), Aphid(9, 20), Aphid(5, 20), Aphid(7, 20)]
  expect verdict(plan_of(herd, [[]])) == "Tansy, Sloe and Plum would spill first, on lap 2."
}

test "the largest herd's rows are in walking order, and each has its own wait" {
  tab = open_largest_plan()
  expect tab.texts(css("tbody .who")).join(", ").replace(" fills in", "")
    == "Pip 16, Wren 40, Plum 65, Tansy 71, Moss 18, Briar 74, Sloe 69, Fern 35"
  expect plan_shown(tab)
    == "Pip, Plum, Moss, Fern / Pip, Moss, Sloe, Fern / Pip, Tansy, Moss, Briar"
  expect beats(tab) == ["16", "16", "16"]
  expect waits(tab) == ["16", "never milked", "48", "48", "17", "48", "48", "32"]
  expect verdict_shown(tab) == "Wren would spill first, on lap 3."
  make_plan(
    tab,
    "Pip, Wren, Moss, Fern / Pip, Plum, Moss, Sloe / Pip, Wren, Moss, Fern / Pip, Tansy, Moss, Briar",
  )
  expect verdict_shown(tab) == "This plan holds."
  tab.click("Walk this plan")
  expect advice_shown(tab).contains("for 8 more laps")
  tab.click("Plan a round")
  tab.click("Fern, lap 3")
  expect waits(tab)[7] == "63 28 too long"
    and verdict_shown(tab) == "Fern would spill first, on lap 4."
}

test "the arrows go between crossings in walking order, and stop at the edges" {
  tab = open_plan(4)
  for key in ["tab", "up", "left", "down", "down", "down", "right", "right", "space"] {
    tab.press(key)
  }

  expect tab.is_focused("Tansy, lap 2") and plan_shown(tab) == "Pip, Moss, Plum / Pip, Fern, Tansy"
}

test "the lap buttons keep the focus at their limits, and no key sets the ant walking" {
  tab = open_plan(1)
  for (button, laps) in [("Add a lap", 6), ("Remove a lap", 1)] {
    tab.focus(button)
    for _ in 0..8 { tab.press("space") }
    expect tab.is_focused(button) and beats(tab).size == laps
  }

  // Another tab can take away the crossing that has the focus.
  tab.click("Add a lap")
  tab.focus("Pip, lap 2")
  tab.store(:local, "plan/bean", none)
  for key in ["space", "enter", "n", "p", "space"] { tab.press(key) }
  wait(5s)
  expect ant_position(tab) == 0.0 and beats(tab).size == 1
}

test "a double click that closes the plan doesn't set the ant walking, whatever is under it" {
  set_time_limit(120s)
  tab = open_plan(1)
  tab.resize(1280, 768)
  make_plan(tab, "Pip, Moss")
  expect is_over(tab, "Walk this plan", "#press")
  tab.double_click(each("Close", "Walk this plan"))
  wait(2s)
  expect tab.count(css("dialog")) == 0 and ant_position(tab) == 0.0
}

test "the help explains planning" {
  tab = open_plan(1)
  for target in ["Close", "How to play"] { tab.click(target) }
  expect ["Plan a round", "Walk this plan"].all(label => tab.has_text(css("dialog"), label))
}
