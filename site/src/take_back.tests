// Taking back a lap, as a player does it.
import test_tabs { BrowserTab, css, wait }
import ./settings { Pace }
import ./page_helpers {
  advice_shown, ant_position, beats_left, drop_counts, finished_laps, follow_knots, hold, is_over,
  knot_places, make_plan, open_game, open_largest_day, open_morning, open_plan, plan_shown,
  question, summary, walk_as_far_as, walk_lap, walk_laps, walk_to,
}

with test_tabs

const button = "Take back a lap"

test "taking back the first lap leaves the ant standing at dawn, where the button is disabled" {
  tab = open_game()
  dawn = tab.screen()
  expect tab.is_disabled(button)
  tab.press("space")
  walk_as_far_as(tab, 9, [2, 4])
  expect drop_counts(tab) == ["0", "0", "3", "3"]
  tab.click(button)
  wait(1m)
  expect ant_position(tab) == 0.0 and beats_left(tab) == ["15", "31"] and tab.is_focused("Walk")
  expect drop_counts(tab) == ["0", "0", "0", "0"] and tab.is_disabled(button)
  expect tab.screen() == dawn and tab.count(css(".weft .stop")) == 0
}

test "knots that a slip took away come back, and the round is still found without help" {
  tab = open_game()
  tab.press("space")
  walk_lap(tab, [2, 4])
  walk_as_far_as(tab, 6, [2])
  expect knot_places(tab).is_empty() and drop_counts(tab) == ["4", "0", "3", "7"]
  tab.click(button)
  expect beats_left(tab) == ["3", "22"] and drop_counts(tab) == ["0", "0", "5", "5"]
  expect knot_places(tab) == [2, 4] and advice_shown(tab).contains("for 1 more lap ")
  follow_knots(tab, 1)
  expect summary(tab).ends_with("You found it yourself, and never spilled a drop.")
  expect drop_counts(tab) == ["11", "0", "0", "11"] and not tab.is_visible(button)
  evening = tab.screen()
  tab.press("b")
  expect tab.screen() == evening
}

// At the patient pace, gives each of these keys to the next aphid at whom the ant waits.
fn answer(tab: BrowserTab, keys: [Str]) {
  for key in keys {
    wait(10s)
    tab.press(key)
  }
}

test "B does nothing under the plan, counts once when it's held, and works at the patient pace" {
  tab = open_game()
  tab.click("Wait for me")
  tab.press("space")
  answer(tab, ["space", "n", "space", "space", "space", "n"])
  walk_to(tab, 5)
  tab.press("p")
  expect drop_counts(tab) == ["10", "0", "3", "13"]
  paused = tab.screen()
  tab.click("Plan a round")
  tab.press("b")
  tab.click("Close")
  expect tab.screen() == paused

  hold(tab, "b")
  expect drop_counts(tab) == ["6", "0", "5", "11"] and finished_laps(tab) == ["13", "14"]
  tab.press("b")
  expect beats_left(tab) == ["4", "18"] and drop_counts(tab) == ["0", "0", "5", "5"]
  expect finished_laps(tab) == ["13"] and tab.count(css(".weft .stop")) == 1
  tab.press("space")
  wait(30s)
  expect question(tab) == "Pip can wait 2 beats. Milk or pass?"
}

test "a plan's knots come back once the lap that strayed from them is taken back" {
  tab = open_plan(3)
  make_plan(tab, "Pip, Moss, Plum / Pip, Fern")
  tab.click("Walk this plan")
  saved = (tab.stored(:local, "progress"), tab.stored(:local, "plan/bean"))
  follow_knots(tab, 2)
  walk_lap(tab, [2, 4])
  walk_to(tab, 1)
  tab.press("p")
  tab.click(button)
  expect drop_counts(tab) == ["40", "0", "11", "51"] and knot_places(tab).is_empty()
  tab.click(button)
  expect drop_counts(tab) == ["32", "0", "9", "41"] and knot_places(tab) == [2, 4, 11]
  expect advice_shown(tab).contains("for 2 more laps")
  expect (tab.stored(:local, "progress"), tab.stored(:local, "plan/bean")) == saved
  tab.click("Plan a round")
  expect plan_shown(tab) == "Pip, Moss, Plum / Pip, Fern"
  tab.click("Close")
  follow_knots(tab, 2)
  expect tab.is_visible("A round you can keep") and drop_counts(tab) == ["61", "0", "0", "61"]
}

// Place 3 is at 270 degrees, and a puddle is drawn at full size while it has both of its crossings.
fn puddle(tab: BrowserTab) -> Text? { tab.attribute(css(".puddle"), "transform") }

test "a place that the lap had worn is as sticky as it was" {
  tab = open_game()
  walk_laps(tab, [[2], [2], [2]])
  walk_as_far_as(tab, 7, [2, 4])
  expect drop_counts(tab) == ["14", "5", "2", "21"]
  expect puddle(tab) == "rotate(270.00) translate(0 -228) scale(0.7)"
  tab.click(button)
  expect beats_left(tab) == ["4", "24"] and drop_counts(tab) == ["8", "5", "4", "17"]
  expect puddle(tab) == "rotate(270.00) translate(0 -228) scale(1)"
}

test "a spill stays spilled when its lap is taken back, though its sticky place goes" {
  tab = open_game()
  walk_laps(tab, [[2], [2]])
  walk_as_far_as(tab, 9, [2])
  expect drop_counts(tab)[1] == "5" and tab.count(css(".puddle")) == 1
  tab.click(button)
  expect drop_counts(tab) == ["4", "5", "7", "16"] and tab.count(css(".puddle")) == 0
  walk_laps(tab, [[2, 4], [2, 4]])
  expect summary(tab).ends_with("You found it yourself, and spilled 5 drops on the way.")
  evening = tab.screen()
  tab.reload()
  expect tab.screen() == evening
}

test "nothing is taken back past the rain, a shown round or a plan that's walked" {
  tab = open_game()
  tab.press("space")
  walk_lap(tab, [2, 4])
  walk_as_far_as(tab, 7, [2, 4])
  tab.click("Call the rain")
  expect drop_counts(tab) == ["6", "2", "0", "8"] and tab.is_disabled(button)
  tab.press("space")
  walk_as_far_as(tab, 5, [2])
  tab.click(button)
  tab.press("b")
  expect drop_counts(tab) == ["6", "2", "0", "8"] and tab.is_disabled(button)

  tab.press("space")
  walk_to(tab, 1)
  tab.click("Show me a round")
  expect tab.is_disabled(button)
  tab.press("space")
  walk_to(tab, 1)
  expect tab.is_enabled(button)
  tab.click("Plan a round")
  make_plan(tab, "Pip, Moss")
  tab.click("Walk this plan")
  expect tab.is_disabled(button)
}

test "a slip on the thistle's eighth lap can be taken back, even after a visit to the rose" {
  set_time_limit(120s)
  tab = open_largest_day(:steady)
  tab.click("Show me a round")
  follow_knots(tab, 7)
  walk_as_far_as(tab, 7, [2, 4, 6])
  tab.press("p")
  expect knot_places(tab).is_empty() and drop_counts(tab) == ["298", "0", "15", "313"]
  tab.click("Rose")
  expect tab.is_disabled(button)
  tab.click("Thistle")
  tab.press("b")
  expect drop_counts(tab) == ["287", "0", "16", "303"] and knot_places(tab) == [2, 6, 8, 9]
  expect advice_shown(tab).contains("for 1 more lap ")
  follow_knots(tab, 1)
  expect summary(tab).ends_with("You kept it with help, and never spilled a drop.")
  expect drop_counts(tab) == ["319", "0", "0", "319"]
}

// A game that's paused on place 5 of its third lap.
fn open_third_lap() -> BrowserTab {
  tab = open_game()
  walk_laps(tab, [[2], [2]])
  walk_to(tab, 5)
  tab.press("p")
  tab
}

test "the help explains it, and B does nothing until the help is closed" {
  tab = open_third_lap()
  paused = tab.screen()
  tab.click("How to play")
  expect tab.has_text(css("dialog ul"), "“Take back a lap”, or B, puts the ant back on her nest")
  expect tab.has_text(css("dialog dl"), button)
  for key in ["b", "tab", "b", "tab", "b"] { tab.press(key) }
  tab.click("Close")
  expect tab.screen() == paused
  tab.press("b")
  expect ant_position(tab) == 0.0
}

test "a key that's held on the button counts once, and doesn't set the ant walking" {
  tab = open_third_lap()
  tab.focus(button)
  hold(tab, each("enter", "space"))
  expect finished_laps(tab) == ["13", "13"] and ant_position(tab) == 0.0 and tab.is_focused("Walk")
}

test "both clicks of a double click count" {
  tab = open_third_lap()
  tab.double_click(button)
  expect finished_laps(tab) == ["13"]
}

test "a double click that closes the plan takes nothing back, though the button is under it" {
  tab = open_morning(:rose, 4)
  tab.resize(390, 800)
  tab.press("space")
  walk_to(tab, 1)
  tab.press("p")
  paused = tab.screen()
  tab.click("Plan a round")
  expect is_over(tab, "Close", ".take-back")
  tab.double_click("Close")
  expect tab.screen() == paused
}

test "it stops an ant who's walking at any pace, even in the middle of a milking" {
  tab = open_game()
  tab.click(Pace.all[each(0..4)].title)
  dawn = tab.screen()
  tab.press("space")
  while ant_position(tab) < 1.9 { wait(50ms) }
  tab.press("space")
  expect tab.count(css(".weft .stop")) == 1
  tab.press("b")
  wait(5s)
  expect tab.screen() == dawn and ant_position(tab) == 0.0 and beats_left(tab) == ["15", "31"]
}

test "a later lap that's taken back in the beat of a milking keeps the earlier laps' drops" {
  tab = open_game()
  walk_laps(tab, [[2], [2, 4]])
  walk_to(tab, 2)
  tab.press("space")
  expect drop_counts(tab) == ["10", "0", "1", "11"]
  tab.press("b")
  expect drop_counts(tab) == ["6", "0", "5", "11"] and beats_left(tab) == ["3", "22"]
  expect knot_places(tab) == [2, 4] and advice_shown(tab).contains("for 1 more lap ")
}

test "two spills on one beat are both shown, and both stay counted when their lap is taken back" {
  tab = open_morning(:bean, 4)
  expect drop_counts(tab) == ["61", "0", "0", "61"]
  walk_laps(tab, [[2, 6], [2, 6, 8, 11]])
  walk_to(tab, 1)
  expect drop_counts(tab)[1] == "0"
  walk_to(tab, 2)
  expect drop_counts(tab) == ["71", "10", "1", "82"] and tab.count(css(".puddle")) == 2
  expect tab.count(css("[data-lap='3'] .spill")) == 2
  expect advice_shown(tab)
    == "Moss spilled. The sticky place costs a beat on each of the next two crossings."
  tab.press("b")
  expect drop_counts(tab) == ["71", "10", "8", "89"] and tab.count(css(".puddle")) == 0
  expect beats_left(tab)[..2] == ["1", "1"]
}
