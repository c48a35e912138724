// Which gold knots the player sees.
import test_tabs { css }
import ./page_helpers {
  advice_shown, drop_counts, follow_knots, knot_places, make_plan, open_game, open_plan, summary,
  walk_as_far_as, walk_lap, walk_to,
}

test "a plan's knots win over the player's own, though her round can still end the day"
    with test_tabs {
  tab = open_plan(1)
  make_plan(tab, "Pip, Moss / Pip")
  tab.click("Walk this plan")
  expect advice_shown(tab).contains("for 4 more laps")
  follow_knots(tab, 1)
  expect knot_places(tab) == [2] and tab.is_visible("3 laps to go")
  walk_as_far_as(tab, 6, [2, 4])
  expect knot_places(tab).is_empty() and not advice_shown(tab).contains("gold knots")
  walk_lap(tab, [])
  expect tab.texts(css(".laps li")) == ["Lap 1 Pip, Moss 14 beats"]
  expect drop_counts(tab) == ["11", "0", "0", "11"]
  expect summary(tab).contains("You found it yourself")
}

test "her own knots take over from a shown round, and each comes back with its lap" with test_tabs {
  tab = open_game()
  tab.click("Show me a round")
  tab.press("space")
  walk_lap(tab, [2])
  expect knot_places(tab).is_empty()
  walk_lap(tab, [2, 4])
  expect knot_places(tab) == [2, 4] and tab.is_visible("1 lap to go")
  walk_to(tab, 1)
  tab.press("b")
  expect knot_places(tab) == [2, 4] and advice_shown(tab).contains("for 1 more lap ")
  tab.press("b")
  expect knot_places(tab).is_empty()
  tab.press("b")
  expect knot_places(tab) == [2, 4] and advice_shown(tab).contains("for 2 more laps")
  follow_knots(tab, 2)
  expect summary(tab).contains("You kept it with help")
  expect drop_counts(tab) == ["11", "0", "0", "11"]
}
