// Which gold knots the player sees.
import test_tabs { css }
import ./season { Day, Season }
import ./page_helpers {
  advice_shown, drop_counts, follow_knots, knot_places, make_plan, open_game, open_morning,
  open_plan, position_of, summary, walk_as_far_as, walk_lap, walk_to,
}
import ./season_helpers { plan_of, play_lap }

test "the guide goes as soon as the ant strays from it" {
  var season = Season(:bean, 1)
  season.show_round()
  _ = season.tick()
  _ = season.tick()
  expect season.guide() is not none
  _ = season.tick()
  expect season.guide() is none
  play_lap(edit season, [])
  expect season.knots is none
}

test "a plan and a shown round replace each other, and the help still counts" {
  var season = Season(:bean, 1)
  plan = plan_of(season.garden.scene.herd(), [[2], [2, 4]])
  expect season.walk_plan(plan)
  season.show_round()
  expect season.guide() == Guide { stops: [2, 4], laps_to_go: 2 }
  expect season.walk_plan(plan) and season.guide() == Guide { stops: [2], laps_to_go: 4 }
  for _ in 0..4 { play_lap(edit season, season.guide()?.stops else []) }
  expect season.days == [Day { round: plan.round, spilled: 0, was_shown: true }]
}

test "the knots of a shown round go one by one as it's followed, and all at once if it isn't"
    with test_tabs {
  tab = open_game()
  tab.click("Show me a round")
  expect advice_shown(tab).contains("for 2 more laps") and tab.count(css(".knot")) == 2
  tab.press("space")
  walk_to(tab, 2)
  tab.press("space")
  expect tab.count(css(".knot")) == 1 and position_of(tab, ".knot") == 4.0
  walk_to(tab, 0)
  expect tab.count(css(".knot")) == 0 and advice_shown(tab).ends_with("time to milk everyone.")
}

test "the knots mark the stops of the lap that the ant is on" with test_tabs {
  tab = open_morning(:bean, 4)
  tab.click("Show me a round")
  expect knot_places(tab) == [2, 4, 11]
  tab.press("space")
  walk_lap(tab, [2, 4, 11])
  expect knot_places(tab) == [2, 6, 8] and advice_shown(tab).contains("for 3 more laps")
}

test "a plan's knots win over the player's own, though her round can still end the day"
    with test_tabs {
  tab = open_plan(1)
  make_plan(tab, "Pip, Moss / Pip")
  tab.click("Walk this plan")
  expect advice_shown(tab).contains("for 4 more laps")
  follow_knots(tab, 1)
  expect knot_places(tab) == [2] and tab.is_visible("3 laps to go")
  walk_as_far_as(tab, 6, [2, 4])
  expect knot_places(tab).is_empty() and not advice_shown(tab).contains("gold knots")
  walk_lap(tab, [])
  expect tab.texts(css(".laps li")) == ["Lap 1 Pip, Moss 14 beats"]
  expect drop_counts(tab) == ["11", "0", "0", "11"]
  expect summary(tab).contains("You found it yourself")
}

test "her own knots take over from a shown round, and each comes back with its lap" with test_tabs {
  tab = open_game()
  tab.click("Show me a round")
  tab.press("space")
  walk_lap(tab, [2])
  expect knot_places(tab).is_empty()
  walk_lap(tab, [2, 4])
  expect knot_places(tab) == [2, 4] and tab.is_visible("1 lap to go")
  walk_to(tab, 1)
  tab.press("b")
  expect knot_places(tab) == [2, 4] and advice_shown(tab).contains("for 1 more lap ")
  tab.press("b")
  expect knot_places(tab).is_empty()
  tab.press("b")
  expect knot_places(tab) == [2, 4] and advice_shown(tab).contains("for 2 more laps")
  follow_knots(tab, 2)
  expect summary(tab).contains("You kept it with help")
  expect drop_counts(tab) == ["11", "0", "0", "11"]
}
