import test_tabs { BrowserTab, css, wait }
import ./page_helpers {
  advice_shown, open_game, open_saved, open_saved_text, places, wait_beats, walk_lap, walk_laps,
}
import ./season_helpers { first_version_save, played }

with test_tabs

test "a round that's walked twice is woven, and the morning brings a newcomer" {
  tab = open_game()
  stops = places(tab)
  tab.press("space")
  walk_lap(tab, stops)
  expect advice_shown(tab).contains("for 1 more lap") and tab.is_visible("1 lap to go")
  walk_lap(tab, stops)
  expect tab.texts(css(".summary > span"))
    == ["It repeats after 1 lap and 14 beats. You found it yourself, and never spilled a drop."]
  expect tab.texts(css(".laps li")) == ["Lap 1 Pip, Moss 14 beats"]

  // A press that comes too late doesn't dismiss the cloth.
  tab.press("space")
  tab.click("Morning: meet Fern")
  expect tab.texts(css(".news h2")) == ["Day 2 of 4"]
  expect tab.texts(css(".aphid .name")) == ["Pip", "Moss", "Fern"] and places(tab)[..2] == stops
}

test "a finished season is only replaced once the player has agreed" {
  tab = open_saved(played(:bean, 4))
  tab.click("Raise a new herd")
  tab.click("Cancel")
  tab.click("On to the rose")
  tab.click("Broad bean")
  expect tab.is_visible("The whole herd, in one round")
  tab.click("Raise a new herd")
  tab.click("Start over")
  tab.reload()
  expect tab.texts(css(".news h2")) == ["Day 1 of 4"] and tab.count(css(".dots .kept")) == 0
}

fn knot_beats(tab: BrowserTab, index: Int) -> List<Int> {
  List
    .filled_by(60, at => Int(at))
    .filter(at => tab.count(css(".band.dye-{index} .knot[data-beat='{at}']")) == 1)
}

test "each day's cloth shows that day's herd and round" {
  // The last round stops at places 2, 4 and 11, and then at 2, 6 and 8.
  tab = open_saved(played(:bean, 4))
  expect tab.texts(css(".band .name")) == ["Pip", "Moss", "Fern", "Tansy", "Plum"]
  expect tab.texts(css(".band .filling-time")) == ["15", "31", "47", "54", "36"]
  expect tab.texts(css(".laps li"))
    == ["Lap 1 Pip, Moss, Plum 15 beats", "Lap 2 Pip, Fern, Tansy 15 beats"]
  expect [0, 1, 2, 3, 4].map(index => knot_beats(tab, index))
    == [[2, 17, 32, 47], [5, 35], [22, 52], [13, 43], [25, 55]]
  expect tab.count(css(".upright")) == 60 and tab.count(css(".upright.stop")) == 12

  // Moss's top thread is dyed from her 25th beat, which is beat 0, until she's milked on beat 5.
  dyed = tab.attribute(css(".dye-1 .dyed"), "d") else ""
  expect dyed.contains("M4.4 12.3H40.6M64.4 12.3H85.6M454.4 12.3")

  tab.click("Day 1")
  expect tab.texts(css(".band .name")) == ["Pip", "Moss"]
  expect knot_beats(tab, 1) == [5, 19, 33, 47]
}

test "a round's length is the sum of its laps, when they differ" {
  tab = open_saved_text(first_version_save)
  tab.click("Day 1")
  expect tab.texts(css(".laps small")) == ["16 beats", "15 beats"]
  expect tab.texts(css(".summary > span"))[0].starts_with("It repeats after 2 laps and 31 beats.")
}

test "the shuttle crosses the cloth until it's stopped, or another day is shown" {
  tab = open_saved(played(:bean, 4))
  tab.click("Play its tune")
  wait(130ms * 62 + 50ms)
  expect (tab.attribute(css(".shuttle"), "d") else "").starts_with("M37.5 ")
  tab.click("Stop")
  expect tab.count(css(".shuttle")) == 0
  tab.click("Play its tune")
  tab.click("Day 1")
  expect tab.count(css(".shuttle")) == 0
}

test "the morning names the newcomer, points her out, and says when the herd must take turns" {
  tab = open_saved(played(:bean, 2))
  tab.double_click("Morning: meet Plum")
  expect tab.texts(css(".news p")) == [
    "Plum has joined the herd, and fills in 36 beats. A round of 2 laps can keep the herd from spilling.",
  ]
  expect advice_shown(tab)
    .ends_with("Pip fills in 15, so only 3 stops fit, and the slow ones must take turns.")
  expect places(tab) == [2, 4, 6, 11] and tab.count(css(".welcome")) == 1
}

test "the evening owns up to help, and to the drops that it cost" {
  tab = open_game()
  tab.press("space")
  wait_beats(7)
  tab.click("Show me a round")
  walk_laps(tab, [[2, 4], [2, 4]])
  expect tab.texts(css(".summary > span")) == [
    "It repeats after 1 lap and 14 beats. You kept it with help, and spilled 3 drops on the way.",
  ]
}
