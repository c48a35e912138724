import test_tabs { BrowserTab, css, role, wait }
import ./helpers {
  advice, ant_position, drop_counts, open_first_visit, open_game, open_saved, played, places,
  wait_beats, walk_lap, walk_to,
}

with test_tabs

test "the ant waits at her nest until she's told to walk, and then crosses a place a beat" {
  tab = open_game()
  wait(3s)
  expect ant_position(tab) == 0.0
  tab.press("space")
  wait_beats(5)
  expect 4.9 < ant_position(tab) < 5.1
}

test "a press beside Pip restarts her filling, and holds the ant up for a beat" {
  tab = open_game()
  tab.press("space")
  wait_beats(14)
  expect tab.texts(css(".dye-0 .beats-left")) == ["1"] and tab.count(css(".dye-0 .drop")) == 4
  expect tab.count(css(".dye-0.within-reach")) == 1
  tab.press("space")
  expect tab.texts(css(".dye-0 .beats-left")) == ["15"] and tab.count(css(".dye-0 .drop")) == 0
  expect drop_counts(tab)[0] == "4" and tab.count(css(".gain", text: "+4")) == 1
  wait_beats(3)
  expect tab.count(css(".gain")) == 0
  expect 3.9 < ant_position(tab) < 4.1
}

test "a double click on the picture milks once, and a press between aphids costs nothing" {
  tab = open_game()
  tab.click("Walk")
  wait_beats(1)
  tab.click("Milk")
  wait_beats(1)
  tab.double_click(role(:img, "The ant's loop"))
  wait_beats(2)
  expect 2.9 < ant_position(tab) < 3.1
}

test "a pause stops the ant and the filling, and the press that ends it doesn't milk" {
  tab = open_game()
  tab.click("Walk")
  wait_beats(2)
  tab.click("Pause")
  wait(20s)
  tab.click("Walk")
  expect tab.texts(css(".dye-0 .beats-left")) == ["13"] and 1.9 < ant_position(tab) < 2.1
}

test "a missed aphid is flagged, spills, and leaves a puddle that slows the ant" {
  tab = open_game()
  tab.press("space")
  wait_beats(14)
  expect tab.count(css(".dye-0.is-due")) == 1
  wait_beats(1)
  expect tab.count(css(".dye-0.is-late")) == 1 and tab.count(css(".puddle")) == 0
  wait_beats(1)
  expect advice(tab).starts_with("Pip spilled.") and drop_counts(tab)[1] == "5"
  expect tab.attribute(css(".puddle"), "transform") == "rotate(210.00) translate(0 -228) scale(1)"
  walk_to(tab, 2)
  tab.press("space")
  expect tab.texts(css(".hub text")) == ["Lap 3", "14 of 15 beats"]
  expect [".token", ".token.stop", ".token.wade"].map(kind => tab.count(css(kind))) == [3, 1, 1]
}

test "the rain washes the stems, counts the herd's drops as spilled, and waits for a press" {
  tab = open_game()
  tab.press("space")
  wait_beats(17)
  expect drop_counts(tab) == ["0", "5", "2", "7"]
  tab.click("Call the rain")
  tab.click("Call the rain")
  wait(5s)
  expect drop_counts(tab) == ["0", "7", "0", "7"]
  expect tab.count(css(".puddle")) == 0 and ant_position(tab) == 0.0 and tab.is_focused("Walk")
}

test "the knots of a shown round go one by one as it's followed, and all at once if it isn't" {
  tab = open_game()
  tab.click("Show me a round")
  expect advice(tab).contains("for 2 more laps") and tab.count(css(".knot")) == 2
  tab.press("space")
  walk_to(tab, 2)
  tab.press("space")
  expect tab.count(css(".knot")) == 1
  walk_to(tab, 0)
  expect tab.count(css(".knot")) == 0 and advice(tab).ends_with("time to milk everyone.")
}

test "the loom shows each lap's stops, spills and length, and keeps to the latest eight" {
  set_time_limit(120s)
  tab = open_game()
  tab.press("space")
  walk_to(tab, 2)
  tab.press("space")

  // Pip is milked on beat 2 and spills on beat 18, so the third lap has a sticky place.
  wait_beats(37)
  expect tab.texts(css(".weft .beats")) == ["13", "12", "13"]
  expect tab.count(css(".weft .stop")) == 1
  expect tab.count(css("[data-lap='1'] [data-row='0'] .stop")) == 1
  expect tab.count(css("[data-lap='1'] .spill")) == 0
  expect tab.count(css("[data-lap='2'] [data-row='0'] .spill")) == 1
  expect tab.texts(css(".thread-row text")) == ["Pip", "15", "Moss", "31"]

  // Five more laps take from 60 to 70 beats.
  wait_beats(70)
  expect advice(tab).starts_with("Sticky stems make long laps")
  expect tab.texts(css(".weft .caption")) == ["2", "3", "4", "5", "6", "7", "8", "9"]
}

test "a round that's walked twice is woven, and the morning brings a newcomer" {
  tab = open_game()
  stops = places(tab)
  tab.press("space")
  walk_lap(tab, stops)
  expect advice(tab).contains("for 1 more lap") and tab.is_visible("1 lap to go")
  walk_lap(tab, stops)
  expect tab.texts(css(".summary > span"))
    == ["It repeats after 1 lap and 14 beats. You found it yourself, and never spilled a drop."]
  expect tab.texts(css(".laps li")) == ["Lap 1 Pip, Moss 14 beats"]

  // A press that comes too late doesn't dismiss the cloth.
  tab.press("space")
  tab.click("Morning: meet Fern")
  expect tab.texts(css(".news h2")) == ["Day 2 of 4"]
  expect tab.texts(css(".aphid .name")) == ["Pip", "Moss", "Fern"] and places(tab)[..2] == stops
}

test "a reload keeps the herd, and goes back to the latest evening" {
  tab = open_first_visit()
  herd = (places(tab), tab.texts(css(".thread-row")))
  tab.reload()
  expect (places(tab), tab.texts(css(".thread-row"))) == herd
  tab.press("space")
  for _ in 0..2 { walk_lap(tab, herd.0) }
  evening = tab.screen()
  tab.reload()
  expect tab.screen() == evening and tab.count(css(".dots .kept")) == 1
}

test "a save that can't be read gives a new game" {
  tab = open_game()
  tab.store(:local, "progress", "[1, 2")
  tab.reload()
  expect tab.texts(css(".news h2")) == ["Day 1 of 4"]
}

test "a visit to another plant pauses this one, and leaves it as it was" {
  tab = open_game()
  tab.press("space")
  wait_beats(17)
  tab.click("Rose")
  wait(5s)
  expect tab.count(css(".aphid")) == 4 and drop_counts(tab) == ["0", "0", "0", "0"]
  tab.click("Broad bean")
  expect drop_counts(tab) == ["0", "5", "2", "7"] and tab.is_visible("Paused")
}

test "a finished season is only replaced once the player has agreed" {
  tab = open_saved(played(:bean, 4))
  tab.click("Raise a new herd")
  tab.click("Cancel")
  tab.click("On to the rose")
  tab.click("Broad bean")
  expect tab.is_visible("The whole herd, in one round")
  tab.click("Raise a new herd")
  tab.click("Start over")
  tab.reload()
  expect tab.texts(css(".news h2")) == ["Day 1 of 4"] and tab.count(css(".dots .kept")) == 0
}

fn knot_beats(tab: BrowserTab, index: Int) -> List<Int> {
  List
    .filled_by(60, at => Int(at))
    .filter(at => tab.count(css(".band.dye-{index} .knot[data-beat='{at}']")) == 1)
}

test "each day's cloth shows that day's herd and round" {
  // The last round stops at places 2, 4 and 11, and then at 2, 6 and 8.
  tab = open_saved(played(:bean, 4))
  expect tab.texts(css(".band .name")) == ["Pip", "Moss", "Fern", "Tansy", "Plum"]
  expect tab.texts(css(".band .filling-time")) == ["15", "31", "47", "54", "36"]
  expect tab.texts(css(".laps li"))
    == ["Lap 1 Pip, Moss, Plum 15 beats", "Lap 2 Pip, Fern, Tansy 15 beats"]
  expect [0, 1, 2, 3, 4].map(index => knot_beats(tab, index))
    == [[2, 17, 32, 47], [5, 35], [22, 52], [13, 43], [25, 55]]
  expect tab.count(css(".upright")) == 60 and tab.count(css(".upright.stop")) == 12

  // Moss's top thread is dyed from her 25th beat, which is beat 0, until she's milked on beat 5.
  dyed = tab.attribute(css(".dye-1 .dyed"), "d") else ""
  expect dyed.contains("M4.4 12.3H40.6M64.4 12.3H85.6M454.4 12.3")

  tab.click("Day 1")
  expect tab.texts(css(".band .name")) == ["Pip", "Moss"]
  expect knot_beats(tab, 1) == [5, 19, 33, 47]
}

test "a patient ant waits beside each aphid, with the clock stopped, to be told what to do" {
  tab = open_game()
  tab.click("Wait for me")
  tab.press("space")
  wait(30s)
  expect tab.texts(css(".sr-only[role=status]")) == ["Pip can wait 13 beats. Milk or pass?"]
  tab.press("space")
  wait(5s)
  expect tab.texts(css(".sr-only[role=status]")) == ["Moss can wait 26 beats. Milk or pass?"]
  tab.click("Pass")
  wait(10s)
  expect tab.texts(css(".weft .beats")) == ["13"] and 1.9 < ant_position(tab) < 2.2
  tab.press("n")
  wait(5s)
  expect 3.9 < ant_position(tab) < 4.2
}

test "the pace sets the length of a beat, and is remembered" {
  tab = open_game()
  tab.click("Slow")
  tab.reload()
  tab.press("space")
  wait(4s)
  expect 4.9 < ant_position(tab) < 5.1
}

test "Space milks wherever the focus is, but not again while it's held" {
  tab = open_game()
  tab.press("space")
  tab.focus("Call the rain")
  walk_to(tab, 2)
  tab.key_down("space")
  walk_to(tab, 4)
  tab.key_repeat("space")
  tab.key_up("space")
  expect tab.count(css(".weft .stop")) == 1
}

test "P, the help and leaving the window all pause the game" {
  tab = open_game()
  tab.press("space")
  tab.press("p")
  expect tab.is_visible("Walk")
  tab.press("space")
  tab.hide()
  tab.show()
  expect tab.is_visible("Walk")
  tab.press("space")
  tab.click("How to play")
  tab.press("space")
  wait(5s)
  tab.click("Close")
  expect tab.is_focused("Walk") and ant_position(tab) < 0.5
}

test "the shuttle crosses the cloth until it's stopped, or another day is shown" {
  tab = open_saved(played(:bean, 4))
  tab.click("Play its tune")
  wait(130ms * 62 + 50ms)
  expect (tab.attribute(css(".shuttle"), "d") else "").starts_with("M37.5 ")
  tab.click("Stop")
  expect tab.count(css(".shuttle")) == 0
  tab.click("Play its tune")
  tab.click("Day 1")
  expect tab.count(css(".shuttle")) == 0
}

test "the choice of sound is remembered, and the game plays with it on" {
  tab = open_game()
  tab.click("Unmute")
  tab.reload()
  tab.press("space")
  walk_to(tab, 2)
  tab.press("space")
  expect tab.is_visible("Mute") and tab.count(css(".weft .stop")) == 1
}

test "the morning names the newcomer, points her out, and says when the herd must take turns" {
  tab = open_saved(played(:bean, 2))
  tab.double_click("Morning: meet Plum")
  expect tab.texts(css(".news p")) == [
    "Plum has joined the herd, and fills in 36 beats. A round of 2 laps can keep the herd from spilling.",
  ]
  expect advice(tab)
    .ends_with("Pip fills in 15, so only 3 stops fit, and the slow ones must take turns.")
  expect places(tab) == [2, 4, 6, 11] and tab.count(css(".welcome")) == 1
}
