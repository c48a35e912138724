import test_tabs { css, wait }
import ./page_helpers {
  advice_shown, ant_position, beats_left, drop_counts, finished_laps, open_game, open_morning,
  wait_beats, walk_to,
}

with test_tabs

test "the ant waits at her nest until she's told to walk, and then crosses a place a beat" {
  tab = open_game()
  wait(3s)
  expect ant_position(tab) == 0.0
  tab.press("space")
  wait_beats(5)
  expect 4.9 < ant_position(tab) < 5.1
}

test "a press beside Pip restarts her filling, and holds the ant up for a beat" {
  tab = open_game()
  tab.press("space")
  wait_beats(14)
  expect beats_left(tab)[0] == "1" and tab.count(css(".dye-0 .drop")) == 4
  expect tab.count(css(".dye-0.within-reach")) == 1
  tab.press("space")
  expect beats_left(tab)[0] == "15" and tab.count(css(".dye-0 .drop")) == 0
  expect drop_counts(tab)[0] == "4" and tab.count(css(".gain", text: "+4")) == 1
  wait_beats(3)
  expect tab.count(css(".gain")) == 0
  expect 3.9 < ant_position(tab) < 4.1
}

test "a missed aphid is flagged, spills, and leaves a puddle that slows the ant" {
  tab = open_game()
  tab.press("space")
  wait_beats(14)
  expect tab.count(css(".dye-0.is-due")) == 1
  wait_beats(1)
  expect tab.count(css(".dye-0.is-late")) == 1 and tab.count(css(".puddle")) == 0
  wait_beats(1)
  expect advice_shown(tab).starts_with("Pip spilled.") and drop_counts(tab)[1] == "5"
  expect tab.attribute(css(".puddle"), "transform") == "rotate(210.00) translate(0 -228) scale(1)"
  walk_to(tab, 2)
  tab.press("space")
  expect tab.texts(css(".hub text")) == ["Lap 3", "14 of 15 beats"]
  expect [".token", ".token.stop", ".token.wade"].map(kind => tab.count(css(kind))) == [3, 1, 1]
}

test "the rain washes the stems, counts the herd's drops as spilled, and waits for a press" {
  tab = open_game()
  tab.press("space")
  wait_beats(17)
  expect drop_counts(tab) == ["0", "5", "2", "7"]
  tab.click("Call the rain")
  tab.click("Call the rain")
  wait(5s)
  expect drop_counts(tab) == ["0", "7", "0", "7"]
  expect tab.count(css(".puddle")) == 0 and ant_position(tab) == 0.0 and tab.is_focused("Walk")
}

test "the ant waits for a browser that stalls, and doesn't skip an aphid" {
  tab = open_game()
  tab.set_frame_rate(1)
  tab.press("space")
  wait(10s)

  // Each of about ten frames takes her on by 100 ms, and a beat is 560.
  expect 1.4 < ant_position(tab) < 1.8
}

test "the loom shows each lap's stops, spills and length, and keeps to the latest eight" {
  set_time_limit(120s)
  tab = open_game()
  tab.press("space")
  walk_to(tab, 2)
  tab.press("space")

  // Pip is milked on beat 2 and spills on beat 18, so the third lap has a sticky place.
  wait_beats(37)
  expect finished_laps(tab) == ["13", "12", "13"]
  expect tab.count(css(".weft .stop")) == 1
  expect tab.count(css("[data-lap='1'] [data-row='0'] .stop")) == 1
  expect tab.count(css("[data-lap='1'] .spill")) == 0
  expect tab.count(css("[data-lap='2'] [data-row='0'] .spill")) == 1
  expect tab.texts(css(".thread-row text")) == ["Pip", "15", "Moss", "31"]

  // Five more laps take from 60 to 70 beats.
  wait_beats(70)
  expect advice_shown(tab).starts_with("Sticky stems make long laps")
  expect tab.texts(css(".weft .caption")) == ["2", "3", "4", "5", "6", "7", "8", "9"]
}

test "each ring shows how near its own aphid is to spilling" {
  tab = open_game()
  tab.press("space")
  wait_beats(8)
  tab.press("p")
  percents = [0, 1].map(index => {
    dashes = tab.attribute(css(".dye-{index} .gauge"), "stroke-dasharray") else ""
    dashes.cut(' ').0.to_float() else 0.0
  })

  // About 8.5 beats have gone, and they spill on beats 16 and 32.
  expect 52.0 < percents[0] < 54.0 and 26.0 < percents[1] < 27.0
}

test "a lap with a stop too many is shown as overlong, and the loom's rows are in walking order" {
  tab = open_morning(:bean, 4)
  tab.press("space")
  for place in [2, 4, 6, 8] {
    walk_to(tab, place)
    tab.press("space")
  }

  expect tab.texts(css(".overlong .detail")) == ["16 of 15 beats"]
  expect tab.count(css(".token")) == 4 and tab.count(css(".token.excess")) == 1
  expect tab.texts(css(".loom .name")) == ["Pip", "Moss", "Fern", "Tansy", "Plum"]
  expect [0, 1, 2, 3, 4].map(row => tab.count(css("[data-row='{row}'] .stop"))) == [1, 1, 1, 1, 0]
}
