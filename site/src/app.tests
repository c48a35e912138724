import test_tabs { css, open_tab, role, wait }
import ./helpers { ant_position, drop_counts, wait_beats }

with test_tabs

test "the ant waits at her nest until she's told to walk, and then crosses a place a beat" {
  tab = open_tab("/")
  wait(3s)
  expect ant_position(tab) == 0.0
  tab.click("Walk")
  wait_beats(5)
  expect 4.9 < ant_position(tab) < 5.1
}

test "a press beside Pip restarts her filling, and holds the ant up for a beat" {
  tab = open_tab("/")
  tab.click("Walk")
  wait_beats(14)
  expect tab.texts(css(".dye-0 .beats-left")) == ["1"] and tab.count(css(".dye-0 .drop")) == 4
  expect tab.count(css(".dye-0.within-reach")) == 1
  tab.click("Milk")
  expect tab.texts(css(".dye-0 .beats-left")) == ["15"] and tab.count(css(".dye-0 .drop")) == 0
  expect drop_counts(tab)[0] == "4"
  wait_beats(3)
  expect 3.9 < ant_position(tab) < 4.1
}

test "a double click on the picture milks once, and a press between aphids costs nothing" {
  tab = open_tab("/")
  tab.click("Walk")
  wait_beats(1)
  tab.click("Milk")
  wait_beats(1)
  tab.double_click(role(:img, "The ant's loop"))
  wait_beats(2)
  expect 2.9 < ant_position(tab) < 3.1
}

test "a pause stops the ant and the filling, and the press that ends it doesn't milk" {
  tab = open_tab("/")
  tab.click("Walk")
  wait_beats(2)
  tab.click("Pause")
  wait(20s)
  tab.click("Walk")
  expect tab.texts(css(".dye-0 .beats-left")) == ["13"] and 1.9 < ant_position(tab) < 2.1
}
