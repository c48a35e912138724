import test_tabs { BrowserTab, css, open_blank_tab, role, wait }
import ./plant { Plant }
import ./page_helpers {
  advice_shown, ant_position, beats_left, drop_counts, finished_laps, hold, knot_places, open_game,
  open_largest_day, open_saved, question, wait_beats, walk_to,
}
import ./season_helpers { played }

with test_tabs

test "a double click on the picture milks once, and a press between aphids costs nothing" {
  tab = open_game()
  tab.click("Walk")
  wait_beats(1)
  tab.click("Milk")
  wait_beats(1)
  tab.double_click(role(:img, "The ant's loop"))
  wait_beats(2)
  expect 2.9 < ant_position(tab) < 3.1
}

test "Walk acts as a mouse goes down on it, or when it's tapped" {
  tab = open_blank_tab()
  tab.add_touch_screen()
  tab.visit("/")
  tab.point_at("Walk", 20.0, 20.0)
  tab.pointer_down()
  expect tab.is_enabled("Pause")
  tab.pointer_up()
  tab.press("p")
  wait(1s)
  tab.tap("Walk")
  expect tab.is_enabled("Pause")
}

test "a pause stops the ant and the filling, and the press that ends it doesn't milk" {
  tab = open_game()
  tab.click("Walk")
  wait_beats(2)
  tab.click("Pause")
  wait(20s)
  tab.click("Walk")
  expect beats_left(tab)[0] == "13" and 1.9 < ant_position(tab) < 2.1
}

test "a patient ant waits beside each aphid, with the clock stopped, to be told what to do" {
  tab = open_game()
  tab.click("Wait for me")
  tab.press("space")
  wait(30s)
  expect question(tab) == "Pip can wait 13 beats. Milk or pass?"
  tab.press("space")
  wait(5s)
  expect question(tab) == "Moss can wait 26 beats. Milk or pass?"
  tab.click("Pass")
  wait(10s)
  expect finished_laps(tab) == ["13"] and 1.9 < ant_position(tab) < 2.2
  tab.press("n")
  wait(5s)
  expect 3.9 < ant_position(tab) < 4.2
}

test "the pace sets the length of a beat, and is remembered" {
  tab = open_game()
  tab.click("Slow")
  tab.reload()
  tab.press("space")
  wait(4s)
  expect 4.9 < ant_position(tab) < 5.1
}

test "Space milks wherever the focus is, but not again while it's held" {
  tab = open_game()
  tab.press("space")
  tab.focus("Call the rain")
  walk_to(tab, 2)
  tab.key_down("space")
  walk_to(tab, 4)
  tab.key_repeat("space")
  tab.key_up("space")
  expect tab.count(css(".weft .stop")) == 1
}

test "while the ant stands still, Space presses the button that has the focus" {
  tab = open_game()
  tab.press("space")
  wait_beats(5)
  tab.press("p")
  tab.press_in("Call the rain", "space")
  expect ant_position(tab) == 0.0 and tab.is_visible("Walk")
}

test "while the ant waits, Tab and Space pass an aphid, and the knots stay" {
  tab = open_largest_day(:patient)
  tab.click("Show me a round")
  for _ in 0..3 {
    tab.press("space")
    wait(5s)
  }

  expect question(tab).starts_with("Plum can wait")
  for key in ["tab", "space"] { tab.press(key) }
  wait(5s)
  expect question(tab) == "Tansy can wait 63 beats. Milk or pass?" and knot_places(tab) == [8, 11]
  expect advice_shown(tab).contains("for 8 more laps")
}

// The bean's first lap, with the ant waiting at Pip.
fn open_waiting() -> BrowserTab {
  tab = open_game()
  tab.click("Wait for me")
  tab.press("space")
  wait(2s)
  tab
}

test "a change of pace sends a waiting ant on without milking, and N then passes nobody" {
  tab = open_waiting()
  tab.click("Steady")
  walk_to(tab, 4)
  for key in ["n", "space"] { tab.press(key) }
  expect beats_left(tab) == ["11", "31"] and tab.count(css(".weft .stop")) == 1
}

test "while the ant waits, Space on Pause pauses her" {
  tab = open_waiting()
  tab.press_in("Pause", "space")
  expect tab.is_visible("Paused") and beats_left(tab)[0] == "13"
}

test "while the ant waits, Space opens the plan or the help, and milks nobody" {
  tab = open_waiting()
  button = each("Plan a round", "How to play")
  tab.press_in(button, "space")
  expect tab.is_visible(role(:dialog, button))
  expect beats_left(tab)[0] == "13" and tab.count(css(".weft .stop")) == 0
}

test "while the ant waits, Space that's held on Take back a lap leaves her on her nest" {
  tab = open_waiting()
  tab.focus("Take back a lap")
  hold(tab, "space")
  wait(2s)
  expect ant_position(tab) == 0.0 and beats_left(tab)[0] == "15"
}

test "while the ant waits, Space that's held on Milk milks once" {
  tab = open_waiting()
  tab.focus("Milk")
  hold(tab, "space")
  wait(2s)
  expect question(tab) == "Moss can wait 26 beats. Milk or pass?"
}

// A game in which the ant stands still, because she's paused or because she waits to be told.
fn open_still(is_paused: Bool) -> BrowserTab {
  tab = open_waiting()
  if is_paused { tab.press("p") }
  tab
}

// The screen once the ant has come to rest, after a key is pressed on one of the buttons.
fn screen_after(is_paused: Bool, button: Str, key: Str) -> Text {
  tab = open_still(is_paused)
  tab.press_in(button, key)
  wait(2s)
  screen = tab.screen()
  tab.close()
  screen
}

// The buttons are read from the page, so this covers any that's added later.
test "while the ant stands still, Space does what Enter does on every button" {
  set_time_limit(120s)
  is_paused = each(true, false)
  tab = open_still(is_paused)
  buttons = button_labels(tab)
  expect buttons.size == tab.count(css("button:not(:disabled):not([role=tab])"))
  tab.close()
  for button in buttons {
    expect screen_after(is_paused, button, "space") == screen_after(is_paused, button, "enter")
  }
}

test "with the focus on no button, Space milks for an ant who waits" {
  tab = open_waiting()
  tab.click(each(css(".advice"), css(".options small"), "Broad bean"))
  tab.press("space")
  wait(2s)
  expect question(tab) == "Moss can wait 26 beats. Milk or pass?"
}

test "Space that's held while the ant comes to a stop doesn't go on to press a button" {
  tab = open_game()
  tab.click("Wait for me")
  tab.press("space")
  tab.focus(each("Pass", "Pause", "Call the rain"))
  hold(tab, "space")
  wait(2s)
  expect question(tab) == "Pip can wait 13 beats. Milk or pass?"
}

test "a key that's held on Pass passes one aphid, and milks nobody" {
  tab = open_waiting()
  tab.focus("Pass")
  hold(tab, each("space", "enter"))
  wait(2s)
  expect question(tab) == "Moss can wait 27 beats. Milk or pass?"
}

test "Space sets the ant walking again after P has disabled the button that had the focus" {
  tab = open_waiting()
  tab.press_in("Pass", "p")
  tab.press("space")
  expect question(tab) == "Pip can wait 13 beats. Milk or pass?"
}

// The screen writes each control as "[Label]" or "[Label, state]".
fn button_labels(tab: BrowserTab) -> List<Text> {
  var labels = List<Text>()
  for piece in tab.screen().split('[').list()[1..] {
    (label, state) = piece.cut(']').0.cut(',')
    is_plant = Plant.all.any(plant => plant.title == label)
    if state != " disabled" and not is_plant { labels.push(label) }
  }

  labels
}

test "P, the help and leaving the window all pause the game" {
  tab = open_game()
  tab.press("space")
  tab.press("p")
  expect tab.is_visible("Walk")
  tab.press("space")
  tab.hide()
  tab.show()
  expect tab.is_visible("Walk")
  tab.press("space")
  tab.click("How to play")
  tab.press("space")
  wait(5s)
  tab.click("Close")
  expect tab.is_focused("Walk") and ant_position(tab) < 0.5
}

test "by day, each of the other buttons hands the focus back to the main one" {
  tab = open_waiting()
  tab.click(
    each("Pass", "Pause", "Take back a lap", "Slow", "Call the rain", "Show me a round", "Unmute")
  )
  expect tab.is_focused(css("#press"))
}

test "in the evening, the focus stays with the sound's button and with the help's" {
  tab = open_saved(played(:bean, 1))
  tab.click("Unmute")
  expect tab.is_focused("Mute")
  tab.press("space")
  expect tab.is_focused("Unmute")
  for target in ["How to play", "Close"] { tab.click(target) }
  expect tab.is_focused("How to play")
  expect tab.is_visible(css(".cloth")) and drop_counts(tab) == ["11", "0", "0", "11"]
}

test "a tap on the picture sets the ant walking, but a finger that scrolls the page doesn't" {
  tab = open_blank_tab()
  tab.add_touch_screen()
  tab.visit("/")
  tab.finger_down(css(".picture"), 200.0, 200.0)
  tab.cancel_touch()
  expect tab.is_visible("Walk")
  tab.tap(css(".picture"))
  expect tab.is_visible("Milk")
}
