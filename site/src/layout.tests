// How the day, the evening and the plan fit windows of each shape.
import test_tabs { BoundingBox, BrowserTab, css, open_blank_tab, wait }
import ./page_helpers { make_plan, open_largest_day, open_largest_plan, open_saved }
import ./season_helpers { played }

with test_tabs

fn garden_width(tab: BrowserTab) -> F64 { tab.bounding_box(css(".picture")).width }

// Whether the whole garden, the main button and any "Pass" are in a window of this size.
fn is_play_in_view(tab: BrowserTab, width: Int, height: Int) -> Bool {
  tab.bounding_boxes(css(".picture, #press, .pass")).all(box => {
    box.x >= 0.0
      and box.x + box.width <= F64(width)
      and box.y >= 0.0
      and box.y + box.height <= F64(height)
  })
}

// Whether no part of the screen covers another, or is wider than its room.
fn has_room(tab: BrowserTab) -> Bool {
  parts = "h1, button, .picture, .news h2, .news p, .advice, .loom, .drop-counts, .options small"
  boxes = tab.bounding_boxes(css(parts))
  for i, box in boxes {
    // Boxes that share an edge don't cover each other.
    inside = BoundingBox {
      x: box.x + 1.0,
      y: box.y + 1.0,
      width: box.width - 2.0,
      height: box.height - 2.0,
    }

    if boxes[..i].any(other => other.overlaps(inside)) { return false }
  }

  not tab.overflows_horizontally(css("html, header, h1, .panel, button"))
}

test "on a phone held sideways, the garden is large, and in view with Milk and Pass" {
  tab = open_largest_day(:patient)
  tab.press("space")
  wait(5s)
  sizes = [(667, 375, 281), (640, 360, 270), (568, 320, 240), (640, 400, 300), (844, 390, 292)]
  for (width, height, least) in sizes {
    tab.resize(width, height)
    expect garden_width(tab) >= F64(least)
    expect tab.is_visible("Milk") and tab.is_visible("Pass") and is_play_in_view(tab, width, height)
    expect has_room(tab)
  }
}

// A touch screen has larger text and buttons. The ant waits at Pip, or else there's no "Pass".
fn open_day(has_touch_screen: Bool, is_patient: Bool) -> BrowserTab {
  tab = open_blank_tab()
  if has_touch_screen { tab.add_touch_screen() }
  tab.visit("/")
  tab.set_frame_rate(20)
  if not is_patient { return tab }
  for target in ["Thistle", "Wait for me"] { tab.click(target) }
  tab.press("space")
  wait(5s)
  tab
}

test "on any phone, either way up, the garden is large, and in view with its buttons" {
  set_time_limit(120s)
  tab = open_day(each(false, true), each(false, true))
  for long in 568..=844 by 46 {
    for short in 320..=400 by 40 {
      for (width, height) in [(long, short), (short, long)] {
        tab.resize(width, height)
        expect garden_width(tab) >= 0.75 * F64(short)
        expect is_play_in_view(tab, width, height) and has_room(tab)
      }
    }
  }
}

test "a choice at the foot of the panel brings the buttons back beside the garden" {
  tab = open_largest_day(:patient)
  tab.resize(568, 320)
  for choice in ["Slow", "Wait for me", "Show me a round", "Call the rain"] {
    tab.click(choice)
    expect is_play_in_view(tab, 568, 320)
  }

  tab.scroll_by(css(".advice"), 0.0, 200.0)
  for target in ["Plan a round", "Close"] { tab.click(target) }
  expect is_play_in_view(tab, 568, 320)
}

test "upright phones and desktop windows have large gardens" {
  tab = open_largest_day(:patient)
  for (width, height, least) in [
    (320, 568, 304),
    (360, 640, 344),
    (390, 800, 374),
    (768, 1024, 608),
    (1024, 768, 496),
    (1280, 400, 312),
    (1280, 720, 632),
    (1920, 1080, 992),
  ] {
    tab.resize(width, height)
    expect garden_width(tab) >= F64(least)
  }
}

test "any wide window up to 832 pixels across or 480 high has the sideways layout" {
  tab = open_largest_day(:patient)
  for (width, height, garden, is_sideways) in [
    (800, 600, 548, true),
    (1000, 480, 428, true),
    (1000, 481, 393, false),
  ] {
    tab.resize(width, height)
    expect garden_width(tab) == F64(garden)
    expect (tab.bounding_box("Walk").y < tab.bounding_box(css(".news h2")).y) == is_sideways
  }
}

test "on a phone, “Take back a lap” and the whole garden are in view together" {
  tab = open_saved(played(:thistle, 3, seed: 77))
  tab.store(:local, "settings", `{"has_sound": false, "pace": "patient"}`)
  tab.resize(390, 800)
  tab.reload()
  tab.click("Morning: meet Wren")
  tab.press("space")
  wait(5s)
  expect tab.is_visible("Pass")
  for _ in 0..2 {
    for box in [tab.bounding_box(css(".picture")), tab.bounding_box("Take back a lap")] {
      expect box.x >= 0.0 and box.x + box.width <= 390.0
      expect box.y >= 0.0 and box.y + box.height <= 800.0
    }

    if tab.is_enabled("Take back a lap") { tab.click("Take back a lap") }
  }
}

test "the evening fits a phone, and so does the morning that follows it" {
  tab = open_saved(played(:thistle, 3))
  tab.resize(360, 640)
  expect not tab.overflows_horizontally(css("html"))
  tab.click("Morning: meet Wren")
  expect not tab.overflows_horizontally(css("html"))
  button = tab.bounding_box("Walk")
  expect tab.bounding_box(css(".picture")).y >= 0.0 and button.y + button.height <= 640.0
}

test "the way on is in sight on a small laptop, under the tallest cloth" {
  tab = open_saved(played(:thistle, 4))
  tab.resize(1280, 680)
  button = tab.bounding_box("Raise a new herd")
  expect button.y + button.height <= 680.0
}

test "on a phone, the cloth of eight aphids is at least 310 pixels tall" {
  tab = open_saved(played(:thistle, 4))
  tab.resize(390, 664)
  if each(true, false) { tab.reload() }
  expect tab.bounding_box(css(".cloth")).height >= 310.0
  expect tab.bounding_box(css(".backing")).height >= 280.0
  expect not tab.overflows_horizontally(css("html"))
}

test "a plan of eight aphids and six laps fits a phone, with room for a finger at each crossing" {
  tab = open_largest_plan()
  tab.resize(390, 844)
  for _ in 0..3 { tab.click("Add a lap") }
  for part in ["html", "dialog", "table"] { expect not tab.overflows_horizontally(css(part)) }
  sheet = tab.bounding_box(css("dialog"))
  expect sheet.x >= 0.0 and sheet.x + sheet.width <= 390.0
  crossings = tab.bounding_boxes(css(".crossing"))
  expect crossings.size == 48 and crossings.all(box => box.width >= 32.0 and box.height >= 32.0)
}

test "on a narrow phone, six laps' headings each keep to their own column" {
  set_time_limit(120s)
  tab = open_largest_plan()
  make_plan(tab, "Pip / Pip / Pip / Pip / Pip / Pip")
  for (width, height) in [(320, 568), (360, 640)] {
    tab.resize(width, height)
    expect tab.texts(css("thead th"))[1..7]
      == ["Lap 1", "Lap 2", "Lap 3", "Lap 4", "Lap 5", "Lap 6"]
    expect not tab.overflows_horizontally(css("thead th"))
    expect not tab.overflows_horizontally(css("html, dialog, table"))
  }
}

test "on any phone, with any number of laps, each heading stands clear over its own column" {
  set_time_limit(120s)
  tab = open_blank_tab()
  if each(false, true) { tab.add_touch_screen() }
  tab.visit("/")
  tab.click("Plan a round")
  for laps in 1..=6 {
    if laps > 1 { tab.click("Add a lap") }
    for width in [320, 344, 360, 375, 384, 385, 390, 412, 568] {
      tab.resize(width, 568)
      headings = tab.bounding_boxes(css("thead span"))
      columns = tab.bounding_boxes(css("tbody tr:first-child > *"))
      expect headings.size == laps + 2
        and not tab.overflows_horizontally(css("html, dialog, table"))
      for i, heading in headings {
        right = heading.x + heading.width
        expect columns[i].x <= heading.x and right <= columns[i].x + columns[i].width
        if headings.get(i + 1) is some(next) { expect next.x - right >= 4.0 }
      }
    }
  }
}
