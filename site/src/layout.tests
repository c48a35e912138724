// How the day's screen fits windows of each shape.
import test_tabs { BoundingBox, BrowserTab, css, open_blank_tab, wait }
import ./page_helpers { open_largest_day }

with test_tabs

fn garden_width(tab: BrowserTab) -> F64 { tab.bounding_box(css(".picture")).width }

// Whether the whole garden, the main button and any "Pass" are in a window of this size.
fn is_play_in_view(tab: BrowserTab, width: Int, height: Int) -> Bool {
  tab.bounding_boxes(css(".picture, #press, .pass")).all(box => {
    box.x >= 0.0
      and box.x + box.width <= F64(width)
      and box.y >= 0.0
      and box.y + box.height <= F64(height)
  })
}

// Whether no part of the screen covers another, or is wider than its room.
fn has_room(tab: BrowserTab) -> Bool {
  parts = "h1, button, .picture, .news h2, .news p, .advice, .loom, .drop-counts, .options small"
  boxes = tab.bounding_boxes(css(parts))
  for i, box in boxes {
    // Boxes that share an edge don't cover each other.
    inside = BoundingBox {
      x: box.x + 1.0,
      y: box.y + 1.0,
      width: box.width - 2.0,
      height: box.height - 2.0,
    }

    if boxes[..i].any(other => other.overlaps(inside)) { return false }
  }

  not tab.overflows_horizontally(css("html, header, h1, .panel, button"))
}

test "on a phone held sideways, the garden is large, and in view with Milk and Pass" {
  tab = open_largest_day(:patient)
  tab.press("space")
  wait(5s)
  sizes = [(667, 375, 281), (640, 360, 270), (568, 320, 240), (640, 400, 300), (844, 390, 292)]
  for (width, height, least) in sizes {
    tab.resize(width, height)
    expect garden_width(tab) >= F64(least)
    expect tab.is_visible("Milk") and tab.is_visible("Pass") and is_play_in_view(tab, width, height)
    expect has_room(tab)
  }
}

// A touch screen has larger text and buttons. The ant waits at Pip, or else there's no "Pass".
fn open_day(has_touch_screen: Bool, is_patient: Bool) -> BrowserTab {
  tab = open_blank_tab()
  if has_touch_screen { tab.add_touch_screen() }
  tab.visit("/")
  tab.set_frame_rate(20)
  if not is_patient { return tab }
  for target in ["Thistle", "Wait for me"] { tab.click(target) }
  tab.press("space")
  wait(5s)
  tab
}

test "on any phone, either way up, the garden is large, and in view with its buttons" {
  set_time_limit(120s)
  tab = open_day(each(false, true), each(false, true))
  for long in 568..=844 by 46 {
    for short in 320..=400 by 40 {
      for (width, height) in [(long, short), (short, long)] {
        tab.resize(width, height)
        expect garden_width(tab) >= 0.75 * F64(short)
        expect is_play_in_view(tab, width, height) and has_room(tab)
      }
    }
  }
}

test "a choice at the foot of the panel brings the buttons back beside the garden" {
  tab = open_largest_day(:patient)
  tab.resize(568, 320)
  for choice in ["Slow", "Wait for me", "Show me a round", "Call the rain"] {
    tab.click(choice)
    expect is_play_in_view(tab, 568, 320)
  }

  tab.scroll_by(css(".advice"), 0.0, 200.0)
  for target in ["Plan a round", "Close"] { tab.click(target) }
  expect is_play_in_view(tab, 568, 320)
}

test "upright phones and desktop windows keep their large gardens" {
  tab = open_largest_day(:patient)
  for (width, height, least) in [
    (320, 568, 304),
    (360, 640, 344),
    (390, 800, 374),
    (768, 1024, 608),
    (1024, 768, 496),
    (1280, 400, 312),
    (1280, 720, 632),
    (1920, 1080, 992),
  ] {
    tab.resize(width, height)
    expect garden_width(tab) >= F64(least)
  }
}

test "any wide window up to 832 pixels across or 480 high has the sideways layout" {
  tab = open_largest_day(:patient)
  for (width, height, garden, is_sideways) in [
    (800, 600, 548, true),
    (1000, 480, 428, true),
    (1000, 481, 393, false),
  ] {
    tab.resize(width, height)
    expect garden_width(tab) == F64(garden)
    expect (tab.bounding_box("Walk").y < tab.bounding_box(css(".news h2")).y) == is_sideways
  }
}
