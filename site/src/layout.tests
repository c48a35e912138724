// How the day's screen fits windows of each shape.
import test_tabs { BoundingBox, BrowserTab, css, wait }
import ./helpers { open_largest_day }

with test_tabs

fn garden_width(tab: BrowserTab) -> F64 { tab.bounding_box(css(".picture")).width }

// Whether the whole garden, the main button and any "Pass" are in a window of this size.
fn is_play_in_view(tab: BrowserTab, width: Int, height: Int) -> Bool {
  tab.bounding_boxes(css(".picture, #press, .pass")).all(box => {
    box.x >= 0.0
      and box.x + box.width <= F64(width)
      and box.y >= 0.0
      and box.y + box.height <= F64(height)
  })
}

// Whether no part of the screen covers another, or is wider than its room.
fn has_room(tab: BrowserTab) -> Bool {
  parts = "h1, button, .picture, .news h2, .news p, .advice, .loom, .drop-counts, .options small"
  boxes = tab.bounding_boxes(css(parts))
  for i, box in boxes {
    // Boxes that share an edge don't cover each other.
    inside = BoundingBox {
      x: box.x + 1.0,
      y: box.y + 1.0,
      width: box.width - 2.0,
      height: box.height - 2.0,
    }

    if boxes[..i].any(other => other.overlaps(inside)) { return false }
  }

  not tab.overflows_horizontally(css("html, header, h1, .panel, button"))
}

test "on a phone held sideways, the garden is large, and in view with Milk and Pass" {
  tab = open_largest_day()
  tab.press("space")
  wait(5s)
  (width, height, least) =
    each((667, 375, 281), (640, 360, 270), (568, 320, 240), (640, 400, 300), (844, 390, 292))
  tab.resize(width, height)
  expect garden_width(tab) >= F64(least)
  expect tab.is_visible("Milk") and tab.is_visible("Pass") and is_play_in_view(tab, width, height)
  expect has_room(tab)
}

test "upright phones and desktop windows keep their large gardens" {
  tab = open_largest_day()
  for (width, height, least) in [
    (320, 568, 304),
    (360, 640, 344),
    (390, 800, 374),
    (768, 1024, 608),
    (1024, 768, 496),
    (1280, 400, 312),
    (1280, 720, 632),
    (1920, 1080, 992),
  ] {
    tab.resize(width, height)
    expect garden_width(tab) >= F64(least)
  }
}
