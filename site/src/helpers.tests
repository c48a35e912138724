// Helpers for the page tests.
import test_tabs { BrowserTab, css, open_tab, wait }

pub const beat = 560ms

// A low frame rate keeps the tests quick.
pub fn open_game() -> BrowserTab {
  tab = open_tab("/")
  tab.set_frame_rate(20)
  tab
}

// Collected, spilled, on aphids and made.
pub fn drop_counts(tab: BrowserTab) -> List<Text> { tab.texts(css(".drop-counts dd")) }

// Where the ant is drawn, in places from her nest. Her transform begins "rotate(DEGREES)".
pub fn ant_position(tab: BrowserTab) -> F64 {
  transform = tab.attribute(css(".ant"), "transform") else panic("the ant has no transform")
  (degrees, _) = transform["rotate(".size..].cut(')')
  ((degrees.to_float() else panic("the ant's transform has another form")) - 180.0) / 30.0
}

pub fn wait_beats(count: Int) { wait(beat * count) }

// Walks on until the ant is drawn at the middle of a place, or just past it.
pub fn walk_to(tab: BrowserTab, place: Int) {
  for _ in 0..200 {
    if 0.0 <= ant_position(tab) - F64(place) < 0.4 { return }
    wait(beat / 4)
  }

  panic("the ant never came to place {place}")
}

pub fn advice(tab: BrowserTab) -> Text { tab.texts(css(".advice")).join("") }
