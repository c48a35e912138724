// Helpers for the page tests.
import test_tabs { BrowserTab, css, wait }

pub const beat = 560ms

// Collected, spilled, on aphids and made.
pub fn drop_counts(tab: BrowserTab) -> List<Text> { tab.texts(css(".drop-counts dd")) }

// Where the ant is drawn, in places from her nest. Her transform begins "rotate(DEGREES)".
pub fn ant_position(tab: BrowserTab) -> F64 {
  transform = tab.attribute(css(".ant"), "transform") else panic("the ant has no transform")
  (degrees, _) = transform["rotate(".size..].cut(')')
  ((degrees.to_float() else panic("the ant's transform has another form")) - 180.0) / 30.0
}

pub fn wait_beats(count: Int) { wait(beat * count) }
