// Helpers for the tests that play the page, as a player does.
import json
import test_tabs { BrowserTab, css, open_tab, wait }
import ./plant { Plant }
import ./progress { Progress }
import ./season { Season }
import ./settings { Pace }
import ./season_helpers { played }

pub const beat = 560ms

// Silence and a low frame rate keep the tests quick, since sound needs a real browser.
pub fn open_first_visit() -> BrowserTab {
  tab = open_tab("/")
  tab.store(:local, "settings", `{"has_sound": false}`)
  tab.set_frame_rate(20)
  tab
}

pub fn open_saved_text(text: Str) -> BrowserTab {
  tab = open_first_visit()
  tab.store(:local, "progress", text)
  tab.reload()
  tab
}

pub fn open_saved(season: Season) -> BrowserTab {
  var progress = Progress(season.plant)
  progress.record(season)
  open_saved_text(json.encode(progress))
}

// Stores a season as another tab would. A tab that's frozen doesn't hear of it.
pub fn save_elsewhere(tab: BrowserTab, latest: Season, is_heard: Bool) {
  var saved = Progress(latest.plant)
  saved.record(latest)
  tab.store(:local, "progress", json.encode(saved), is_heard: is_heard)
}

// The bean's first morning, with Pip at place 2 filling in 15, and Moss at place 4 filling in 31.
pub fn open_game() -> BrowserTab { open_morning(:bean, 1) }

// Dawn on a day, counted from 1, when the earlier days were kept by following the page's rounds.
pub fn open_morning(plant: Plant, day: Int, seed: Int = 1) -> BrowserTab {
  tab = open_saved(played(plant, day - 1, seed: seed))
  if day > 1 { tab.click(css("footer .honey")) }
  tab
}

// The last morning on the thistle of seed 77, which has eight aphids.
pub fn open_largest_day(pace: Pace) -> BrowserTab {
  tab = open_morning(:thistle, 4, seed: 77)
  tab.click(pace.title)
  tab
}

// The plan of one of the bean's days. Its first two days were kept with one lap for everyone.
pub fn open_plan(day: Int) -> BrowserTab {
  tab = open_morning(:bean, day)
  tab.click("Plan a round")
  tab
}

pub fn open_largest_plan() -> BrowserTab {
  tab = open_largest_day(:steady)
  tab.click("Plan a round")
  tab
}

// Collected, spilled, on aphids and made.
pub fn drop_counts(tab: BrowserTab) -> List<Text> { tab.texts(css(".drop-counts dd")) }

pub fn ant_position(tab: BrowserTab) -> F64 { position_of(tab, ".ant") }

// Where something is drawn, in places from the nest. Its transform begins "rotate(DEGREES)".
pub fn position_of(tab: BrowserTab, selector: Str) -> F64 {
  transform = tab.attribute(css(selector), "transform") else panic("it has no transform")
  (degrees, _) = transform["rotate(".size..].cut(')')
  ((degrees.to_float() else panic("its transform has another form")) - 180.0) / 30.0
}

pub fn wait_beats(count: Int) { wait(beat * count) }

// Walks on until the ant is drawn at the middle of a place, or just past it.
pub fn walk_to(tab: BrowserTab, place: Int) {
  for _ in 0..200 {
    if 0.0 <= ant_position(tab) - F64(place) < 0.4 { return }
    wait(beat / 4)
  }

  panic("the ant never came to place {place}")
}

pub fn knot_places(tab: BrowserTab) -> List<Int> {
  List
    .filled_by(12, place => Int(place))
    .filter(place => tab.count(css(".knot[transform^='rotate({180 + 30 * place}.00)']")) == 1)
}

pub fn advice_shown(tab: BrowserTab) -> Text { tab.texts(css(".advice")).join("") }

// What a screen reader hears while the ant waits to be told.
pub fn question(tab: BrowserTab) -> Text { tab.texts(css(".sr-only[role=status]")).join("") }

// How long each aphid can wait, in the order in which they came.
pub fn beats_left(tab: BrowserTab) -> List<Text> { tab.texts(css(".beats-left")) }

// The beats in each lap that the loom shows as finished.
pub fn finished_laps(tab: BrowserTab) -> List<Text> { tab.texts(css(".weft .beats")) }

// Holds a key down for two seconds.
pub fn hold(tab: BrowserTab, key: Str) {
  tab.key_down(key)
  for _ in 0..4 {
    wait(500ms)
    tab.key_repeat(key)
  }

  tab.key_up(key)
}

// Walks part of a lap, with these stops.
pub fn walk_as_far_as(tab: BrowserTab, end: Int, stops: [Int]) {
  for place in stops {
    walk_to(tab, place)
    tab.press("space")
    wait(beat / 2)
  }

  walk_to(tab, end)
}

// Walks a lap from the nest to its last place, and presses Space at each of the stops.
pub fn walk_lap(tab: BrowserTab, stops: [Int]) {
  walk_as_far_as(tab, 11, stops)

  // The lap ends on the next beat, or on the one after if she's still milking.
  wait(if stops.has(11) { beat * 5 / 4 } else { beat * 3 / 4 })
}

// Sets the ant walking from her nest, and walks these laps.
pub fn walk_laps(tab: BrowserTab, laps: [List<Int>]) {
  tab.press("space")
  for stops in laps { walk_lap(tab, stops) }
}

pub fn follow_knots(tab: BrowserTab, laps: Int) {
  tab.press("space")
  for _ in 0..laps { walk_lap(tab, knot_places(tab)) }
}

pub fn summary(tab: BrowserTab) -> Text { tab.texts(css(".summary > span")).join("") }

// Whether a click on the middle of a control would land on another, if the first went away.
pub fn is_over(tab: BrowserTab, control: Str, selector: Str) -> Bool {
  (top, under) = (tab.bounding_box(control), tab.bounding_box(css(selector)))
  under.x < top.x + top.width / 2.0 < under.x + under.width
    and under.y < top.y + top.height / 2.0 < under.y + under.height
}

// Where each aphid is drawn, in the order in which they came.
pub fn places(tab: BrowserTab) -> List<Int> {
  List.filled_by(tab.count(css(".aphid")), index => {
    position_of(tab, ".aphid.dye-{index} > g:first-child").round().to_int_clamped(0, 11)
  })
}

fn planned_names(tab: BrowserTab) -> List<Text> {
  tab.texts(css("tbody .who")).map(text => Text(text.cut(' ').0))
}

fn has_knot(tab: BrowserTab, name: Str, lap: Int) -> Bool {
  tab.attribute("{name}, lap {lap + 1}", "aria-pressed") == "true"
}

// The open plan's knots, as in "Pip, Moss / Pip".
pub fn plan_shown(tab: BrowserTab) -> Text {
  names = planned_names(tab)
  List
    .filled_by(
      tab.count(css("td.beats")),
      lap => names.filter(name => has_knot(tab, name, lap)).join(", "),
    )
    .join(" / ")
}

// Presses whatever makes the open plan into one that's written in that way.
pub fn make_plan(tab: BrowserTab, wanted: Str) {
  laps = wanted.split('/').list()
  while tab.count(css("td.beats")) < laps.size { tab.click("Add a lap") }
  while tab.count(css("td.beats")) > laps.size { tab.click("Remove a lap") }
  for name in planned_names(tab) {
    for lap, stops in laps {
      if has_knot(tab, name, lap) != stops.contains(name) { tab.click("{name}, lap {lap + 1}") }
    }
  }
}
