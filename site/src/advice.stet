// What the page tells the player during the day.
import ./aphid { place_count }
import ./forecast { longest_lap, spare_beats }
import ./names { name }
import ./season { Season }

// Who has come today, and what the page has verified.
pub fn morning_news(season: Season) -> Text {
  aphids = season.garden.scene.aphids
  laps = season.garden.known_round.laps.size.with_noun("lap", "laps")
  promise = "A round of {laps} can keep the herd from spilling."
  if season.day() == 1 {
    return "Milk each aphid before her count runs out. {promise} Find a round, and walk it twice."
  }

  newest = aphids.size - 1
  "{name(newest)} has joined the herd, and fills in {aphids[newest].filling_time} beats. {promise}"
}

// What a player who can't see the picture needs to know about the aphid beside the ant.
pub fn question(season: Season) -> Text {
  scene = season.garden.scene
  index = scene.within_reach() else return ""
  aphid = scene.aphids[index]
  knot = if season.guide() is some(guide) and guide.stops.has(aphid.place) {
    ", and has a knot"
  } else {
    ""
  }

  "{name(index)} can wait {aphid.beats_left().with_noun("beat", "beats")}{knot}. Milk or pass?"
}

pub type Tone = plain | hopeful | worried

pub data Advice { tone: Tone, text: Text }

pub fn advice(season: Season) -> Advice {
  if season.guide() is some(guide) {
    laps = guide.laps_to_go.with_noun("more lap", "more laps")
    return Advice {
      tone: :hopeful,
      text: "This round will hold. Stop at just the gold knots for {laps} to keep it.",
    }
  }

  if is_mired(season) {
    return Advice {
      tone: :worried,
      text: "Sticky stems make long laps, and long laps make more spills. Skip a slow aphid to catch up, or call the rain.",
    }
  }

  if latest_to_spill(season) is some(index) {
    scene = season.garden.scene
    state = match scene.stickiness[scene.aphids[index].splash_place()] {
      0 => "is clean again"
      1 => "costs a beat on the next crossing"
      else => "costs a beat on each of the next two crossings"
    }

    return Advice { tone: :worried, text: "{name(index)} spilled. The sticky place {state}." }
  }

  Advice { tone: :plain, text: arithmetic(season) }
}

// Whether each of the last two laps had both a spill and a sticky place.
fn is_mired(season: Season) -> Bool {
  laps = season.laps
  laps.size >= 2 and laps[laps.size - 2..].all(lap => not lap.spills.is_empty() and lap.wades > 0)
}

// The aphid who spilled last, if that was on this lap or the one before.
fn latest_to_spill(season: Season) -> Int? {
  place = try (season.lap.spills.last() else season.laps.last()?.spills.last())
  season.garden.scene.aphids.find_where(aphid => aphid.place == place)
}

fn arithmetic(season: Season) -> Text {
  scene = season.garden.scene
  stops = spare_beats(scene)
  sum =
    "A lap is {place_count} beats, plus one for each stop. {name(0)} fills in {longest_lap(scene)},"
  if scene.aphids.size <= stops { return "{sum} so there's time to milk everyone." }
  "{sum} so only {stops} stops fit, and the slow ones must take turns."
}
