// The player's choices, which last across reloads.
import json { Json }
import storage

// The pace changes how long a beat lasts, and nothing else. A patient ant also waits, with the
// clock stopped, until she's told what to do about each aphid.
pub table Pace | title: Str    | beat_ms: F64 {
  patient      | "Wait for me" | 400.0
  slow         | "Slow"        | 800.0
  steady       | "Steady"      | 560.0
  brisk        | "Brisk"       | 380.0
}

data Settings { pace: Pace = :steady, has_sound: Bool = true }

Settings is Json

live saved = storage.slot("settings", Settings {})

pub live pace = @saved.value.pace
pub live has_sound = @saved.value.has_sound

pub fn set_pace(chosen: Pace) { @saved.change(it => it.pace = chosen) }

pub fn set_sound(is_on: Bool) { @saved.change(it => it.has_sound = is_on) }
