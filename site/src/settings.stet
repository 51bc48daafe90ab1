// The player's choices, which are kept in the browser.
import json { Json }
import storage
import ./speaker { Speaker }

pub table Pace | label: Str     | speed: F64 {
  stepwise     | "Beat by beat" | 1.0
  slow         | "Slow"         | 0.7
  normal       | "Normal"       | 1.0
  fast         | "Fast"         | 1.4
}

pub Pace is Json

data Settings { pace: Pace = :normal, is_muted: Bool = false }

Settings is Json

live saved = storage.slot("settings", Settings {})

pub live pace = @saved.value.pace
pub live is_muted = @saved.value.is_muted

pub fn set_pace(choice: Pace) { @saved.change(it => it.pace = choice) }

pub fn set_muted(is_silent: Bool) {
  @saved.change(it => it.is_muted = is_silent)

  // Some browsers only let sound begin during a click, so this one ticks.
  if is_silent { Speaker.hush() } else { Speaker.tick(0.0) }
}
