// A speaker that makes no sound, and helpers that tell what it was asked to play.
import ./keys { note_name }
import ./sounding { Sounding, Tone }
import ./speaker { Speaker }

pub data Silence {}

pub Silence is Speaker {
  fn tick(self, _late: F64) {}
  fn play(self, _sounding: Sounding, _seconds: F64, _late: F64) {}
  fn hush(self) {}
}

pub fn played() -> List<Sounding> { Speaker.play.calls.map(call => call.args.sounding) }

// What the clarinet has played, after the first `skipped` beats that were heard.
pub fn clarinet_since(skipped: Int) -> Text {
  spell(played()[skipped..].filter_map(heard => heard.clarinet))
}

pub fn bassoon_since(skipped: Int) -> Text {
  spell(played()[skipped..].map(heard => heard.bassoon))
}

fn spell(tones: [Tone]) -> Text {
  tones.map(tone => if tone.is_tied { "-" } else { note_name(tone.pitch) }).join(" ")
}
