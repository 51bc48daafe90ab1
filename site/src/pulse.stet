// The music's pulse, which turns the time between frames into beats.

// A stutter that's longer than this slows the music, so that it doesn't cost the player a note.
const longest_frame_ms = 120.0

// In beats a minute.
pub type Tempo = F64 where 30.0 <= it <= 160.0

// `fraction` is how much of the current beat has gone by.
pub type Pulse { pub readonly fraction: F64 }
  claim 0.0 <= @fraction < 1.0

pub fn Pulse.new() -> Pulse { Pulse { fraction: 0.0 } }

// Returns whether the next beat has begun.
pub fn Pulse.pass_frame(edit self, frame_ms: F64, tempo: Tempo) -> Bool {
  require frame_ms >= 0.0

  // However long a frame is, it passes at most a third of a beat. So no beat is skipped.
  claim 0.0 <= beats_passed(old @fraction, @fraction, result) <= 1.0 / 3.0

  // At ten frames a second or more, the music keeps time.
  claim if frame_ms <= 100.0 {
    (beats_passed(old @fraction, @fraction, result) - frame_ms * tempo / 60_000.0).abs() <= 1e-12
  }

  @fraction += min(frame_ms, longest_frame_ms) / 1000.0 * tempo / 60.0
  if @fraction < 1.0 { return false }

  @fraction -= 1.0
  true
}

spec fn beats_passed(from: F64, to: F64, is_next_beat: Bool) -> F64 {
  if is_next_beat { 1.0 - from + to } else { to - from }
}
