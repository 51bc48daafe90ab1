// Sends each beat to the speaker, in time with the metronome, unless the sound is off.
import ./metronome
import ./settings
import ./sounding { Sounding }
import ./speaker { Speaker }

pub fn play(heard: Sounding, tempo: F64, may_ring: Bool) {
  if settings.is_muted { return }
  seconds = if heard.is_last { 2.0 * beat_seconds(tempo) } else { beat_seconds(tempo) }
  resolves_sigh = heard.resolves_sigh and may_ring
  Speaker.play(Sounding { ..heard, resolves_sigh }, seconds, seconds_late(tempo))
}

pub fn tick(tempo: F64) {
  if not settings.is_muted { Speaker.tick(seconds_late(tempo)) }
}

pub fn stop() { Speaker.hush() }

fn beat_seconds(tempo: F64) -> F64 { 60.0 / tempo }

fn seconds_late(tempo: F64) -> F64 { metronome.pulse.fraction * beat_seconds(tempo) }
