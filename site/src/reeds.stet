// The two instruments, in Web Audio. Each is one oscillator that's tongued and retuned for each
// note.
import browser
import ./harmony { Pitch }
import ./sounding { Tone }

pub type Reed {
  oscillator: OscillatorNode,
  breath: GainNode,
  brightness: BiquadFilterNode,
  growl: GainNode,
  loudness: F64,
  cutoff: F64,
}

// A clarinet is a cylinder that's closed at one end, so its even harmonics are faint.
pub fn clarinet(context: AudioContext, room: AudioNode) -> Reed {
  harmonics = [0.0, 1.0, 0.05, 0.55, 0.08, 0.28, 0.05, 0.11, 0.02, 0.04]
  reed = Reed(context, harmonics, loudness: 0.2, cutoff: 2600.0)
  reed.breath.connect(StereoPannerNode(context, pan: 0.3)).connect(room)
  wobble(context, 5.3, 3.0).connect(reed.oscillator.detune)
  reed
}

// A bassoon has a weak fundamental, and resonances near 480 and 1150 Hz whatever its note.
pub fn bassoon(context: AudioContext, room: AudioNode) -> Reed {
  harmonics = List.filled_by(28, n => if n < 2 { 0.5 * F64(n) } else { 1.0 / F64(n) })
  reed = Reed(context, harmonics, loudness: 0.2, cutoff: 1300.0)
  reed.breath
    .connect(BiquadFilterNode(context, type: :peaking, frequency: 480, q: 1.6, gain: 11))
    .connect(BiquadFilterNode(context, type: :peaking, frequency: 1150, q: 3, gain: 5))
    .connect(StereoPannerNode(context, pan: -0.3))
    .connect(room)
  wobble(context, 4.7, 6.0).connect(reed.oscillator.detune)
  reed
}

fn Reed.new(context: AudioContext, harmonics: [F64], loudness: F64, cutoff: F64) -> Reed {
  oscillator = OscillatorNode(context, periodic_wave: PeriodicWave(context, imag: harmonics))
  brightness = BiquadFilterNode(context, type: :lowpass, frequency: cutoff)
  throat = GainNode(context)
  breath = GainNode(context, gain: 0)
  growl = wobble(context, 27.0, 0.0)
  growl.connect(throat.gain)
  oscillator.connect(brightness).connect(throat).connect(breath)
  oscillator.start()
  Reed { oscillator, breath, brightness, growl, loudness, cutoff }
}

fn wobble(context: AudioContext, rate: F64, depth: F64) -> GainNode {
  oscillator = OscillatorNode(context, frequency: rate)
  amount = GainNode(context, gain: depth)
  oscillator.connect(amount)
  oscillator.start()
  amount
}

// The tone dies away by itself unless another follows, so none can stick if the page stalls.
pub fn Reed.play(self, tone: Tone, at: F64, seconds: F64, is_cross: Bool) {
  @breath.gain.cancel_scheduled_values(at)
  start = if tone.is_tied { at } else { @tongue(at) }

  // A tied tone is tuned too, since its note may have begun while the sound was off.
  @oscillator.frequency.set_value_at_time(frequency(tone.pitch), start)
  @breath.gain.set_target_at_time(@loudness, start, if tone.is_tied { 0.15 } else { 0.018 })
  @breath.gain.set_target_at_time(@loudness * 0.7, start + seconds * 0.35, seconds * 0.5)
  die_away(@breath, start + seconds)
  @brightness.frequency.set_target_at_time(
    if is_cross { @cutoff * 2.0 } else { @cutoff },
    start,
    0.04,
  )
  @growl.gain.set_target_at_time(if is_cross { 0.35 } else { 0.0 }, start, 0.03)
}

// Stops the reed for an instant to change its note, and returns when the new one can start.
fn Reed.tongue(self, at: F64) -> F64 {
  start = at + 0.025
  @breath.gain.set_target_at_time(0, at, 0.009)
  @brightness.frequency.set_target_at_time(@cutoff * 0.4, at, 0.009)
  start
}

pub fn Reed.hush(self, at: F64) { cut_off(@breath, at) }

// These are the two ways that a sound can end. The bell ends by them too.
pub fn die_away(volume: GainNode, end: F64) { volume.gain.set_target_at_time(0, end + 0.05, 0.09) }

pub fn cut_off(volume: GainNode, at: F64) {
  volume.gain.cancel_scheduled_values(at)
  volume.gain.set_target_at_time(0, at, 0.03)
}

pub fn frequency(pitch: Pitch) -> F64 { 440.0 * 2.0.pow(F64(pitch - 69) / 12.0) }

expect frequency(69) == 440.0 and frequency(57) == 220.0
expect frequency(60).to_fixed(2) == "261.63"
