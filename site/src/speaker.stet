// All of the page's sound goes through this port, so that tests can listen in.
import browser
import random
import ./reeds { Reed, cut_off, die_away, frequency }
import ./sounding { Sounding }

// `late` is how many seconds ago the beat began.
pub port Speaker {
  tick(late: F64)
  play(sounding: Sounding, seconds: F64, late: F64)
  hush()
}

// A beat is only noticed at the next frame. Sounding each one this long after it began evens that
// out.
const lag = 0.02

data Band { context: AudioContext, room: GainNode, bassoon: Reed, clarinet: Reed }

// A browser allows sound only after a click or a key press, so the band waits for its first note.
var seated: Band? = none

// A tick or a bell that may still be sounding. Its damper only ever closes, so it can't come back.
data Ping { damper: GainNode, end: F64 }

var pings: List<Ping> = []

pub data Synthesizer {}

pub Synthesizer is Speaker {
  fn tick(self, late: F64) {
    band = wake() else return
    band.ping(1100.0, 0.2, band.time(late), 0.07)
  }

  fn play(self, sounding: Sounding, seconds: F64, late: F64) {
    band = wake() else return
    at = band.time(late)
    is_cross = sounding.verdict == :clash
    band.bassoon.play(sounding.bassoon, at, seconds, is_cross)

    if sounding.clarinet is some(tone) {
      band.clarinet.play(tone, at, seconds, is_cross)
      if sounding.resolves_sigh {
        band.ping(frequency(tone.pitch) * 2.0, 0.09, at, 1.6)
        band.ping(frequency(tone.pitch) * 4.0, 0.04, at + 0.1, 1.2)
      }
    } else {
      // A beat can end early, so the clarinet's last note isn't left to die away by itself.
      band.clarinet.hush(at)
    }

    sustain_pings(at, seconds)
  }

  fn hush(self) {
    band = speaker.seated else return
    band.bassoon.hush(band.context.current_time)
    band.clarinet.hush(band.context.current_time)
    hush_pings(band.context.current_time)
  }
}

// Like the reeds, they last through this beat, and then die away unless another follows.
fn sustain_pings(at: F64, seconds: F64) {
  @pings.retain(ping => ping.end > at)
  for ping in @pings {
    ping.damper.gain.cancel_scheduled_values(at)
    die_away(ping.damper, at + seconds)
  }
}

fn hush_pings(at: F64) {
  for ping in @pings { cut_off(ping.damper, at) }
  @pings.clear()
}

fn wake() -> Band? {
  if @seated is none and window.supports("AudioContext") { @seated = Band(AudioContext()) }
  if @seated is some(band) and band.context.state != :running { rouse(band.context) }
  @seated
}

// A phone suspends sound when a call comes in. If it refuses to go on, the next note asks again.
action rouse(context: AudioContext) {
  restart if running

  await context.resume() catch _ {}
}

fn Band.new(context: AudioContext) -> Band {
  room = GainNode(context)
  limiter = DynamicsCompressorNode(context, threshold: -8, knee: 6, ratio: 12)
  echo = ConvolverNode(context, buffer: hall_echo(context))
  room.connect(limiter).connect(context.destination)
  room.connect(echo).connect(GainNode(context, gain: 0.45)).connect(limiter)
  Band {
    context,
    room,
    bassoon: reeds.bassoon(context, room),
    clarinet: reeds.clarinet(context, room),
  }
}

// Noise that dies away sounds like a small hall.
fn hall_echo(context: AudioContext) -> AudioBuffer {
  length = (context.sample_rate * 1.4).to_int_clamped(1, 1_000_000)
  buffer = context.create_buffer(2, length, context.sample_rate)
  var rng = random.new(1)
  for channel in 0..2 {
    samples =
      List.filled_by(length, i => F32((rng.float() - 0.5) * (1.0 - F64(i) / F64(length)).pow(4.0)))
    buffer.copy_to_channel(samples, channel)
  }

  buffer
}

fn Band.time(self, late: F64) -> F64 { @context.current_time + max(lag - late, 0.0) }

fn Band.ping(self, hertz: F64, loudness: F64, at: F64, seconds: F64) {
  bell = OscillatorNode(@context, frequency: hertz)
  volume = GainNode(@context, gain: 0)
  volume.gain.set_value_at_time(loudness, at)
  volume.gain.exponential_ramp_to_value_at_time(0.0005, at + seconds)
  bell.connect(volume).connect(add_damper(@context, at + seconds)).connect(@room)
  bell.start(at)
  bell.stop(at + seconds)
}

fn add_damper(context: AudioContext, end: F64) -> GainNode {
  damper = GainNode(context)
  @pings.push(Ping { damper, end })
  damper
}
