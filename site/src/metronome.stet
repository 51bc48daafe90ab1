// The music's clock: how fast it goes, and how far it is through the current beat.
import ./pulse { Pulse, Tempo }
import ./scenes { Scene, scenes }
import ./settings { Pace }

// With nothing to react to, a playback can go this many beats a minute faster.
const playback_haste = 44

// The pulse's claims hold for each scene, at any pace and in its playback.
claim every scene in scenes {
  Tempo.of(playback_tempo(scene)) is not none
    and (every pace: Pace { Tempo.of(playing_tempo(scene, pace)) is not none })
}

pub var pulse = Pulse()

pub fn playing_tempo(of: Scene, pace: Pace) -> F64 { F64(of.tempo) * pace.speed }

pub fn playback_tempo(of: Scene) -> F64 { F64(of.tempo + playback_haste) }

pub fn begin_beat() { @pulse = Pulse() }

// Calls `next_beat` whenever a beat is up. The tempo may change from one frame to the next.
pub fn run(tempo: fn() -> F64, next_beat: fn()) {
  var last_frame = await Window.next_frame()
  loop {
    now = await Window.next_frame()
    if @pulse.pass_frame(max(now - last_frame, 0.0), tempo()) { next_beat() }
    last_frame = now
  }
}
