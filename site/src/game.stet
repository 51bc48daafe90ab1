// The state of the game, and the moves that change it.
import ./bests
import ./cues
import ./harmony { is_peaceful }
import ./performance { Performance }
import ./pulse { Pulse, Tempo }
import ./scenes { Scene, scenes }
import ./scoring { outcome }
import ./settings { Pace }
import ./slip { slip_so_far }
import ./sounding { Sounding, sounding_at }
import ./speaker { Speaker }
import ./tunes

pub type Phase = ready | playing | paused | over | replaying

// A key or a pointer that's holding the button down.
pub type Grip = key(Text) | pointer(Int)

const count_in: u8 = 3
const lead_in: u8 = 4

// With nothing to react to, a playback can go this many beats a minute faster.
const playback_haste = 44

// The pulse's claims hold for each scene, at any pace and in its playback.
claim every scene in scenes {
  Tempo.of(playback_tempo(scene)) is not none
    and (every pace: Pace { Tempo.of(playing_tempo(scene, pace)) is not none })
}

pub var performance = Performance(tunes.quarrel)
pub var phase = Phase.ready

// The playhead is on `beat`, and the pulse says how far through it. It only has a beat of its own
// in a playback, so the note that's seen and heard is always the one that a wait would hold.
pub live beat = if @phase == :replaying { @playback_beat } else { @performance.beat }
pub var pulse = Pulse()
var playback_beat = 0

// A beat that the player has chosen in a review, to retake from.
pub var picked: Int? = none

var grips = Set<Grip>()

// Stars are judged against the quarrel that's showing, so the performance has to be of that one,
// and whole.
tested claim @performance.bassoon == tunes.quarrel.bassoon
  and @performance.clarinet.notes == tunes.quarrel.original.notes

tested claim @performance.is_over() == (@phase is :over | :replaying)

tested claim if @picked is some(from) {
  @performance.is_over() and 0 <= from < @performance.clarinet.beats()
}

pub live is_holding = @grips.size > 0
pub live is_rolling = @phase is :playing | :paused | :replaying
pub live is_reconciled = @performance.is_over() and is_peaceful(@performance.verdicts())
pub live is_stepping = @phase == :playing and settings.pace == :stepwise
live is_sounding = @phase is :playing | :replaying

pub live heard = if @is_sounding and not @performance.is_counting_in() {
  sounding_at(@performance, @beat)
} else {
  none
}

// The views only learn of a slip from here, so none of them can give it away during play.
pub live told_slip = if @phase is :paused | :over | :replaying {
  slip_so_far(tunes.quarrel, @performance)
} else {
  none
}

pub live retake_beat: Int? = if @picked is none { @told_slip?.beat } else { @picked }

live tempo = if @phase == :replaying {
  playback_tempo(tunes.scene)
} else {
  playing_tempo(tunes.scene, settings.pace)
}

live beat_seconds = 60.0 / @tempo

fn playing_tempo(of: Scene, pace: Pace) -> F64 { F64(of.tempo) * pace.speed }

fn playback_tempo(of: Scene) -> F64 { F64(of.tempo + playback_haste) }

pub fn choose(scene_index: Int) {
  tunes.choose(scene_index)
  open_quarrel()
}

pub fn deal_new_tunes() {
  tunes.deal_new()
  open_quarrel()
}

pub fn restore_usual_tunes() {
  tunes.restore_usual()
  open_quarrel()
}

fn open_quarrel() {
  Speaker.hush()
  @performance = Performance(tunes.quarrel)
  @picked = none
  cues.open_quarrel()
  enter(:ready)
}

pub fn start() { retake(0) }

pub fn pick(from: Int) { @picked = from }

pub fn retake(from: Int) {
  Speaker.hush()
  @picked = none
  @performance = if settings.pace == :stepwise {
    @performance.retake(from)
  } else {
    @performance.retake(from, count_in: count_in, lead_in: lead_in)
  }

  resume()
}

// This takes the current beat from its beginning, to give the player time to react. A bell that
// the pause cut short isn't struck again.
pub fn resume() {
  enter(:playing)
  @pulse = Pulse()
  sound_beat(may_ring: false)
}

pub fn pause() {
  match @phase {
    :playing => enter(:paused)
    :replaying => enter(:over)
    else => return
  }

  Speaker.hush()
}

pub fn replay(beats_of_silence: Int = 1) {
  enter(:replaying)
  @playback_beat = -beats_of_silence
  @pulse = Pulse()
}

fn enter(next: Phase) {
  @phase = next
  @grips = Set<Grip>()
}

// A press spends its wait at once, so that even a quick tap counts.
pub fn press(grip: Grip) {
  if @phase != :playing { return }
  if not @is_holding { @performance.wait() }
  @grips.add(grip)
}

pub fn release(grip: Grip) { @grips.swap_remove(grip) }

// An open menu takes the keys, so the page would never hear one come up.
pub fn release_keys() { @grips.retain(grip => grip is not :key(_)) }

pub fn take_back() {
  if @phase == :playing { @performance.take_back() }
}

pub fn step() {
  if not @is_stepping { return }
  @pulse = Pulse()
  next_beat()
}

fn next_beat() {
  if @phase == :playing { @performance.advance(@is_holding) } else { @playback_beat += 1 }

  if @beat < tunes.quarrel.bassoon.size {
    sound_beat()
  } else if @phase == :playing {
    finish()
  } else {
    enter(:over)
  }
}

fn finish() {
  bests.record(tunes.scene_index, outcome(tunes.quarrel, @performance.verdicts()).stars)
  if @is_reconciled { replay(beats_of_silence: 4) } else { enter(:over) }
}

fn sound_beat(may_ring: Bool = true) {
  if settings.is_muted { return }
  late = @pulse.fraction * @beat_seconds
  if @heard is some(heard) {
    seconds = if heard.is_last { 2.0 * @beat_seconds } else { @beat_seconds }
    resolves_sigh = heard.resolves_sigh and may_ring
    Speaker.play(Sounding { ..heard, resolves_sigh }, seconds, late)
  } else if @phase == :playing {
    Speaker.tick(late)
  }
}

task keep_time {
  run while @is_sounding and not @is_stepping

  var last_frame = await Window.next_frame()
  loop {
    now = await Window.next_frame()
    if @pulse.pass_frame(max(now - last_frame, 0.0), @tempo) { next_beat() }
    last_frame = now
  }
}

// A key that's let go in another window is never reported, and pausing lets go of them all.
task pause_when_away {
  loop {
    await Window.wait_for(["blur", "visibilitychange"])
    pause()
  }
}
