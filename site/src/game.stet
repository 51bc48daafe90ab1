// The performance and its phase, and the moves that change them. Each other kind of state has a
// file of its own, which these moves keep in step.
import ./bests
import ./cues
import ./harmony { is_peaceful }
import ./holding { Grip }
import ./metronome
import ./performance { Performance }
import ./pick
import ./playback
import ./scoring { outcome }
import ./settings
import ./slip { slip_so_far }
import ./sound
import ./sounding { sounding_at }
import ./tunes

pub type Phase = ready | playing | paused | over | replaying

pub var performance = Performance(tunes.quarrel)
pub var phase = Phase.ready

// Stars are judged against the quarrel that's showing, so the performance has to be of that one,
// and whole.
tested claim @performance.bassoon == tunes.quarrel.bassoon
  and @performance.clarinet.notes == tunes.quarrel.original.notes

tested claim @performance.is_over() == (@phase is :over | :replaying)

tested claim if pick.beat is some(picked) {
  @performance.is_over() and 0 <= picked < @performance.clarinet.beats()
}

// The playhead is on `beat`. It only has a beat of its own in a playback, so the note that's seen
// and heard is always the one that a wait would hold.
pub live beat = if @phase == :replaying { playback.beat } else { @performance.beat }

pub live is_rolling = @phase is :playing | :paused | :replaying
pub live is_reconciled = @performance.is_over() and is_peaceful(@performance.verdicts())
pub live is_stepping = @phase == :playing and settings.pace == :stepwise
live is_sounding = @phase is :playing | :replaying

pub live heard = if @is_sounding and not @performance.is_counting_in() {
  sounding_at(@performance, @beat)
} else {
  none
}

// The views only learn of a slip from here, so none of them can give it away during play.
pub live told_slip = if @phase is :paused | :over | :replaying {
  slip_so_far(tunes.quarrel, @performance)
} else {
  none
}

// The beat on which the player would take over, in the retake that a review offers.
pub live offered_takeover: Int? = if pick.beat is none { @told_slip?.beat } else { pick.beat }

// In beats. With no clock to get ready for, Beat by beat has neither.
live count_in: u8 = if settings.pace == :stepwise { 0 } else { 3 }
live lead_in: u8 = if settings.pace == :stepwise { 0 } else { 4 }

live tempo = if @phase == :replaying {
  metronome.playback_tempo(tunes.scene)
} else {
  metronome.playing_tempo(tunes.scene, settings.pace)
}

pub fn choose(scene_index: Int) {
  tunes.choose(scene_index)
  open_quarrel()
}

pub fn deal_new_tunes() {
  tunes.deal_new()
  open_quarrel()
}

pub fn restore_usual_tunes() {
  tunes.restore_usual()
  open_quarrel()
}

fn open_quarrel() {
  replace_performance(Performance(tunes.quarrel))
  cues.open_quarrel()
  enter(:ready)
}

pub fn start() {
  replace_performance(Performance(tunes.quarrel, count_in: @count_in))
  resume()
}

pub fn retake(takeover: Int) {
  replace_performance(@performance.retake(takeover, count_in: @count_in, lead_in: @lead_in))
  resume()
}

fn replace_performance(take next: Performance) {
  sound.stop()
  pick.clear()
  @performance = next
}

// This takes the current beat from its beginning, to give the player time to react. A bell that
// the pause cut short isn't struck again.
pub fn resume() {
  enter(:playing)
  metronome.begin_beat()
  sound_beat(may_ring: false)
}

pub fn pause() {
  match @phase {
    :playing => enter(:paused)
    :replaying => enter(:over)
    else => return
  }

  sound.stop()
}

pub fn replay(beats_of_silence: Int = 1) {
  enter(:replaying)
  playback.rewind(beats_of_silence)
  metronome.begin_beat()
}

fn enter(next: Phase) {
  @phase = next
  holding.end()
}

// A press spends its wait at once, so that even a quick tap counts. Without a grip, it's only a
// tap.
pub fn press(grip: Grip?) {
  if @phase != :playing { return }
  if not holding.is_on { @performance.wait() }
  if grip is some(held) { holding.grab(held) }
}

pub fn take_back() {
  if @phase == :playing { @performance.take_back() }
}

pub fn step() {
  if not @is_stepping { return }
  metronome.begin_beat()
  next_beat()
}

fn next_beat() {
  if @phase == :playing { @performance.advance(holding.is_on) } else { playback.advance() }

  if @beat < tunes.quarrel.bassoon.size {
    sound_beat()
  } else if @phase == :playing {
    finish()
  } else {
    enter(:over)
  }
}

fn finish() {
  bests.record(tunes.scene_index, outcome(tunes.quarrel, @performance.verdicts()).stars)
  if @is_reconciled { replay(beats_of_silence: 4) } else { enter(:over) }
}

fn sound_beat(may_ring: Bool = true) {
  if @heard is some(heard) {
    sound.play(heard, @tempo, may_ring)
  } else if @phase == :playing {
    sound.tick(@tempo)
  }
}

task keep_time {
  run while @is_sounding and not @is_stepping

  await metronome.run(() => @tempo, () => next_beat())
}

// A key that's let go in another window is never reported, and pausing ends the hold.
task pause_when_away {
  loop {
    await Window.wait_for(["blur", "visibilitychange"])
    pause()
  }
}
