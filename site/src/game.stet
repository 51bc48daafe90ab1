// The state of the game, and the moves that change it.
import router
import storage
import ./composer { compose }
import ./harmony { is_peaceful }
import ./performance { Performance }
import ./progress { Progress, read_progress }
import ./pulse { Pulse, Tempo }
import ./scenes { Scene, scenes }
import ./scoring { StarCount, outcome }
import ./settings { Pace }
import ./slip { slip_so_far }
import ./sounding { Sounding, sounding_at }
import ./speaker { Speaker }

pub type Phase = ready | playing | paused | over | replaying

// A key or a pointer that's holding the button down.
pub type Grip = key(Text) | pointer(Int)

// Everyone starts with the same tunes.
const house_seed = 11
const count_in: u8 = 3
const lead_in: u8 = 4

// With nothing to react to, a playback can go this many beats a minute faster.
const playback_haste = 44

// The pulse's claims hold for each scene, at any pace and in its playback.
claim every scene in scenes {
  Tempo.of(playback_tempo(scene)) is not none
    and (every pace: Pace { Tempo.of(playing_tempo(scene, pace)) is not none })
}

pub var scene_index = (number_in_address("scene") else 1).clamp(1, scenes.size) - 1
pub live scene = scenes[@scene_index]

// Each scene has a seed of its own, which only change_tunes changes.
var seeds = List.filled_by(scenes.size, index => {
  if index == @scene_index { number_in_address("tunes") else house_seed } else { house_seed }
})

live seed = @seeds[@scene_index]
pub live quarrel = compose(@scene.recipe, @seed)
pub var performance = Performance(@quarrel)
pub var phase = Phase.ready

// The playhead is on `beat`, and the pulse says how far through it. It only has a beat of its own
// in a playback, so the note that's seen and heard is always the one that a wait would hold.
pub live beat = if @phase == :replaying { @playback_beat } else { @performance.beat }
pub var pulse = Pulse()
var playback_beat = 0

// A beat that the player has chosen in a review, to retake from.
pub var picked: Int? = none

var grips = Set<Grip>()

live saved = storage.slot("progress", Progress {}, from_text: read_progress)

pub var shows_cues = is_learning()
var has_set_cues = false

// Stars are judged against `quarrel`, so the performance has to be of that one, and whole.
tested claim @performance.bassoon == @quarrel.bassoon
  and @performance.clarinet.notes == @quarrel.original.notes

tested claim @performance.is_over() == (@phase is :over | :replaying)

tested claim if @picked is some(from) {
  @performance.is_over() and 0 <= from < @performance.clarinet.beats()
}

// Another seed can give the usual tunes too.
pub live has_usual_tunes = @seed == house_seed or @quarrel == compose(@scene.recipe, house_seed)

pub live is_holding = @grips.size > 0
pub live is_rolling = @phase is :playing | :paused | :replaying
pub live is_reconciled = @performance.is_over() and is_peaceful(@performance.verdicts())
pub live is_stepping = @phase == :playing and settings.pace == :stepwise
live is_sounding = @phase is :playing | :replaying

pub live heard = if @is_sounding and not @performance.is_counting_in() {
  sounding_at(@performance, @beat)
} else {
  none
}

// The views only learn of a slip from here, so none of them can give it away during play.
pub live told_slip = if @phase is :paused | :over | :replaying {
  slip_so_far(@quarrel, @performance)
} else {
  none
}

pub live retake_beat: Int? = if @picked is none { @told_slip?.beat } else { @picked }

live tempo = if @phase == :replaying {
  playback_tempo(@scene)
} else {
  playing_tempo(@scene, settings.pace)
}

live beat_seconds = 60.0 / @tempo

fn playing_tempo(of: Scene, pace: Pace) -> F64 { F64(of.tempo) * pace.speed }

fn playback_tempo(of: Scene) -> F64 { F64(of.tempo + playback_haste) }

pub fn best_stars(index: Int) -> StarCount { @saved.value.stars(index) }

// The first scene opens with its cues showing, until the player has won a star there.
fn is_learning() -> Bool { @scene_index == 0 and best_stars(0) == 0 }

pub fn toggle_cues() {
  @shows_cues = not @shows_cues
  @has_set_cues = true
}

fn number_in_address(name: Str) -> Int? { (try router.query(name)).to_int() }

// The address names the quarrel, so that it outlasts a reload and can be sent to a friend.
pub fn choose(index: Int) {
  Speaker.hush()
  @scene_index = index
  @performance = Performance(@quarrel)
  @picked = none
  if not @has_set_cues { @shows_cues = is_learning() }
  enter(:ready)
  router.replace("?scene={index + 1}&tunes={@seed}")
}

fn change_tunes(new_seed: Int) {
  @seeds[@scene_index] = new_seed
  choose(@scene_index)
}

// Two seeds can give the same short tune.
pub fn deal_new_tunes() {
  before = @quarrel
  while @quarrel == before { change_tunes(Random.below(1_000_000)) }
}

pub fn restore_usual_tunes() { change_tunes(house_seed) }

pub fn start() { retake(0) }

pub fn pick(from: Int) { @picked = from }

pub fn retake(from: Int) {
  Speaker.hush()
  @picked = none
  @performance = if settings.pace == :stepwise {
    @performance.retake(from)
  } else {
    @performance.retake(from, count_in: count_in, lead_in: lead_in)
  }

  resume()
}

// This takes the current beat from its beginning, to give the player time to react. A bell that
// the pause cut short isn't struck again.
pub fn resume() {
  enter(:playing)
  @pulse = Pulse()
  sound_beat(may_ring: false)
}

pub fn pause() {
  match @phase {
    :playing => enter(:paused)
    :replaying => enter(:over)
    else => return
  }

  Speaker.hush()
}

pub fn replay(beats_of_silence: Int = 1) {
  enter(:replaying)
  @playback_beat = -beats_of_silence
  @pulse = Pulse()
}

fn enter(next: Phase) {
  @phase = next
  @grips = Set<Grip>()
}

// A press spends its wait at once, so that even a quick tap counts.
pub fn press(grip: Grip) {
  if @phase != :playing { return }
  if not @is_holding { @performance.wait() }
  @grips.add(grip)
}

pub fn release(grip: Grip) { @grips.swap_remove(grip) }

// An open menu takes the keys, so the page would never hear one come up.
pub fn release_keys() { @grips.retain(grip => grip is not :key(_)) }

pub fn take_back() {
  if @phase == :playing { @performance.take_back() }
}

pub fn step() {
  if not @is_stepping { return }
  @pulse = Pulse()
  next_beat()
}

fn next_beat() {
  if @phase == :playing { @performance.advance(@is_holding) } else { @playback_beat += 1 }

  if @beat < @quarrel.bassoon.size {
    sound_beat()
  } else if @phase == :playing {
    finish()
  } else {
    enter(:over)
  }
}

fn finish() {
  index = @scene_index
  stars = outcome(@quarrel, @performance.verdicts()).stars
  @saved.change(it => it.record(index, stars))
  if @is_reconciled { replay(beats_of_silence: 4) } else { enter(:over) }
}

fn sound_beat(may_ring: Bool = true) {
  if settings.is_muted { return }
  late = @pulse.fraction * @beat_seconds
  if @heard is some(heard) {
    seconds = if heard.is_last { 2.0 * @beat_seconds } else { @beat_seconds }
    resolves_sigh = heard.resolves_sigh and may_ring
    Speaker.play(Sounding { ..heard, resolves_sigh }, seconds, late)
  } else if @phase == :playing {
    Speaker.tick(late)
  }
}

task keep_time {
  run while @is_sounding and not @is_stepping

  var last_frame = await Window.next_frame()
  loop {
    now = await Window.next_frame()
    if @pulse.pass_frame(max(now - last_frame, 0.0), @tempo) { next_beat() }
    last_frame = now
  }
}

// A key that's let go in another window is never reported, and pausing lets go of them all.
task pause_when_away {
  loop {
    await Window.wait_for(["blur", "visibilitychange"])
    pause()
  }
}
