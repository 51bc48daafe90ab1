// The state of the game, and the moves that change it.
import router
import storage
import ./composer { compose }
import ./harmony { is_peaceful }
import ./performance { Performance }
import ./progress { Progress }
import ./scenes { scenes }
import ./scoring { outcome }
import ./settings
import ./sounding { sounding_at }
import ./speaker { Speaker }

pub type Phase = ready | playing | paused | over | replaying

// A key or a pointer that's holding the button down.
pub type Grip = key(Text) | pointer(Int)

// Everyone starts with the same tunes.
const house_seed = 11
const count_in: u8 = 3

// With nothing to react to, a playback can go this many beats a minute faster.
const playback_haste = 44

// A stutter that's longer than this slows the music, so that it doesn't cost the player a note.
const longest_frame_ms = 120.0

pub var scene_index = (number_in_address("scene") else 1).clamp(1, scenes.size) - 1
pub live scene = scenes[@scene_index]
pub var quarrel = compose(@scene.recipe, number_in_address("tunes") else house_seed)
pub var performance = Performance(@quarrel)
pub var phase = Phase.ready

// Where the playhead is, in beats.
pub var position = 0.0

var grips = Set<Grip>()

live saved = storage.slot("progress", Progress {})

pub var shows_cues = is_learning()

pub live is_holding = @grips.size > 0
pub live is_rolling = @phase is :playing | :paused | :replaying
pub live is_reconciled = @performance.is_over() and is_peaceful(@performance.verdicts())
pub live is_stepping = @phase == :playing and settings.pace == :stepwise
live is_sounding = @phase is :playing | :replaying
pub live beat = @position.floor().to_int() else panic("the playhead is finite")
pub live heard = if @is_sounding { sounding_at(@performance, @beat) } else { none }

live tempo = if @phase == :replaying {
  F64(@scene.tempo + playback_haste)
} else {
  F64(@scene.tempo) * settings.pace.speed
}

live beat_seconds = 60.0 / @tempo

pub fn best_stars(index: Int) -> Int { @saved.value.stars(index) }

// The first scene shows its cues until the player has won a star there.
fn is_learning() -> Bool { @scene_index == 0 and best_stars(0) == 0 }

pub fn toggle_cues() { @shows_cues = not @shows_cues }

fn number_in_address(name: Str) -> Int? { (try router.query(name)).to_int() }

// The address names the quarrel, so that it outlasts a reload and can be sent to a friend.
pub fn choose(index: Int, seed: Int = house_seed) {
  Speaker.hush()
  @scene_index = index
  @quarrel = compose(@scene.recipe, seed)
  @performance = Performance(@quarrel)
  @position = 0.0
  @shows_cues = is_learning()
  enter(:ready)
  router.replace("?scene={index + 1}&tunes={seed}")
}

// Two seeds can give the same short tune.
pub fn deal_new_tunes() {
  before = @quarrel
  while @quarrel == before { choose(@scene_index, seed: Random.below(1_000_000)) }
}

pub fn start() {
  Speaker.hush()
  @performance =
    Performance(@quarrel, count_in: if settings.pace == :stepwise { 0 } else { count_in })
  resume()
}

// This takes the current beat from its beginning, to give the player time to react.
pub fn resume() {
  enter(:playing)
  @position = F64(@performance.beat)
  sound_beat()
}

pub fn pause() {
  match @phase {
    :playing => enter(:paused)
    :replaying => enter(:over)
    else => return
  }

  Speaker.hush()
}

pub fn replay(beats_of_silence: F64 = 1.0) {
  enter(:replaying)
  @position = -beats_of_silence
}

fn enter(next: Phase) {
  @phase = next
  @grips = Set<Grip>()
}

// A press spends its wait at once, so that even a quick tap counts.
pub fn press(grip: Grip) {
  if @phase != :playing { return }
  if not @is_holding { @performance.wait() }
  @grips.add(grip)
}

pub fn release(grip: Grip) { @grips.swap_remove(grip) }

pub fn step() {
  if not @is_stepping { return }
  @position = F64(@beat + 1)
  next_beat()
}

fn next_beat() {
  if @phase == :playing { @performance.advance(@is_holding) }

  if @beat < @quarrel.bassoon.size {
    sound_beat()
  } else if @phase == :playing {
    finish()
  } else {
    enter(:over)
  }
}

fn finish() {
  index = @scene_index
  stars = outcome(@quarrel, @performance.verdicts()).stars
  @saved.change(it => it.record(index, stars))
  if @is_reconciled { replay(beats_of_silence: 4.0) } else { enter(:over) }
}

fn sound_beat() {
  if settings.is_muted { return }
  late = (@position - F64(@beat)) * @beat_seconds
  if @heard is some(heard) {
    Speaker.play(heard, if heard.is_last { 2.0 * @beat_seconds } else { @beat_seconds }, late)
  } else if @phase == :playing {
    Speaker.tick(late)
  }
}

task keep_time {
  run while @is_sounding and not @is_stepping

  var last_frame = await Window.next_frame()
  loop {
    now = await Window.next_frame()
    last_beat = @beat
    @position += min(now - last_frame, longest_frame_ms) / 1000.0 / @beat_seconds
    last_frame = now
    if @beat > last_beat { next_beat() }
  }
}

// A key that's let go in another window is never reported, and pausing lets go of them all.
task pause_when_away {
  loop {
    await Window.wait_for(["blur", "visibilitychange"])
    pause()
  }
}
