// Helpers that open the page and play it. They count beats from 0.
import test_tabs { BrowserTab, becomes_true, css, open_blank_tab, open_tab, wait }
import ./reading { is_on_beat, text_of }
import ./settings { Pace }

// Starts the first scene, which has a beat a second, and plays to the middle of `beat`.
pub fn play_to(beat: Int) -> BrowserTab {
  tab = open_tab("/")
  tab.set_frame_rate(10)
  tab.click("Start")
  wait(3500ms + 1s * beat)
  tab
}

// Starts a scene beat by beat, and goes on to `beat` without a wait.
pub fn step_to(beat: Int, address: Str = "/") -> BrowserTab {
  tab = open_tab(address)
  tab.type("Pace", "Beat by beat")
  tab.click("Start")
  step_on(tab, beat, [])
  tab
}

// Plays the first scene to its end, with a tap on each of these beats.
pub fn play_through(taps: [Int]) -> BrowserTab {
  tab = play_to(0)
  for beat in 0..17 {
    if taps.has(beat) { tab.press("space") }
    wait(1s)
  }

  tab
}

// Plays the quarrel that's showing to its end, beat by beat, and waits wherever a cue says to.
pub fn follow_cues(tab: BrowserTab) {
  tab.type("Pace", "Beat by beat")
  if not tab.is_checked("Show cues") { tab.click("Show cues") }
  tab.click("Start")
  for beat in 0..tab.count(css(".beat")) {
    cue = text_of(tab, ".cue[data-beat='{beat}']")
    waits = if cue == "wait" { 1 } else { cue.strip_prefix("wait ×")?.to_int() else 0 }
    for _ in 0..waits { tab.press("space") }
    tab.press("right")
  }
}

// Goes through this many beats, beat by beat, with a tap on each that `taps` names. Both count from
// the beat that's sounding.
pub fn step_on(tab: BrowserTab, beats: Int, taps: [Int]) {
  for beat in 0..beats {
    for _ in 0..taps.count(tap => tap == beat) { tab.press("space") }
    tab.press("right")
  }
}

// Plays a scene to its review, beat by beat, with a tap on each of these beats.
pub fn step_through(taps: [Int], address: Str = "/") -> BrowserTab {
  tab = step_to(0, address: address)
  tab.set_frame_rate(10)
  step_on(tab, tab.count(css(".beat")), taps)
  tab
}

pub data Screen { width: Int, height: Int, has_touch: Bool = false }

pub const laptop = Screen { width: 1280, height: 800 }
pub const upright_phone = Screen { width: 390, height: 800, has_touch: true }
pub const sideways_phone = Screen { width: 844, height: 390, has_touch: true }

// The pace is saved beforehand, since choosing it would scroll to the options.
pub fn open_on(screen: Screen, scene: Int, pace: Pace = :stepwise) -> BrowserTab {
  tab = open_blank_tab()
  if screen.has_touch { tab.add_touch_screen() }
  tab.resize(screen.width, screen.height)
  tab.store(:local, "settings", "\{\"pace\":\"{pace.name}\"}")
  tab.visit("/?scene={scene}")
  tab.set_frame_rate(10)
  tab
}

// Taps Start, and lets any count-in go by.
pub fn tap_start(tab: BrowserTab) {
  tab.tap("Start")
  expect becomes_true(4s, () => is_on_beat(tab, 0))
}
