// Helpers that read the page back. The first scene's duet has a wait on beats 4 and 10:
//
//   beat      0 1 2 3 4 5 6 7 8 9 10 11 12 13 14 15 16
//   duet      E C D G - F G E C A -  G  A  C  D  B  C
//   rushed    E C D G F G E C A G A  C  D  B  C
//   bassoon   C E G B A - E G A - E  G  F  A  G  G  C
import test_tabs { BrowserTab, css, open_tab, wait }
import ./harmony { Verdict }
import ./keys { note_name }
import ./sounding { Sounding }
import ./speaker { Speaker }

pub const rushed = ".....x.x.xxx.xx__"
pub const restored = "....s.....s......"

pub table letter(verdict: Verdict) -> Text {
  :harmony => "."
  :sigh    => "s"
  :clash   => "x"
  :alone   => "_"
}

// A letter for each beat that's drawn.
pub fn drawn_verdicts(tab: BrowserTab) -> Text {
  read_letters(tab, (beat, name) => ".beat.{name}[data-beat='{beat}']")
}

// A letter for each mark of the row "If you wait now", and a space for each beat that has none.
pub fn drawn_outlook(tab: BrowserTab) -> Text {
  read_letters(tab, (beat, name) => ".outlook [data-beat='{beat}'] .{name}")
}

// A letter for each place on the map.
pub fn mapped_verdicts(tab: BrowserTab) -> Text {
  read_letters(tab, (beat, name) => ".map [data-beat='{beat}'] .mark.{name}")
}

fn read_letters(tab: BrowserTab, selector: fn(Int, Str) -> Text) -> Text {
  var row = ""
  for beat in 0..tab.count(css(".beat")) {
    found = Verdict.all.first_where(verdict => tab.count(css(selector(beat, verdict.name))) == 1)
    row.add(found.map(verdict => letter(verdict)) else " ")
  }

  row
}

pub fn drawn_notes(tab: BrowserTab, voice: Str) -> Text {
  tab.texts(css(".{voice} .note text")).join(" ")
}

pub fn text_of(tab: BrowserTab, selector: Str) -> Text { tab.texts(css(selector)).join(" | ") }

// What the clarinet has played, after the first `skipped` beats that were heard.
pub fn clarinet_since(skipped: Int) -> Text {
  tones = Speaker.play.calls[skipped..].filter_map(call => call.args.sounding.clarinet)
  tones.map(tone => if tone.is_tied { "-" } else { note_name(tone.pitch) }).join(" ")
}

pub fn figures(tab: BrowserTab) -> Text { text_of(tab, "#waits, #points") }

pub fn stars(tab: BrowserTab) -> Int { tab.count(css(".review .won")) }

// Starts the first scene, which has a beat a second, and plays to the middle of `beat`.
pub fn play_to(beat: Int) -> BrowserTab {
  tab = open_tab("/")
  tab.set_frame_rate(10)
  tab.click("Start")
  wait(3500ms + 1s * beat)
  tab
}

// Starts a scene beat by beat, and goes on to `beat` without a wait.
pub fn step_to(beat: Int, address: Str = "/") -> BrowserTab {
  tab = open_tab(address)
  tab.type("Pace", "Beat by beat")
  tab.click("Start")
  for _ in 0..beat { tab.press("right") }
  tab
}

pub data Silence {}

pub Silence is Speaker {
  fn tick(self, _late: F64) {}
  fn play(self, _sounding: Sounding, _seconds: F64, _late: F64) {}
  fn hush(self) {}
}

// Plays the first scene to its end, with a tap on each of these beats.
pub fn play_through(taps: [Int]) -> BrowserTab {
  tab = play_to(0)
  for beat in 0..17 {
    if taps.has(beat) { tab.press("space") }
    wait(1s)
  }

  tab
}

// Plays the quarrel that's showing to its end, beat by beat, and waits wherever a cue says to.
pub fn follow_cues(tab: BrowserTab) {
  tab.type("Pace", "Beat by beat")
  if not tab.is_checked("Show cues") { tab.click("Show cues") }
  tab.click("Start")
  for beat in 0..tab.count(css(".beat")) {
    cue = text_of(tab, ".cue[data-beat='{beat}']")
    waits = if cue == "wait" { 1 } else { cue.strip_prefix("wait ×")?.to_int() else 0 }
    for _ in 0..waits { tab.press("space") }
    tab.press("right")
  }
}

// Goes through this many beats, beat by beat, with a tap on each that `taps` names. Both count from
// the beat that's sounding.
pub fn step_on(tab: BrowserTab, beats: Int, taps: [Int]) {
  for beat in 0..beats {
    for _ in 0..taps.count(tap => tap == beat) { tab.press("space") }
    tab.press("right")
  }
}

// Plays a scene to its review, beat by beat, with a tap on each of these beats.
pub fn step_through(taps: [Int], address: Str = "/") -> BrowserTab {
  tab = step_to(0, address: address)
  tab.set_frame_rate(10)
  step_on(tab, tab.count(css(".beat")), taps)
  tab
}

// Whether all of this is within the part of the score that shows.
pub fn is_in_view(tab: BrowserTab, selector: Str) -> Bool {
  (box, window) = (tab.bounding_box(css(selector)), tab.bounding_box(css(".window")))
  window.x <= box.x and box.x + box.width <= window.x + window.width
}
