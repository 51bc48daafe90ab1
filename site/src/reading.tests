// Helpers that read the page back. All of the tests' helpers count beats from 0, and the page
// counts them from 1. In the first scene's duet, the clarinet waits on beats 3 and 9:
//
//   beat      0 1 2 3 4 5 6 7 8 9 10 11 12 13 14 15 16
//   duet      E C D G - F G E C A -  G  A  C  D  B  C
//   rushed    E C D G F G E C A G A  C  D  B  C
//   bassoon   C E G B A - E G A - E  G  F  A  G  G  C
import test_tabs { BrowserTab, css }
import ./harmony { Verdict }

pub const rushed = ".....x.x.xxx.xx__"
pub const restored = "....s.....s......"

pub table letter(verdict: Verdict) -> Text {
  :harmony => "."
  :sigh    => "s"
  :clash   => "x"
  :alone   => "_"
}

// A letter for each beat that's drawn.
pub fn drawn_verdicts(tab: BrowserTab) -> Text {
  read_letters(tab, (beat, name) => ".beat.{name}[data-beat='{beat}']")
}

// A letter for each mark of the row "If you wait now", and a space for each beat that has none.
pub fn drawn_preview(tab: BrowserTab) -> Text {
  read_letters(tab, (beat, name) => ".preview [data-beat='{beat}'] .{name}")
}

// A letter for each place on the map.
pub fn mapped_verdicts(tab: BrowserTab) -> Text {
  read_letters(tab, (beat, name) => ".map [data-beat='{beat}'] .mark.{name}")
}

fn read_letters(tab: BrowserTab, selector: fn(Int, Str) -> Text) -> Text {
  var row = ""
  for beat in 0..tab.count(css(".beat")) {
    found = Verdict.all.first_where(verdict => tab.count(css(selector(beat, verdict.name))) == 1)
    row.add(found.map(verdict => letter(verdict)) else " ")
  }

  row
}

pub fn drawn_notes(tab: BrowserTab, voice: Str) -> Text {
  tab.texts(css(".{voice} .note text")).join(" ")
}

pub fn text_of(tab: BrowserTab, selector: Str) -> Text { tab.texts(css(selector)).join(" | ") }

pub fn is_on_beat(tab: BrowserTab, beat: Int) -> Bool {
  tab.count(css(".beat.now[data-beat='{beat}']")) == 1
}

pub fn figures(tab: BrowserTab) -> Text { text_of(tab, "#waits, #points") }

pub fn stars(tab: BrowserTab) -> Int { tab.count(css(".review .won")) }

// Whether all of this is within the part of the score that shows.
pub fn is_in_view(tab: BrowserTab, selector: Str) -> Bool {
  (box, window) = (tab.bounding_box(css(selector)), tab.bounding_box(css(".window")))
  window.x <= box.x and box.x + box.width <= window.x + window.width
}
