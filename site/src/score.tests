import test_tabs { BoundingBox, BrowserTab, css, open_tab, wait }
import ./listening { Silence }
import ./playing { play_through, play_to, step_through, step_to }
import ./reading { is_in_view, is_on_beat, text_of }
import ./speaker { Speaker }

with test_tabs, Speaker = Silence {}

test "the cues point at the duet's waits, and move along with their notes" {
  tab = play_to(3)
  expect tab.count(css(".cue")) == 2
  expect text_of(tab, ".cue[data-beat='3'], .cue[data-beat='8']") == "wait | wait"
  tab.press("space")
  expect text_of(tab, ".cue[data-beat='3'], .cue[data-beat='9']") == "wait | wait"
}

test "the first scene stops showing its cues once it's won" {
  tab = play_through([3, 9])

  // A page can't reach the fake speaker while it unloads. app.tests reloads with the real one.
  tab.click("Stop playback")
  tab.reload()
  expect tab.count(css(".cue")) == 0
}

test "a later scene shows its cues when asked" {
  tab = open_tab("/?scene=3")
  expect tab.count(css(".cue")) == 0
  tab.click("Show cues")
  expect tab.texts(css(".cue")).sorted() == ["wait", "wait", "wait ×2"]
}

test "the bottom row shows what a wait would do, while there's one to spend" {
  tab = play_to(3)
  expect tab.is_visible("If you wait now") and tab.count(css(".preview .mark")) == 14
  expect tab.count(css(".preview .harmony")) == 9
  for (beat, name) in [(4, "sigh"), (11, "clash"), (13, "clash"), (15, "clash"), (16, "alone")] {
    expect tab.count(css(".preview [data-beat='{beat}'] .{name}")) == 1
  }

  tab.press("space")
  tab.press("space")
  expect not tab.is_visible("If you wait now") and tab.count(css(".preview")) == 0
}

fn is_in_line(one: BoundingBox, other: BoundingBox) -> Bool {
  (one.x + one.width / 2.0 - (other.x + other.width / 2.0)).abs() < 1.0
}

// The beat that each of these is centered on, going by the screen alone.
fn beats_on_screen(tab: BrowserTab, selector: Str) -> List<Int> {
  beats = tab.bounding_boxes(css(".beat"))
  tab.bounding_boxes(css(selector)).map(box => {
    beats.find_where(beat => is_in_line(box, beat)) else panic("{selector} is between two beats")
  })
}

test "each mark of the preview stands under the beat that it judges" {
  set_time_limit(120s)
  tab = step_to(3)
  expect beats_on_screen(tab, ".preview .harmony") == [3, 5, 6, 7, 8, 9, 10, 12, 14]
  expect beats_on_screen(tab, ".preview .sigh") == [4]
  expect beats_on_screen(tab, ".preview .clash") == [11, 13, 15]
  expect beats_on_screen(tab, ".preview .alone") == [16]

  lowest = tab.bounding_boxes(css(".note rect")).map(box => box.y + box.height).max()
  for mark in tab.bounding_boxes(css(".preview .mark")) {
    expect mark.y > (lowest else panic("no notes"))
  }
}

// The tune's fourth note is its first G, and its ninth is its first A.
fn expect_cues_over_g_and_a(tab: BrowserTab) {
  notes = tab.bounding_boxes(css(".clarinet .note text"))
  arrows = tab.bounding_boxes(css(".cue path"))
  for (arrow, note) in [(arrows[0], notes[3]), (arrows[1], notes[8])] {
    expect is_in_line(arrow, note) and 0.0 < note.y - (arrow.y + arrow.height) < note.height
  }
}

test "each cue stands over the note to wait on, before and after a wait" {
  set_time_limit(120s)
  tab = open_tab("/")

  // Otherwise the notes and the cues would be measured as they slide.
  tab.set_reduced_motion(true)
  expect beats_on_screen(tab, ".cue") == [3, 8]
  expect_cues_over_g_and_a(tab)

  tab.type("Pace", "Beat by beat")
  tab.click("Start")
  for key in ["right", "right", "right", "space"] { tab.press(key) }
  expect beats_on_screen(tab, ".cue") == [3, 9]
  expect_cues_over_g_and_a(tab)
}

test "the sounding beat's mark stays clear of the row's label, on any screen" {
  set_time_limit(120s)
  screen = each((320, 660), (390, 1000), (620, 1100), (1280, 800))
  tab = play_to(3)
  tab.resize(screen.0, screen.1)

  // The mark rolls toward the label, and is nearest as its beat ends.
  wait(400ms)
  expect is_on_beat(tab, 3)
  mark = tab.bounding_box(css(".preview [data-beat='3']"))
  label = tab.bounding_box(css(".playhead span"))
  expect label.x + label.width < mark.x
}

test "the playhead crosses the notes that are sounding, and higher notes are drawn higher" {
  set_time_limit(120s)
  tab = play_to(7)
  playhead = tab.bounding_box(css(".playhead"))
  for box in tab.bounding_boxes(css(".note.now rect, .beat.now")) {
    expect box.x - 10.0 < playhead.x + playhead.width < box.x + box.width + 10.0
  }

  // The tune begins E, C, D, G.
  notes = tab.bounding_boxes(css(".clarinet .note rect"))
  expect notes[3].y < notes[0].y < notes[2].y < notes[1].y
}

fn score_left(tab: BrowserTab) -> F64 { tab.bounding_box(css(".window > svg")).x }

test "on a phone, the third quarrel opens at its first note after the second was scrolled" {
  set_time_limit(120s)
  tab = open_tab("/?scene=2")
  tab.resize(390, 800)
  start = score_left(tab)
  tab.scroll_by(css(".window"), 400.0, 0.0)
  wait(1s)
  expect score_left(tab) < start
  tab.click(css(".scene:nth-child(3)"))
  expect score_left(tab) == start
}

test "whatever changes the score on a phone, its first note is in sight" {
  set_time_limit(120s)
  tab = open_tab("/")
  tab.resize(390, 800)
  var changes: List<Text> = []
  for scene in 2..=7 {
    changes.extend(["New tunes", css(".scene:nth-child({scene})")])
  }

  for change in changes + ["Start"] {
    tab.scroll_by(css(".window"), 400.0, 0.0)
    wait(1s)
    expect score_left(tab) < 0.0
    tab.click(change)
    expect 0.0 <= score_left(tab) < 390.0
  }
}

test "bars are in four for a march and three for a waltz, and each has its first beat's number" {
  set_time_limit(120s)
  (scene, length, bars) = each((1, 4, 5), (7, 3, 17))
  tab = open_tab("/?scene={scene}")
  firsts = List.filled_by(bars, bar => bar * length)
  expect tab.texts(css(".bar text")) == firsts.map(beat => "{beat + 1}")
  expect beats_on_screen(tab, ".bar text") == firsts

  beats = tab.bounding_boxes(css(".beat"))
  for bar, line in tab.bounding_boxes(css(".bar")) {
    expect line.x < beats[firsts[bar]].x
    if beats.get(firsts[bar] - 1) is some(before) { expect before.x + before.width < line.x }
  }
}

test "the score marks the slip, and comes to rest with it in view" {
  set_time_limit(120s)
  tab = step_through([7], address: "/?scene=7")
  expect text_of(tab, ".window .slip") == "Slip 28"
    and beats_on_screen(tab, ".window .slip") == [27]
  expect is_in_view(tab, ".window .slip")

  tab.resize(390, 800)
  tab.click("Play it back")
  wait(1s)
  expect not is_in_view(tab, ".window .slip")
  tab.click("Stop playback")
  expect is_in_view(tab, ".window .slip")

  tab.click(css(".scene:last-child"))
  expect tab.count(css(".slip")) == 0 and is_in_view(tab, "#beat-0")
}
