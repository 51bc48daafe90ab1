import test_tabs { BrowserTab, css, open_tab, wait }
import ./listening { Silence }
import ./playing { play_to, step_on, step_through, step_to }
import ./reading { drawn_verdicts, is_in_view, mapped_verdicts, rushed }
import ./speaker { Speaker }

with test_tabs, Speaker = Silence {}

fn place(beat: Int) -> Text { css(".place[data-beat='{beat}']") }

fn marked(tab: BrowserTab, mark: Str) -> Text? {
  selector = css(".place.{mark}")
  if tab.count(selector) == 0 { none } else { tab.attribute(selector, "data-beat") }
}

// Where `part` begins and ends within `whole`, in beats.
fn beats_covered(tab: BrowserTab, part: Str, whole: Str) -> (F64, F64) {
  (inner, outer) = (tab.bounding_box(css(part)), tab.bounding_box(css(whole)))
  beats = F64(tab.count(css(".beat")))
  at = (inner.x - outer.x) / outer.width
  (beats * max(at, 0.0), beats * min(at + inner.width / outer.width, 1.0))
}

fn expect_true_frame(tab: BrowserTab) {
  wait(100ms)
  showing = beats_covered(tab, ".window", ".window > svg")
  framed = beats_covered(tab, ".in-view", ".map")
  expect (showing.0 - framed.0).abs() < 0.1 and (showing.1 - framed.1).abs() < 0.1
}

test "the map follows each wait, and has the slip only while it's told" {
  tab = step_to(3)
  expect mapped_verdicts(tab) == rushed
  step_on(tab, 9, [0])
  expect mapped_verdicts(tab) == "....s......x.x.x_" and marked(tab, "slip") is none
  tab.press("escape")
  expect marked(tab, "slip") == "10"
  tab.click("Take it from beat 11")
  expect marked(tab, "slip") is none and marked(tab, "takeover") == "10"
}

test "at either size, the longest review has its slip in view and all of its verdicts on the map" {
  set_time_limit(120s)
  width = each(390, 1280)
  tab = step_to(0, address: "/?scene=7")
  tab.resize(width, 800)
  step_on(tab, 49, [7])
  expect is_in_view(tab, ".window .slip") and marked(tab, "slip") == "27"
  expect_true_frame(tab)

  marks = tab.bounding_boxes(css(".map .mark"))
  expect marks.size == 49 and marks[0].x > 0.0 and marks[48].x + marks[48].width < F64(width)
  for beat in 1..49 {
    expect marks[beat - 1].x + marks[beat - 1].width < marks[beat].x
  }
}

test "the map has the score's verdicts on every beat of the longest piece" {
  tab = step_through([7], address: "/?scene=7")
  expect mapped_verdicts(tab) == drawn_verdicts(tab) and mapped_verdicts(tab).size == 49
}

test "the frame goes with the score as it's scrolled, resized and rolled, and comes back" {
  set_time_limit(120s)
  tab = open_tab("/?scene=7")
  tab.set_frame_rate(10)
  expect_true_frame(tab)
  tab.scroll_by(css(".window"), 700.0, 0.0)
  wait(1s)
  expect not is_in_view(tab, "#beat-0")
  expect_true_frame(tab)
  tab.resize(320, 660)
  expect_true_frame(tab)
  tab.click("Start")
  expect_true_frame(tab)
  wait(6s)
  expect_true_frame(tab)
  tab.click(css(".scene:last-child"))
  expect is_in_view(tab, "#beat-0")
  expect_true_frame(tab)
}

test "at rest, a click on the map brings that place into view, and picks nothing" {
  set_time_limit(120s)
  tab = if each(true, false) { step_through([]) } else { open_tab("/") }
  tab.resize(390, 800)
  for beat in [16, 0, 9] {
    expect not is_in_view(tab, "#beat-{beat}")
    tab.click(place(beat))
    expect is_in_view(tab, "#beat-{beat}") and marked(tab, "takeover") is none
    expect_true_frame(tab)
  }
}

test "a click on the map doesn't move a score that's playing or paused" {
  set_time_limit(120s)
  tab = play_to(2)
  tab.resize(390, 800)
  if each(true, false) { tab.press("escape") }
  tab.click(place(16))
  expect is_in_view(tab, ".beat.now") and not is_in_view(tab, "#beat-16")
}
