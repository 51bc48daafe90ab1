// Picking a beat in a review. The helpers count beats from 0, and the page counts them from 1.
import test_tabs { BrowserTab, css, wait }
import ./listening { Silence }
import ./playing { play_through, play_to, step_on, step_through }
import ./reading { drawn_verdicts, is_in_view, is_on_beat, rushed, text_of }
import ./speaker { Speaker }

with test_tabs, Speaker = Silence {}

const picker = "Beat to take it from"

fn click_beat(tab: BrowserTab, beat: Int) { tab.click(css(".pick[data-beat='{beat}']")) }

fn offer(tab: BrowserTab) -> Text { tab.texts(css("button", showing: "Take it from")).join("") }

test "a click picks any beat on which the clarinet played, and the slip stays marked" {
  set_time_limit(120s)
  tab = step_through([])
  for (beat, number) in [(13, 14), (14, 15), (15, 15), (16, 15)] {
    tab.point_at(css(".window > svg"), F64(beat * 64 + 32), 200.0)
    tab.pointer_down()
    tab.pointer_up()
    expect offer(tab) == "Take it from beat {number}"
  }

  expect text_of(tab, ".window .slip, .window .takeover") == "Slip 5 | From 15"
  expect tab.has_text(css(".review"), "Peace slipped away on beat 5. Wait there.")
  click_beat(tab, 4)
  expect offer(tab) == "Take it from beat 5" and tab.count(css(".takeover")) == 0
}

test "the keys go from the slip, and stop at the clarinet's first and last beats" {
  tab = step_through([])
  tab.press("right")
  expect offer(tab) == "Take it from beat 5"
  for (key, number) in [
    ("right", 6), ("alt+right", 6), ("end", 15), ("right", 15), ("home", 1), ("left", 1),
  ] {
    tab.press_in(picker, key)
    expect offer(tab) == "Take it from beat {number}"
    expect tab.attribute(picker, "aria-valuetext") == "Beat {number}"
  }
}

test "a beat that's picked by the keys comes into view" {
  set_time_limit(120s)
  tab = step_through([])
  tab.resize(390, 800)
  tab.press_in(picker, "end")
  expect is_in_view(tab, ".window .takeover")
}

test "picking the first beat is the same as Try again" {
  set_time_limit(120s)
  tab = play_through([1])
  click_beat(tab, 0)
  tab.click("Take it from beat 1")
  retaken = tab.screen()
  wait(25s)
  tab.click("Try again")
  expect tab.screen() == retaken and tab.is_visible("Starting in 3")
}

test "three stars can be bettered by keyboard alone, and outlast a retake that loses peace" {
  set_time_limit(120s)
  tab = step_through([5, 11, 17], address: "/?scene=2")
  expect text_of(tab, "#points") == "295" and tab.count(css(".review .won")) == 3
  expect offer(tab) == ""

  // The playback ends halfway through, and the picker keeps the focus.
  tab.press("shift+tab")
  for _ in 0..3 { tab.press("right") }
  wait(20s)
  for key in ["right", "right", "tab"] { tab.press(key) }
  expect tab.is_focused("Take it from beat 5")
  tab.press("enter")
  expect text_of(tab, "#waits") == "3 waits left"
  step_on(tab, 21, [0, 1, 13])
  expect text_of(tab, "#points") == "310" and offer(tab) == ""

  tab.click("Stop playback")
  click_beat(tab, 6)
  tab.click("Take it from beat 7")
  step_on(tab, 19, [])
  expect tab.has_text(css(".review"), "Peace slipped away")
  expect tab.count(css(".scene:nth-child(2) .won")) == 3
}

test "nothing can be picked outside a review, or clicked in its playback" {
  tab = play_to(5)
  expect tab.count(css(".pick, .picker")) == 0
  tab.press("escape")
  expect tab.count(css(".pick, .picker")) == 0
  tab.click("Resume")
  wait(13s)
  expect tab.count(css(".pick")) == 15 and tab.count(css(".picker")) == 1
  tab.click("Play it back")
  expect tab.count(css(".pick")) == 0
}

test "a pause in a retake tells of an earlier slip that was kept" {
  tab = play_through([])
  click_beat(tab, 14)
  tab.click("Take it from beat 15")
  expect tab.count(css(".slip")) == 0
  tab.press("escape")
  expect text_of(tab, "#slip") == "Peace slipped away on beat 5. Wait there."
  expect offer(tab) == "Take it from beat 5"
}

test "no slip, pick or kept wait outlasts a change of tunes or quarrel" {
  tab = step_through([3])
  click_beat(tab, 12)
  if each(true, false) { tab.click("Take it from beat 13") }
  match each(0..3) {
    0 => tab.click("New tunes")
    1 => tab.click(css(".scene:nth-child(2)"))
    else => tab.click(css(".scene:first-child"))
  }

  expect tab.count(css(".slip, .takeover, .pick, .picker, .spent")) == 0 and offer(tab) == ""
  if tab.is_visible("Usual tunes") { tab.click("Usual tunes") }
  tab.click(css(".scene:first-child"))
  tab.click("Start")
  expect drawn_verdicts(tab) == rushed and is_on_beat(tab, 0)
  step_on(tab, 17, [])
  expect offer(tab) == "Take it from beat 5"
}
