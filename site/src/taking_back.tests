// Taking back a wait, on the page. The helpers count beats from 0, and the page counts them from 1.
import test_tabs { BrowserTab, css, open_tab, wait }
import ./listening { Silence, clarinet_since, played }
import ./playing {
  Screen, laptop, open_on, play_to, step_on, step_through, step_to, tap_start, upright_phone,
}
import ./reading {
  drawn_preview, drawn_verdicts, figures, is_on_beat, mapped_verdicts, rushed, stars, text_of,
}
import ./speaker { Speaker }

with test_tabs, Speaker = Silence {}

const button = "Take back a wait"

fn waits_left(tab: BrowserTab) -> Text { text_of(tab, "#waits") }

// All that the score, the map, the preview and a screen reader tell of the waits.
fn telling(tab: BrowserTab) -> (Text, Text, Text, Text?, Text) {
  (
    drawn_verdicts(tab),
    mapped_verdicts(tab),
    drawn_preview(tab),
    tab.attribute(css(".window > svg"), "aria-label"),
    tab.screen(),
  )
}

test "Backspace mends a tap that bounced, and everything follows at once" {
  set_time_limit(120s)
  tab = step_to(3)
  tab.press("space")
  after_one_tap = telling(tab)
  tab.press("space")
  expect waits_left(tab) == "0 waits left" and drawn_verdicts(tab)[4..7] == "xxx"
  expect tab.count(css(".preview")) == 0 and text_of(tab, "#forecast") == "Beat 5: clash."

  tab.press("backspace")
  expect waits_left(tab) == "1 wait left" and is_on_beat(tab, 3)
  expect text_of(tab, ".clarinet .now text") == "G" and tab.count(css(".clarinet .now circle")) == 1
  expect drawn_verdicts(tab)[4..5] == "s" and tab.is_visible("If you wait now")
  expect text_of(tab, "#forecast") == "Beat 5: sigh, or clash if you wait."
  expect telling(tab) == after_one_tap

  step_on(tab, 14, [6])
  expect text_of(tab, "#points") == "200" and stars(tab) == 3
}

test "the music carries straight on, and ends as if there had been no wait" {
  set_time_limit(120s)
  tab = play_to(1)
  hushes = Speaker.hush.calls.size
  tab.press("space")
  wait(200ms)
  playhead = tab.attribute(css(".window > svg"), "style")
  tab.press("backspace")
  expect waits_left(tab) == "2 waits left"
  expect tab.attribute(css(".window > svg"), "style") == playhead
  wait(200ms)
  expect clarinet_since(0) == "E C"
  wait(300ms)
  expect clarinet_since(0) == "E C D"
  expect Speaker.hush.calls.size == hushes and Speaker.tick.calls.size == 3

  wait(16s)
  expect text_of(tab, "#points") == "80" and drawn_verdicts(tab) == rushed
  expect tab.has_text(css(".review"), "Peace slipped away on beat 5. Wait there.")
}

test "taking back the wait that spoiled the sounding sigh restores it, and its bell" {
  tab = step_to(3)
  step_on(tab, 1, [0])
  tab.press("space")
  expect drawn_verdicts(tab)[4..5] == "x"
  tab.press("backspace")
  expect drawn_verdicts(tab)[4..5] == "s"
  tab.press("right")
  expect clarinet_since(0) == "E C D G - F" and figures(tab) == "1 wait left | 65"
  expect played().find_where(heard => heard.resolves_sigh) == 5
}

test "each press takes back one wait, however long it's kept down, and no tap that spent nothing" {
  set_time_limit(120s)
  tab = step_to(2, address: "/?scene=3")
  for _ in 0..5 { tab.press("space") }
  tab.key_down("backspace")
  for _ in 0..3 { tab.key_repeat("backspace") }
  tab.key_up("backspace")
  expect waits_left(tab) == "1 wait left"
  tab.press("backspace")
  expect waits_left(tab) == "2 waits left"
  step_on(tab, tab.count(css(".beat")) - 2, [7, 13])
  expect text_of(tab, "#points") == "265" and stars(tab) == 3
}

test "a hold goes on, and waits as the beat ends" {
  tab = step_to(3)
  tab.key_down("space")
  expect waits_left(tab) == "1 wait left"
  tab.press("backspace")
  tab.key_repeat("space")
  expect waits_left(tab) == "2 waits left" and tab.count(css(".held")) == 1
  tab.press("right")
  expect clarinet_since(0) == "E C D G -" and waits_left(tab) == "1 wait left"
}

test "Backspace does nothing in a pause, and works again after Resume" {
  tab = step_to(3)
  tab.press("space")
  tab.press("escape")
  tab.press("backspace")
  expect waits_left(tab) == "1 wait left"
  tab.click("Resume")
  tab.press("backspace")
  expect waits_left(tab) == "2 waits left" and is_on_beat(tab, 3)
}

test "in a retake, a wait is taken back and spent again, and the review is left as it is" {
  set_time_limit(120s)
  tab = step_through([3])
  tab.click("Take it from beat 11")
  for (key, left) in [("space", 0), ("backspace", 1), ("backspace", 1), ("space", 0)] {
    tab.press(key)
    expect waits_left(tab) == "{left.with_noun("wait", "waits")} left"
  }

  step_on(tab, 7, [])
  if each(false, true) { tab.click("Stop playback") }
  expect text_of(tab, "#points") == "185" and stars(tab) == 2
  before = telling(tab)
  tab.press("backspace")
  expect telling(tab) == before
}

test "Backspace does nothing before Start, or with no wait to take back" {
  tab = open_tab("/")
  if each(false, true) { tab.click("Start") }
  before = telling(tab)
  tab.press("backspace")
  expect telling(tab) == before
}

test "a wait that has begun to be heard stays, so the clarinet skips no note" {
  set_time_limit(120s)
  tab = step_to(3)
  beats = each(1, 2, 13)
  step_on(tab, beats, [0])
  before = telling(tab)
  tab.press("backspace")
  expect telling(tab) == before
  step_on(tab, 14 - beats, [])
  expect clarinet_since(0) == "E C D G - F G E C A G A C D B C"
  expect figures(tab) == "1 wait left | 145"
}

test "a lead-in plays the waits that were kept, whatever Backspace does" {
  set_time_limit(120s)
  tab = step_through([3, 3])
  tab.type("Pace", "Normal")
  tab.click("Take it from beat 5")
  for _ in 0..8 {
    wait(500ms)
    tab.press("backspace")
    expect waits_left(tab) == "1 wait left"
    wait(500ms)
  }

  wait(500ms)
  expect clarinet_since(17) == "E C D G - F"
}

test "the button is lit while there's a wait to take back, and the big one stays where it is" {
  set_time_limit(120s)
  tab = open_on(each(upright_phone, Screen { ..laptop, has_touch: true }), 1)
  tap_start(tab)
  tab.set_reduced_motion(true)
  place = tab.bounding_box("Hold to wait")
  for _ in 0..3 {
    expect tab.is_disabled(button)
    tab.tap("Next beat")
  }

  // The big button dips under a finger, and Chromium keeps it so for a moment of real time.
  tab.tap("Hold to wait")
  while tab.count(css(".wait:active")) > 0 {}
  expect tab.is_enabled(button) and tab.bounding_box("Hold to wait") == place
  tab.tap(button)
  expect tab.is_disabled(button) and tab.bounding_box("Hold to wait") == place
  expect waits_left(tab) == "2 waits left"
}

test "a second finger takes back a wait while the first holds the big button" {
  set_time_limit(120s)
  tab = open_on(upright_phone, 1)
  tap_start(tab)
  tab.finger_down("Hold to wait", 100.0, 30.0)
  expect waits_left(tab) == "1 wait left"
  tab.finger_down(button, 40.0, 15.0, finger: 2)
  tab.finger_up(finger: 2)
  expect waits_left(tab) == "2 waits left"
  tab.press("right")
  expect clarinet_since(0) == "E -" and waits_left(tab) == "1 wait left"
}

test "one click, tap or long Enter on the button takes back one wait, and a right click none" {
  set_time_limit(120s)
  tab = step_to(3)
  for _ in 0..2 { tab.press("space") }
  tab.right_click(button)
  match each(0..3) {
    0 => tab.click(button)
    1 => tab.tap(button)
    else => {
      tab.focus(button)
      tab.key_down("enter")
      tab.key_repeat("enter")
      tab.key_up("enter")
    }
  }

  expect waits_left(tab) == "1 wait left"
}

test "two quick taps on the button take back two waits" {
  set_time_limit(120s)
  tab = step_to(3)
  for _ in 0..2 { tab.press("space") }
  tab.double_click(button)
  expect waits_left(tab) == "2 waits left"
}

test "the button keeps the focus as it's dimmed, and Space still waits there" {
  tab = step_to(3)
  tab.press("space")
  tab.press_in(button, "enter")
  expect tab.is_disabled(button) and tab.is_focused(button)
  tab.press("space")
  expect waits_left(tab) == "1 wait left"
}

test "the button is dimmed once the wait is heard, and is only there during play" {
  set_time_limit(120s)
  expect not open_tab("/").is_visible(button)
  tab = step_to(3)
  step_on(tab, 1, [0])
  expect tab.is_visible(button) and tab.is_disabled(button)
  tab.press("escape")
  expect not tab.is_visible(button)
  tab.click("Resume")
  step_on(tab, 13, [5])
  expect tab.is_visible("Stop playback") and not tab.is_visible(button)
  tab.click("Stop playback")
  expect not tab.is_visible(button)
}
