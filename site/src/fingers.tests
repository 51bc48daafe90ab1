// Playing with two fingers. The first is on the big button, and the second taps the others.
import test_tabs { BrowserTab, becomes_true, css, open_blank_tab, wait }
import ./listening { Silence, clarinet_since }
import ./playing { step_on }
import ./reading { figures, is_on_beat, stars, text_of }
import ./speaker { Speaker }

with test_tabs, Speaker = Silence {}

// A phone, on a scene's first beat.
fn start_on_phone(scene: Int, pace: Str) -> BrowserTab {
  tab = open_blank_tab()
  tab.add_touch_screen()
  tab.resize(390, 800)
  tab.visit("/?scene={scene}")
  tab.set_frame_rate(10)
  tab.type("Pace", pace)
  tab.tap("Start")
  expect becomes_true(4s, () => is_on_beat(tab, 0))
  tab
}

fn hold(tab: BrowserTab) { tab.finger_down("Hold to wait", 100.0, 30.0) }

fn touch(tab: BrowserTab, button: Str) { tab.finger_down(button, 20.0, 20.0, finger: 2) }

fn tap_too(tab: BrowserTab, button: Str) {
  touch(tab, button)
  tab.finger_up(finger: 2)
}

test "a hold goes on through a second finger's taps on Next beat, and the review stays" {
  set_time_limit(120s)
  tab = start_on_phone(1, "Beat by beat")
  for _ in 0..3 { tab.tap("Next beat") }
  hold(tab)
  for _ in 0..2 { tap_too(tab, "Next beat") }
  expect is_on_beat(tab, 5) and clarinet_since(0) == "E C D G - -"
  expect text_of(tab, "#waits") == "0 waits left"

  for _ in 5..17 { tap_too(tab, "Next beat") }
  tab.finger_up()
  wait(1s)
  expect figures(tab) == "0 waits left | 155" and stars(tab) == 1 and tab.is_visible("Play it back")
}

test "a second finger pauses, which ends the hold" {
  set_time_limit(120s)
  tab = start_on_phone(7, "Normal")
  hold(tab)
  tap_too(tab, "Pause")
  expect tab.is_visible("Resume") and text_of(tab, "#waits") == "9 waits left"
  tab.finger_up()
  wait(2s)
  tab.tap("Resume")
  wait(3s)
  expect tab.is_visible("Pause") and text_of(tab, "#waits") == "9 waits left"
}

test "a second finger starts over once, which ends the hold" {
  set_time_limit(120s)
  tab = start_on_phone(7, "Normal")
  hold(tab)
  tap_too(tab, "Start over")
  expect tab.is_visible("Starting in 3")
  expect becomes_true(5s, () => is_on_beat(tab, 2))
  expect text_of(tab, "#waits") == "10 waits left" and Speaker.tick.calls.size == 2 * 3
}

// The ways in which a tap can overlap the other finger's time on the big button.
type Overlap = alone | within | begins_first | ends_last | around

fn tap_with(tab: BrowserTab, button: Str, overlap: Overlap) {
  if overlap is :within | :ends_last { hold(tab) }
  touch(tab, button)
  if overlap is :begins_first | :around { hold(tab) }
  if overlap is :ends_last | :around { tab.finger_up() }
  tab.finger_up(finger: 2)
  if overlap is :within | :begins_first { tab.finger_up() }
}

test "a tap on a button beside the big one acts once, however it overlaps a hold" {
  set_time_limit(120s)
  button = each("Next beat", "Pause", "Start over")
  tab = start_on_phone(1, if button == "Next beat" { "Beat by beat" } else { "Normal" })
  hushes = Speaker.hush.calls.size
  tap_with(tab, button, Overlap.all[each(0..Overlap.all.size)])
  expect tab.count(css(".held")) == 0
  match button {
    "Next beat" => expect is_on_beat(tab, 1)
    "Pause" => expect tab.is_visible("Resume") and Speaker.hush.calls.size == hushes + 1
    else => expect tab.is_visible("Starting in 3") and Speaker.hush.calls.size == hushes + 1
  }
}

test "a second finger that slides off a button, or onto it, doesn't press it" {
  set_time_limit(120s)
  tab = start_on_phone(1, "Beat by beat")
  hold(tab)
  touch(tab, "Next beat")
  tab.finger_move("Next beat", 20.0, -100.0, finger: 2)
  tab.finger_up(finger: 2)
  touch(tab, "Start over")
  tab.finger_move("Next beat", 20.0, 20.0, finger: 2)
  tab.finger_up(finger: 2)
  expect is_on_beat(tab, 0) and tab.count(css(".held")) == 1
}

test "a finger that lifts presses nothing that has appeared under it" {
  set_time_limit(120s)
  (button, key) = each(("Hold to wait", "escape"), ("Take back a wait", "right"))
  tab = start_on_phone(1, "Beat by beat")
  step_on(tab, 16, [])
  tab.finger_down(button, 70.0, 20.0)
  tab.press(key)
  tab.finger_up()
  expect tab.is_visible(if key == "escape" { "Resume" } else { "Play it back" })
}

test "a double tap on Pause stays paused, though Resume comes under it" {
  set_time_limit(120s)
  tab = start_on_phone(1, "Normal")
  double_tap(tab, "Pause")
  expect tab.is_visible("Resume")
}

test "a double tap on Resume spends a wait, which can be taken back" {
  set_time_limit(120s)
  tab = start_on_phone(1, "Beat by beat")
  tab.press("escape")
  double_tap(tab, "Resume")
  expect text_of(tab, "#waits") == "1 wait left"
  tab.tap("Take back a wait")
  expect text_of(tab, "#waits") == "2 waits left"
}

fn double_tap(tab: BrowserTab, button: Str) {
  (box, page) = (tab.bounding_box(button), tab.bounding_box(css("main")))
  for _ in 0..2 {
    tab.finger_down(
      css("main"),
      box.x + box.width / 2.0 - page.x,
      box.y + box.height / 2.0 - page.y,
    )
    tab.finger_up()
  }
}
