// Playing by touch: double taps, and a second finger that taps while the first is on the big
// button.
import test_tabs { BrowserTab, becomes_true, css, wait }
import ./listening { Silence, clarinet_since }
import ./playing { Screen, open_on, step_on, tap_start, upright_phone }
import ./reading { drawn_notes, figures, is_on_beat, stars, text_of }
import ./speaker { Speaker }

with test_tabs, Speaker = Silence {}

fn hold(tab: BrowserTab) { tab.finger_down("Hold to wait", 100.0, 30.0) }

fn touch(tab: BrowserTab, button: Str) { tab.finger_down(button, 20.0, 20.0, finger: 2) }

fn tap_too(tab: BrowserTab, button: Str) {
  touch(tab, button)
  tab.finger_up(finger: 2)
}

test "a hold goes on through a second finger's taps on Next beat, and the review stays" {
  set_time_limit(120s)
  tab = open_on(upright_phone, 1)
  tap_start(tab)
  for _ in 0..3 { tab.tap("Next beat") }
  hold(tab)
  for _ in 0..2 { tap_too(tab, "Next beat") }
  expect is_on_beat(tab, 5) and clarinet_since(0) == "E C D G - -"
  expect text_of(tab, "#waits") == "0 waits left"

  for _ in 5..17 { tap_too(tab, "Next beat") }
  tab.finger_up()
  wait(1s)
  expect figures(tab) == "0 waits left | 155" and stars(tab) == 1 and tab.is_visible("Play it back")
}

test "a second finger pauses, which ends the hold" {
  set_time_limit(120s)
  tab = open_on(upright_phone, 7, pace: :normal)
  tap_start(tab)
  hold(tab)
  tap_too(tab, "Pause")
  expect tab.is_visible("Resume") and text_of(tab, "#waits") == "9 waits left"
  tab.finger_up()
  wait(2s)
  tab.tap("Resume")
  wait(3s)
  expect tab.is_visible("Pause") and text_of(tab, "#waits") == "9 waits left"
}

test "a second finger starts over once, which ends the hold" {
  set_time_limit(120s)
  tab = open_on(upright_phone, 7, pace: :normal)
  tap_start(tab)
  hold(tab)
  tap_too(tab, "Start over")
  expect tab.is_visible("Starting in 3")
  expect becomes_true(5s, () => is_on_beat(tab, 2))
  expect text_of(tab, "#waits") == "10 waits left" and Speaker.tick.calls.size == 2 * 3
}

// The ways in which a tap can overlap the other finger's time on the big button.
type Overlap = alone | within | begins_first | ends_last | around

fn tap_with(tab: BrowserTab, button: Str, overlap: Overlap) {
  if overlap is :within | :ends_last { hold(tab) }
  touch(tab, button)
  if overlap is :begins_first | :around { hold(tab) }
  if overlap is :ends_last | :around { tab.finger_up() }
  tab.finger_up(finger: 2)
  if overlap is :within | :begins_first { tab.finger_up() }
}

test "a tap on a button beside the big one acts once, however it overlaps a hold" {
  set_time_limit(120s)
  button = each("Next beat", "Pause", "Start over")
  tab = open_on(upright_phone, 1, pace: if button == "Next beat" { :stepwise } else { :normal })
  tap_start(tab)
  hushes = Speaker.hush.calls.size
  tap_with(tab, button, Overlap.all[each(0..Overlap.all.size)])
  expect tab.count(css(".held")) == 0
  match button {
    "Next beat" => expect is_on_beat(tab, 1)
    "Pause" => expect tab.is_visible("Resume") and Speaker.hush.calls.size == hushes + 1
    else => expect tab.is_visible("Starting in 3") and Speaker.hush.calls.size == hushes + 1
  }
}

test "a second finger that slides off a button, or onto it, doesn't press it" {
  set_time_limit(120s)
  tab = open_on(upright_phone, 1)
  tap_start(tab)
  hold(tab)
  touch(tab, "Next beat")
  tab.finger_move("Next beat", 20.0, -100.0, finger: 2)
  tab.finger_up(finger: 2)
  touch(tab, "Start over")
  tab.finger_move("Next beat", 20.0, 20.0, finger: 2)
  tab.finger_up(finger: 2)
  expect is_on_beat(tab, 0) and tab.count(css(".held")) == 1
}

test "a finger that lifts presses nothing that has appeared under it" {
  set_time_limit(120s)
  (button, key) = each(("Hold to wait", "escape"), ("Take back a wait", "right"))
  tab = open_on(upright_phone, 1)
  tap_start(tab)
  step_on(tab, 16, [])
  tab.finger_down(button, 70.0, 20.0)
  tab.press(key)
  tab.finger_up()
  expect tab.is_visible(if key == "escape" { "Resume" } else { "Play it back" })
}

test "a double tap on Pause stays paused, though Resume comes under it" {
  set_time_limit(120s)
  tab = open_on(upright_phone, 1, pace: :normal)
  tap_start(tab)
  double_tap(tab, "Pause")
  expect tab.is_visible("Resume")
}

test "a double tap on Resume spends a wait, which can be taken back" {
  set_time_limit(120s)
  tab = open_on(upright_phone, 1)
  tap_start(tab)
  tab.press("escape")
  double_tap(tab, "Resume")
  expect text_of(tab, "#waits") == "1 wait left"
  tab.tap("Take back a wait")
  expect text_of(tab, "#waits") == "2 waits left"
}

test "two taps on one spot deal new tunes twice, and only to that quarrel" {
  set_time_limit(120s)
  tab = open_on(Screen { ..upright_phone, has_touch: false }, 2)
  tab.hover("New tunes")
  var tunes = Set.of([drawn_notes(tab, "clarinet")])
  double_tap(tab, "New tunes", after_each: () => { tunes.add(drawn_notes(tab, "clarinet")) })
  expect tunes.size == 3 and tab.is_visible("Usual tunes")
  tab.click(css(".scene:first-child"))
  expect tab.address() == "/?scene=1&tunes=11"
  expect drawn_notes(tab, "clarinet") == "E C D G F G E C A G A C D B C"
}

// Both taps land where the button was at first, whatever has come there since.
fn double_tap(tab: BrowserTab, button: Str, after_each: fn() = do_nothing) {
  (box, page) = (tab.bounding_box(button), tab.bounding_box(css("main")))
  for _ in 0..2 {
    tab.finger_down(
      css("main"),
      box.x + box.width / 2.0 - page.x,
      box.y + box.height / 2.0 - page.y,
    )
    tab.finger_up()
    after_each()
  }
}

fn do_nothing() {}
