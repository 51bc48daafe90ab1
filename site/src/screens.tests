// What has to fit on the screen, and stay in its place.
import random
import test_tabs { BrowserTab, css, wait }
import ./listening { Silence }
import ./playing { Screen, laptop, open_on, sideways_phone, step_on, upright_phone }
import ./speaker { Speaker }

with test_tabs, Speaker = Silence {}

fn expect_on_screen(tab: BrowserTab, screen: Screen, selector: Str, top: F64 = 0.0) {
  for box in tab.bounding_boxes(css(selector)) {
    expect top <= box.y and box.y + box.height <= top + F64(screen.height)
    expect 0.0 <= box.x and box.x + box.width <= F64(screen.width)
  }
}

// The first screen is what shows while the page isn't scrolled.
fn expect_on_first_screen(tab: BrowserTab, screen: Screen, selector: Str) {
  expect_on_screen(tab, screen, selector, top: tab.bounding_box(css("main")).y)
}

// These are what the player plays by.
fn expect_in_sight(tab: BrowserTab, screen: Screen) {
  essentials = ".score, .big, #waits"
  expect tab.bounding_boxes(css(essentials)).size == 3
  expect_on_screen(tab, screen, essentials)
  expect_no_overlap(tab)
}

fn expect_no_overlap(tab: BrowserTab, selector: Str = "button, footer label, .figure > *, .score") {
  boxes = tab.bounding_boxes(css(selector))
  for index, box in boxes {
    for earlier in boxes[..index] { expect not box.overlaps(earlier) }
  }
}

fn expect_in_sight_throughout(tab: BrowserTab, screen: Screen) {
  expect_in_sight(tab, screen)
  tab.click("Start")
  step_on(tab, 3, [])
  expect_in_sight(tab, screen)
  step_on(tab, tab.count(css(".beat")) - 3, [])
  tab.click("Try again")
  expect_in_sight(tab, screen)
}

test "on a short or narrow screen, the score, the big button and the waits are in sight" {
  set_time_limit(120s)
  screen = each(
    sideways_phone,
    Screen { width: 800, height: 360, has_touch: true },
    Screen { width: 667, height: 375, has_touch: true },
    Screen { width: 640, height: 400 },
    Screen { width: 850, height: 800 },
  )

  expect_in_sight_throughout(open_on(screen, each(1, 7)), screen)
}

test "they're in sight on a phone that's turned sideways before Start" {
  set_time_limit(120s)
  tab = open_on(upright_phone, each(1, 7))
  tab.resize(sideways_phone.width, sideways_phone.height)
  expect_in_sight_throughout(tab, sideways_phone)
}

// The last quarrel has the most waits, and other tunes give the options their widest row.
test "they're in sight in a window of any size, and no control covers another" {
  set_time_limit(120s)
  var rng = random.new(each(0..3))
  tab = open_on(laptop, 7)
  tab.click("New tunes")
  for next in ["Start", "Start over"] {
    for _ in 0..25 {
      screen = Screen { width: 320 + rng.below(1100), height: 320 + rng.below(530) }
      tab.resize(screen.width, screen.height)
      expect_in_sight(tab, screen)
    }

    tab.click(next)
  }
}

test "however the page was scrolled, they come into sight when it's time to play" {
  set_time_limit(120s)
  tab = open_on(sideways_phone, 1)
  for button in [css(".scene:last-child"), "Start", "Start over", "Resume"] {
    if button == "Resume" { tab.press("escape") }
    tab.focus(button)
    tab.scroll_by(css("main"), 0.0, 2000.0)
    wait(1s)
    expect tab.bounding_box(css(".score")).y < 0.0
    tab.press("enter")
    expect_in_sight(tab, sideways_phone)
  }
}

test "they come into sight when a phone that was scrolled to its options is turned" {
  set_time_limit(120s)
  tab = open_on(upright_phone, 1)
  tab.hover("Sound")
  tab.resize(sideways_phone.width, sideways_phone.height)
  expect_in_sight(tab, sideways_phone)
}

test "on a sideways phone, a pause and the widest review fit, and their buttons cover nothing" {
  set_time_limit(120s)
  screen = Screen { width: each(620, 667, 844), height: 375, has_touch: true }
  tab = open_on(screen, 1)
  tab.click("Start")
  step_on(tab, 6, [])
  tab.press("escape")
  expect tab.is_visible("Take it from beat 5")
  expect_in_sight(tab, screen)

  tab.click("Take it from beat 5")
  tab.click("Start over")
  step_on(tab, 17, [3, 9])
  tab.press_in("Beat to take it from", "end")
  expect tab.bounding_boxes(css(".review button")).size == 4
  expect_on_screen(tab, screen, ".score, .review button")
  expect_no_overlap(tab)
}

test "the score and the button fit on a phone and on a small laptop" {
  set_time_limit(120s)
  screen = each(Screen { width: 360, height: 660 }, Screen { width: 1366, height: 640 })
  tab = open_on(screen, 7, pace: :normal)
  tab.click("Start")
  expect_on_screen(tab, screen, "h1, .score, .wait")
  expect not tab.overflows_horizontally(css("html"))
}

type Desk = start | lead_in | pause | loss | two_stars

// Each is the fullest of its kind: the pause and the reviews have a slip, and the loss has lone
// beats.
fn fill_desk(tab: BrowserTab, desk: Desk) {
  if desk == :start { return }

  tab.click("Start")
  step_on(tab, if desk == :pause { 12 } else { 17 }, if desk == :two_stars { [3, 10] } else { [3] })
  if desk == :pause { tab.press("escape") }
  if desk == :lead_in {
    tab.type("Pace", "Normal")
    tab.click("Take it from beat 11")
  }
}

test "the score, its map and every button of the desk fit on the first screen" {
  set_time_limit(120s)
  screen = each(upright_phone, laptop)
  tab = open_on(screen, 1)
  fill_desk(tab, Desk.all[each(0..5)])
  expect_on_first_screen(tab, screen, ".score, .desk button")
  expect not tab.overflows_horizontally(css("html"))
}

test "the button that takes back a wait is on the first screen, and covers nothing" {
  set_time_limit(120s)
  screen = Screen { width: each(390, 700, 850, 1280), height: 800 }
  tab = open_on(screen, 7, pace: :normal)
  tab.click("Start")
  expect_on_first_screen(tab, screen, ".take-back")
  expect_no_overlap(tab, selector: ".take-back, .middle button, .figure, footer > *")
}

test "on a phone, New tunes stays still when it's tapped, whatever was on the desk" {
  set_time_limit(120s)
  tab = open_on(Screen { ..upright_phone, width: each(320, 390) }, 1)
  fill_desk(tab, Desk.all[each(0..5)])
  tab.hover("New tunes")
  before = tab.bounding_box("New tunes")
  tab.click("New tunes")
  expect tab.is_visible("Usual tunes") and tab.bounding_box("New tunes") == before
}

test "Usual tunes appears beside New tunes, and on any screen doesn't move it" {
  set_time_limit(120s)
  tab = open_on(Screen { width: each(320, 390, 700, 900, 1280), height: 900 }, 1)
  tab.hover("New tunes")
  before = tab.bounding_box("New tunes")
  tab.click("New tunes")
  (new, usual) = (tab.bounding_box("New tunes"), tab.bounding_box("Usual tunes"))
  expect usual.y == new.y and usual.x >= new.x + new.width
  expect not tab.overflows_horizontally(css("html"))
  expect new == before
}
