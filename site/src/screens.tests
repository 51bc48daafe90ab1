// What the player plays by has to be in sight, on any screen.
import random
import test_tabs { BrowserTab, css, open_blank_tab, wait }
import ./listening { Silence }
import ./playing { step_on }
import ./speaker { Speaker }

with test_tabs, Speaker = Silence {}

data Screen { width: Int, height: Int, has_touch: Bool = false }

const upright_phone = Screen { width: 390, height: 800, has_touch: true }
const sideways_phone = Screen { width: 844, height: 390, has_touch: true }

// The pace is saved beforehand, since choosing it would scroll to the options.
fn open_on(screen: Screen, scene: Int) -> BrowserTab {
  tab = open_blank_tab()
  if screen.has_touch { tab.add_touch_screen() }
  tab.resize(screen.width, screen.height)
  tab.store(:local, "settings", `{"pace":"stepwise"}`)
  tab.visit("/?scene={scene}")
  tab.set_frame_rate(10)
  tab
}

fn expect_in_sight(tab: BrowserTab, screen: Screen) {
  boxes = tab.bounding_boxes(css(".score, .big, #waits"))
  expect boxes.size == 3
  for box in boxes {
    expect 0.0 <= box.y and box.y + box.height <= F64(screen.height)
    expect 0.0 <= box.x and box.x + box.width <= F64(screen.width)
  }

  expect_no_overlap(tab)
}

fn expect_no_overlap(tab: BrowserTab) {
  boxes = tab.bounding_boxes(css("button, footer label, .figure > *, .score"))
  for index, box in boxes {
    for earlier in boxes[..index] { expect not box.overlaps(earlier) }
  }
}

fn expect_in_sight_throughout(tab: BrowserTab, screen: Screen) {
  expect_in_sight(tab, screen)
  tab.click("Start")
  step_on(tab, 3, [])
  expect_in_sight(tab, screen)
  step_on(tab, tab.count(css(".beat")) - 3, [])
  tab.click("Try again")
  expect_in_sight(tab, screen)
}

test "on a short or narrow screen, the score, the big button and the waits are in sight" {
  set_time_limit(120s)
  screen = each(
    sideways_phone,
    Screen { width: 800, height: 360, has_touch: true },
    Screen { width: 667, height: 375, has_touch: true },
    Screen { width: 640, height: 400 },
    Screen { width: 850, height: 800 },
  )

  expect_in_sight_throughout(open_on(screen, each(1, 7)), screen)
}

test "they're in sight on a phone that's turned sideways before Start" {
  set_time_limit(120s)
  tab = open_on(upright_phone, each(1, 7))
  tab.resize(sideways_phone.width, sideways_phone.height)
  expect_in_sight_throughout(tab, sideways_phone)
}

// The last quarrel has the most waits, and other tunes give the options their widest row.
test "they're in sight in a window of any size, and no control covers another" {
  set_time_limit(120s)
  var rng = random.new(each(0..3))
  tab = open_on(Screen { width: 1280, height: 800 }, 7)
  tab.click("New tunes")
  for next in ["Start", "Start over"] {
    for _ in 0..25 {
      screen = Screen { width: 320 + rng.below(1100), height: 320 + rng.below(530) }
      tab.resize(screen.width, screen.height)
      expect_in_sight(tab, screen)
    }

    tab.click(next)
  }
}

test "however the page was scrolled, they come into sight when it's time to play" {
  set_time_limit(120s)
  tab = open_on(sideways_phone, 1)
  for button in [css(".scene:last-child"), "Start", "Start over", "Resume"] {
    if button == "Resume" { tab.press("escape") }
    tab.focus(button)
    tab.scroll_by(css("main"), 0.0, 2000.0)
    wait(1s)
    expect tab.bounding_box(css(".score")).y < 0.0
    tab.press("enter")
    expect_in_sight(tab, sideways_phone)
  }
}

test "they come into sight when a phone that was scrolled to its options is turned" {
  set_time_limit(120s)
  tab = open_on(upright_phone, 1)
  tab.hover("Sound")
  tab.resize(sideways_phone.width, sideways_phone.height)
  expect_in_sight(tab, sideways_phone)
}

test "on a sideways phone, a pause and the widest review fit, and their buttons cover nothing" {
  set_time_limit(120s)
  screen = Screen { width: each(620, 667, 844), height: 375, has_touch: true }
  tab = open_on(screen, 1)
  tab.click("Start")
  step_on(tab, 6, [])
  tab.press("escape")
  expect tab.is_visible("Take it from beat 5")
  expect_in_sight(tab, screen)

  tab.click("Take it from beat 5")
  tab.click("Start over")
  step_on(tab, 17, [3, 9])
  tab.press_in("Beat to take it from", "end")
  buttons = tab.bounding_boxes(css(".review button"))
  expect buttons.size == 4 and buttons.all(box => box.y + box.height <= F64(screen.height))
  expect tab.bounding_box(css(".score")).y >= 0.0
  expect_no_overlap(tab)
}
