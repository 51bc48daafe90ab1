// What has to stay on the screen, and in its place.
import test_tabs { BrowserTab, css, open_blank_tab, open_tab }
import ./listening { Silence }
import ./playing { step_on }
import ./reading { drawn_notes }
import ./speaker { Speaker }

with test_tabs, Speaker = Silence {}

type Desk = start | lead_in | pause | loss | two_stars

// Each is the fullest of its kind: the pause and the reviews have a slip, and the loss has lone
// beats.
fn open_at(desk: Desk, width: Int) -> BrowserTab {
  tab = open_blank_tab()
  if width < 600 { tab.add_touch_screen() }
  tab.resize(width, 800)
  tab.visit("/")
  tab.set_frame_rate(10)
  if desk == :start { return tab }

  tab.type("Pace", "Beat by beat")
  tab.click("Start")
  step_on(tab, if desk == :pause { 12 } else { 17 }, if desk == :two_stars { [3, 10] } else { [3] })
  if desk == :pause { tab.press("escape") }
  if desk == :lead_in {
    tab.type("Pace", "Normal")
    tab.click("Take it from beat 11")
  }

  tab
}

test "the score, its map and every button of the desk fit on the first screen" {
  set_time_limit(120s)
  tab = open_at(Desk.all[each(0..5)], each(390, 1280))
  top = tab.bounding_box(css("main")).y
  for box in tab.bounding_boxes(css(".score, .desk button")) {
    expect box.y + box.height - top <= 800.0
  }

  expect not tab.overflows_horizontally(css("html"))
}

test "the button that takes back a wait is on the first screen, and covers nothing" {
  set_time_limit(120s)
  tab = open_tab("/?scene=7")
  width = each(390, 700, 850, 1280)
  tab.resize(width, 800)
  tab.click("Start")
  button = tab.bounding_box("Take back a wait")
  (right, bottom) = (button.x + button.width, button.y + button.height)
  expect right <= F64(width) and bottom - tab.bounding_box(css("main")).y <= 800.0
  for box in tab.bounding_boxes(css(".middle button, .figure, footer > *")) {
    expect box.y + box.height <= button.y
      or bottom <= box.y
      or box.x + box.width <= button.x
      or right <= box.x
  }
}

test "on a phone, New tunes stays still when it's tapped, whatever was on the desk" {
  set_time_limit(120s)
  tab = open_at(Desk.all[each(0..5)], each(320, 390))
  tab.hover("New tunes")
  before = tab.bounding_box("New tunes")
  tab.click("New tunes")
  expect tab.is_visible("Usual tunes") and tab.bounding_box("New tunes") == before
}

test "two taps on one spot deal new tunes twice, and only to that quarrel" {
  set_time_limit(120s)
  tab = open_tab("/?scene=2")
  tab.resize(390, 800)
  tab.hover("New tunes")
  (button, page) = (tab.bounding_box("New tunes"), tab.bounding_box(css("main")))
  var tunes = Set.of([drawn_notes(tab, "clarinet")])
  for _ in 0..2 {
    tab.finger_down(
      css("main"),
      button.x + button.width / 2.0 - page.x,
      button.y + button.height / 2.0 - page.y,
    )
    tab.finger_up()
    tunes.add(drawn_notes(tab, "clarinet"))
  }

  expect tunes.size == 3 and tab.is_visible("Usual tunes")
  tab.click(css(".scene:first-child"))
  expect tab.address() == "/?scene=1&tunes=11"
  expect drawn_notes(tab, "clarinet") == "E C D G F G E C A G A C D B C"
}
