// A hold lasts just as long as the player keeps it.
import test_tabs { BrowserTab, becomes_true, css, open_tab, wait }
import ./listening { Silence }
import ./reading { figures, is_on_beat, stars, text_of }
import ./speaker { Speaker }

with test_tabs, Speaker = Silence {}

fn play_to_first_beat(tab: BrowserTab) {
  // This moves the test to Chromium, where a menu really opens and takes the keys.
  tab.set_reduced_motion(true)
  tab.set_frame_rate(10)
  tab.click("Start")
  expect becomes_true(4s, () => tab.count(css(".beat.now")) == 1)
}

test "Space is let go while the Pace menu is open, and only its press spends a wait" {
  set_time_limit(120s)
  tab = open_tab("/?scene=7")
  play_to_first_beat(tab)
  tab.key_down("space")
  tab.click("Pace")
  tab.key_up("space")
  tab.type("Pace", "Slow")
  expect tab.count(css(".held")) == 0 and text_of(tab, "#waits") == "9 waits left"
  wait(1m)
  expect figures(tab) == "9 waits left | 435" and stars(tab) == 1
  expect tab.has_text(css(".review"), "Peace slipped away on beat 2. Wait there.")
}

// The first quarrel on its first beat, with a key down that has spent one of the two waits.
fn hold_with(key: Str) -> BrowserTab {
  tab = open_tab("/")
  play_to_first_beat(tab)
  tab.key_down(key)
  expect text_of(tab, "#waits") == "1 wait left"
  tab
}

fn expect_no_more_waits(tab: BrowserTab) {
  before = text_of(tab, "#waits")
  wait(5s)
  expect tab.count(css(".held")) == 0 and text_of(tab, "#waits") == before
}

test "a key that's let go spends no more waits, whichever control was clicked while it was down" {
  set_time_limit(120s)
  key = each("space", "enter")
  tab = hold_with(key)
  tab.click(each("Pace", "Sound", "How to play", "Start over", "Take back a wait"))
  tab.key_up(key)
  expect_no_more_waits(tab)
}

test "however a menu is opened, it ends a key's hold, and the music carries on" {
  set_time_limit(120s)
  tab = hold_with("space")
  match each("click", "tap", "right click", "enter", "alt+down", "alt+up", "f4") {
    "click" => tab.click("Pace")
    "tap" => tab.tap("Pace")
    "right click" => tab.right_click(css("h1"))
    key => tab.press_in("Pace", key)
  }

  expect_no_more_waits(tab)
  expect is_on_beat(tab, 5)
}

test "a hold that's kept goes on, if it's a finger's or no menu opens" {
  set_time_limit(120s)
  tab = hold_with("space")
  match each(0..4) {
    0 => tab.focus("Pace")
    1 => tab.click("Show cues")
    2 => tab.right_click("Hold to wait")
    else => {
      tab.finger_down("Hold to wait", 100.0, 30.0)
      tab.click("Pace")
    }
  }

  wait(2s)
  expect tab.count(css(".held")) == 1 and text_of(tab, "#waits") == "0 waits left"
}
