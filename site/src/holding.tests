// A hold lasts just as long as the player keeps it.
import test_tabs { BrowserTab, becomes_true, css, open_tab, wait }
import ./reading { Silence, figures, stars, text_of }
import ./speaker { Speaker }

with test_tabs, Speaker = Silence {}

fn play_to_first_beat(tab: BrowserTab) {
  tab.set_frame_rate(10)
  tab.click("Start")
  expect becomes_true(4s, () => tab.count(css(".beat.now")) == 1)
}

test "Space is let go while the Pace menu is open, and only its press spends a wait" {
  set_time_limit(120s)
  tab = open_tab("/?scene=7")
  play_to_first_beat(tab)
  tab.key_down("space")
  tab.click("Pace")
  tab.key_up("space")
  tab.type("Pace", "Slow")
  expect tab.count(css(".held")) == 0 and text_of(tab, "#waits") == "9 waits left"
  wait(1m)
  expect figures(tab) == "9 waits left | 435" and stars(tab) == 1
  expect tab.has_text(css(".review"), "Peace slipped away on beat 2. Wait there.")
}
