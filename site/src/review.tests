import test_tabs { BrowserTab, becomes_true, css, open_tab, wait }
import ./listening { Silence }
import ./playing { play_through, play_to, step_through }
import ./reading { drawn_verdicts, is_on_beat, restored, rushed, stars, text_of }
import ./speaker { Speaker }

with test_tabs, Speaker = Silence {}

fn summary(tab: BrowserTab) -> Text {
  "{stars(tab)} | {text_of(tab, "#ending > :last-child, .review p, #points")}"
}

fn reviewed(taps: [Int]) -> Text { summary(play_through(taps)) }

test "just listening earns no star" {
  expect reviewed([])
    == "0 | Still quarreling | 7 clashes, 0 sighs and 2 beats alone. Peace slipped away on beat 5. Wait there. | 80"
}

test "mending most of it is a truce" {
  expect reviewed([3, 12])
    == "1 | An uneasy truce | 1 clash and 1 sigh. Peace slipped away on beat 11. Wait there. | 175"
}

test "waiting just before each clash makes peace, but misses the sighs" {
  expect reviewed([4, 10])
    == "2 | Peace at last | 0 clashes and 0 sighs. The third star slipped away on beat 4. Wait there. | 170"
}

test "the original duet earns three stars" {
  expect reviewed([3, 9]) == "3 | Perfect harmony | 0 clashes and 2 sighs. Bravo! | 200"
}

test "Space changes nothing in the playback, which can be stopped, repeated or left" {
  tab = play_through([3, 9])
  wait(3s)
  tab.press("space")
  tab.click("Stop playback")
  tab.click("Play it back")
  wait(3s)
  expect drawn_verdicts(tab) == restored and text_of(tab, "#points") == "200"
  tab.click("Try again")
  expect drawn_verdicts(tab) == rushed and tab.is_visible("Starting in 3")
}

test "a wait too many is a slip too" {
  expect reviewed([1]).contains("Peace slipped away on beat 2. Don't wait there.")
}

test "a pause tells of a slip once its beat is over, and playing on never does" {
  tab = play_to(4)
  tab.press("escape")
  expect tab.is_visible("Resume") and not tab.has_text(css("main"), "slipped")
  tab.click("Resume")
  wait(1500ms)
  expect not tab.has_text(css("main"), "slipped")
  tab.press("escape")
  expect text_of(tab, "#slip") == "Peace slipped away on beat 5. Wait there."
  expect tab.is_focused("Resume") and text_of(tab, ".window .slip") == "Slip 5"
  tab.click("Resume")
  expect not tab.has_text(css("main"), "slipped") and tab.count(css(".slip")) == 0
  wait(13s)
  expect tab.is_visible("Try again") and text_of(tab, "#points") == "80"
}

test "a pause keeps quiet about the third star" {
  tab = play_to(4)
  tab.press("space")
  wait(3s)
  tab.press("escape")
  expect tab.is_visible("Resume") and not tab.has_text(css("main"), "slipped")
}

test "exactly half of the sour beats earns a star, and one more earns none" {
  set_time_limit(120s)
  half = step_through([3, 9, 18], address: "/?scene=4")
  expect summary(half)
    == "1 | An uneasy truce | 5 clashes, 1 sigh and 2 beats alone. Peace slipped away on beat 23. Wait there. | 275"
  expect sour_beats(open_tab("/?scene=4")) == 14 and sour_beats(half) == 7

  more = step_through([4, 9, 14], address: "/?scene=6")
  expect summary(more)
    == "0 | Still quarreling | 7 clashes, 4 sighs and 5 beats alone. Peace slipped away on beat 16. Wait there. | 350"
  expect sour_beats(open_tab("/?scene=6")) == 22 and sour_beats(more) == 12
}

fn sour_beats(tab: BrowserTab) -> Int { tab.count(css(".beat.clash, .beat.alone")) }

test "Escape, or leaving the window, stops the playback and leaves the review" {
  set_time_limit(120s)
  tab = step_through([3, 9])
  expect becomes_true(10s, () => is_on_beat(tab, 2))
  if each(true, false) {
    tab.press("escape")
  } else {
    tab.hide()
    tab.show()
  }

  wait(5s)
  expect Speaker.play.calls.size == 17 + 3 and tab.count(css(".now")) == 0
  expect summary(tab) == "3 | Perfect harmony | 0 clashes and 2 sighs. Bravo! | 200"
  expect tab.is_visible("Play it back") and not tab.is_visible("Resume")
}

test "the steps in README.md win the first quarrel" {
  set_time_limit(120s)
  tab = open_tab("/")
  tab.type("Pace", "Beat by beat")
  tab.click("Start")
  for (key, times) in [("right", 3), ("space", 1), ("right", 6), ("space", 1), ("right", 8)] {
    for _ in 0..times { tab.press(key) }
  }

  expect summary(tab) == "3 | Perfect harmony | 0 clashes and 2 sighs. Bravo! | 200"
  expect tab.is_visible("Stop playback")
}
