import test_tabs { css, wait }
import ./reading { Silence, drawn_verdicts, play_through, play_to, restored, rushed, text_of }
import ./speaker { Speaker }

with test_tabs, Speaker = Silence {}

fn reviewed(taps: [Int]) -> Text {
  tab = play_through(taps)
  stars = tab.count(css(".review .won"))
  "{stars} | {text_of(tab, "#ending > :last-child, .review p, #points")}"
}

test "just listening earns no star" {
  expect reviewed([])
    == "0 | Still quarreling | 7 clashes, 0 sighs and 2 beats alone. Peace slipped away on beat 5. Wait there. | 80"
}

test "mending most of it is a truce" {
  expect reviewed([3, 12])
    == "1 | An uneasy truce | 1 clash and 1 sigh. Peace slipped away on beat 11. Wait there. | 175"
}

test "waiting just before each clash makes peace, but misses the sighs" {
  expect reviewed([4, 10])
    == "2 | Peace at last | 0 clashes and 0 sighs. The third star slipped away on beat 4. Wait there. | 170"
}

test "the original duet earns three stars" {
  expect reviewed([3, 9]) == "3 | Perfect harmony | 0 clashes and 2 sighs. Bravo! | 200"
}

test "Space changes nothing in the playback, which can be stopped, repeated or left" {
  tab = play_through([3, 9])
  wait(3s)
  tab.press("space")
  tab.click("Stop playback")
  tab.click("Play it back")
  wait(3s)
  expect drawn_verdicts(tab) == restored and text_of(tab, "#points") == "200"
  tab.click("Try again")
  expect drawn_verdicts(tab) == rushed and tab.is_visible("Starting in 3")
}

test "a wait too many is a slip too" {
  expect reviewed([1]).contains("Peace slipped away on beat 2. Don't wait there.")
}

test "a pause tells of a slip once its beat is over, and playing on never does" {
  tab = play_to(4)
  tab.press("escape")
  expect tab.is_visible("Resume") and not tab.has_text(css("main"), "slipped")
  tab.click("Resume")
  wait(1500ms)
  expect not tab.has_text(css("main"), "slipped")
  tab.press("escape")
  expect text_of(tab, "#slip") == "Peace slipped away on beat 5. Wait there."
  expect tab.is_focused("Resume") and text_of(tab, ".window .slip") == "Slip 5"
  tab.click("Resume")
  expect not tab.has_text(css("main"), "slipped") and tab.count(css(".slip")) == 0
  wait(13s)
  expect tab.is_visible("Try again") and text_of(tab, "#points") == "80"
}

test "a pause keeps quiet about the third star" {
  tab = play_to(4)
  tab.press("space")
  wait(3s)
  tab.press("escape")
  expect tab.is_visible("Resume") and not tab.has_text(css("main"), "slipped")
}
