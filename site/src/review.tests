import test_tabs { css, wait }
import ./reading { Silence, drawn_verdicts, play_through, restored, rushed, text_of }
import ./speaker { Speaker }

with test_tabs, Speaker = Silence {}

fn reviewed(taps: [Int]) -> Text {
  tab = play_through(taps)
  stars = tab.count(css(".review .won"))
  "{stars} | {text_of(tab, "#ending > :last-child, .review p, #points")}"
}

test "just listening earns no star" {
  expect reviewed([])
    == "0 | Still quarreling | 7 clashes, 0 sighs and 2 beats alone. Try waiting just before a clash. | 80"
}

test "mending most of it is a truce" {
  expect reviewed([3, 12])
    == "1 | An uneasy truce | 1 clash and 1 sigh. Peace takes every wait, and no clashes. | 175"
}

test "waiting just before each clash makes peace, but misses the sighs" {
  expect reviewed([4, 10])
    == "2 | Peace at last | 0 clashes and 0 sighs. Find more sighs for the third star. | 170"
}

test "the original duet earns three stars" {
  expect reviewed([3, 9]) == "3 | Perfect harmony | 0 clashes and 2 sighs. Bravo! | 200"
}

test "Space changes nothing in the playback, which can be stopped, repeated or left" {
  tab = play_through([3, 9])
  wait(3s)
  tab.press("space")
  tab.click("Stop playback")
  tab.click("Play it back")
  wait(3s)
  expect drawn_verdicts(tab) == restored and text_of(tab, "#points") == "200"
  tab.click("Try again")
  expect drawn_verdicts(tab) == rushed and tab.is_visible("Starting in 3")
}
