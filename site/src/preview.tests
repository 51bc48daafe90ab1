// The row "If you wait now", and the forecast that's spoken. The code counts beats from 0, and the
// forecast counts them from 1.
import test_tabs
import ./reading { Silence, drawn_outlook, drawn_verdicts, step_to, text_of }
import ./speaker { Speaker }

with test_tabs, Speaker = Silence {}

test "the preview warns that a wait would spoil the sigh that's sounding" {
  tab = step_to(7, address: "/?scene=3")
  expect drawn_verdicts(tab)[7..8] == "s" and drawn_outlook(tab)[..11] == "       x..x"
  expect text_of(tab, "#forecast")
    == "Beat 8: sigh, or clash if you wait. Beat 9: harmony, or harmony if you wait."
}

test "the preview tells that a wait would make a sigh of the clash that's sounding" {
  tab = step_to(11, address: "/?scene=2")
  expect drawn_verdicts(tab)[11..12] == "x" and drawn_outlook(tab)[..14] == "           s.x"
  expect text_of(tab, "#forecast")
    == "Beat 12: clash, or sigh if you wait. Beat 13: harmony, or harmony if you wait."
  tab.press("right")
  expect drawn_verdicts(tab)[11..12] == "x"
}

test "the forecast leaves out a sounding beat that a wait wouldn't change" {
  tab = step_to(3)
  expect drawn_outlook(tab) == "   .s......x.x.x_"
  expect text_of(tab, "#forecast") == "Beat 5: harmony, or sigh if you wait."
}
