// The row "If you wait now", and the forecast that's spoken. The code counts beats from 0, and the
// forecast counts them from 1.
import random
import test_tabs { BrowserTab, css }
import ./composer { compose }
import ./listening { Silence }
import ./performance { Performance }
import ./playing { step_to }
import ./reading { drawn_preview, drawn_verdicts, letter, text_of }
import ./scenes { scenes }
import ./speaker { Speaker }

with test_tabs, Speaker = Silence {}

test "the preview warns that a wait would spoil the sigh that's sounding" {
  tab = step_to(7, address: "/?scene=3")
  expect drawn_verdicts(tab)[7..8] == "s" and drawn_preview(tab)[..11] == "       x..x"
  expect text_of(tab, "#forecast")
    == "Beat 8: sigh, or clash if you wait. Beat 9: harmony, or harmony if you wait."
}

test "the preview tells that a wait would make a sigh of the clash that's sounding" {
  tab = step_to(11, address: "/?scene=2")
  expect drawn_verdicts(tab)[11..12] == "x" and drawn_preview(tab)[..14] == "           s.x"
  expect text_of(tab, "#forecast")
    == "Beat 12: clash, or sigh if you wait. Beat 13: harmony, or harmony if you wait."
  tab.press("right")
  expect drawn_verdicts(tab)[11..12] == "x"
}

test "the forecast leaves out a sounding beat that a wait wouldn't change" {
  tab = step_to(3)
  expect drawn_preview(tab) == "   .s......x.x.x_"
  expect text_of(tab, "#forecast") == "Beat 5: harmony, or sigh if you wait."
}

// Compares the preview with two scores: the one that's showing, and the one that a wait would
// leave.
fn expect_whole_preview(tab: BrowserTab, performance: Performance) {
  var waited = copy performance
  waited.wait()
  can_wait = waited != performance
  now = performance.beat

  var marks = List<Text>(), spoken = List<Text>()
  for beat, after in waited.verdicts() {
    before = performance.verdicts()[beat]
    if can_wait and (beat >= now or after != before) {
      marks.push(".preview [data-beat='{beat}'] .{after.name}")
    }

    if beat == now + 1 or (beat <= now and after != before) {
      otherwise = if can_wait { ", or {after.name} if you wait" } else { "" }
      spoken.push("Beat {beat + 1}: {before.name}{otherwise}.")
    }
  }

  // Asking for all the marks at once is much quicker than drawn_preview.
  expect tab.count(css(".preview .mark")) == marks.size
  if can_wait { expect tab.count(css(marks.join(", "))) == marks.size }
  expect text_of(tab, "#forecast") == spoken.join(" ")
}

test "on every beat of every quarrel, the preview has each verdict that a wait would change" {
  set_time_limit(120s)
  index = each(0..scenes.size)
  var rng = random.new(index)
  seed = rng.below(1_000_000)
  tab = step_to(0, address: "/?scene={index + 1}&tunes={seed}")
  var performance = Performance(compose(scenes[index].recipe, seed))
  while not performance.is_over() {
    expect_whole_preview(tab, performance)
    if rng.chance(0.15) {
      tab.press("space")
      performance.wait()
      expect drawn_verdicts(tab) == performance.verdicts().map(letter).join("")
    } else {
      tab.press("right")
      performance.advance(false)
    }
  }
}
