import test_tabs { open_tab, wait }
import ./playing { play_to }
import ./reading { drawn_notes, drawn_verdicts, rushed, text_of }

with test_tabs

test "the score shows both tunes, and where they clash" {
  tab = open_tab("/")
  expect drawn_notes(tab, "clarinet") == "E C D G F G E C A G A C D B C"
  expect drawn_notes(tab, "bassoon") == "C E G B A E G A E G F A G G C"
  expect drawn_verdicts(tab) == rushed
}

test "the real synthesizer gets through ticks, clashes, a sigh and the bassoon alone" {
  set_time_limit(120s)
  tab = play_to(3)
  tab.press("space")
  wait(15s)
  expect text_of(tab, "#points") != "0" and tab.is_visible("Try again")
}

test "reloading in the middle of a note starts afresh" {
  tab = play_to(1)
  tab.reload()
  expect tab.is_visible("Start") and drawn_verdicts(tab) == rushed
}

test "random clicks and keys break nothing" {
  set_time_limit(180s)
  open_tab("/").run_random_steps(40)
}
