import test_tabs { open_tab }
import ./reading { drawn_notes, drawn_verdicts, rushed }

with test_tabs

test "the score shows both tunes, and where they clash" {
  tab = open_tab("/")
  expect drawn_notes(tab, "clarinet") == "E C D G F G E C A G A C D B C"
  expect drawn_notes(tab, "bassoon") == "C E G B A E G A E G F A G G C"
  expect drawn_verdicts(tab) == rushed
}
