import test_tabs { css, open_tab, wait }
import ./reading {
  Silence, drawn_notes, drawn_verdicts, follow_cues, play_through, play_to, rushed, text_of,
}
import ./speaker { Speaker }

with test_tabs, Speaker = Silence {}

test "peace leads on to the next quarrel" {
  tab = play_through([4, 10])
  tab.click("Next quarrel")
  expect text_of(tab, "#scene") == "No. 2, Who Leads, in F major"
  expect text_of(tab, "#waits, #points") == "3 waits left | 0"
  expect drawn_verdicts(tab).size == 25 and tab.is_focused("Start")
}

test "stars outlast a worse try and a reload" {
  tab = play_through([4, 10])
  tab.click("Try again")
  wait(25s)
  expect not tab.is_visible("Next quarrel")
  tab.reload()
  expect tab.count(css(".scene:first-child .won")) == 2 and tab.count(css(".won")) == 2
}

test "new tunes are different, and a friend gets them from the address" {
  tab = open_tab("/?scene=3")
  before = drawn_notes(tab, "clarinet")
  tab.click("New tunes")
  expect drawn_notes(tab, "clarinet") != before
  friend = open_tab(tab.address(), browser: "phone")
  expect drawn_notes(friend, "clarinet") == drawn_notes(tab, "clarinet")
}

test "a mangled address still gives a quarrel" {
  expect drawn_verdicts(open_tab("/?scene=x&tunes=99999999999999999999999")) == rushed
  expect text_of(open_tab("/?scene=99&tunes=-5"), "#scene b") == "The Last Word"
}

test "choosing another quarrel stops the one that's playing" {
  tab = play_to(2)
  tab.click(css(".scene:last-child"))
  wait(5s)
  expect Speaker.play.calls.size == 3 and text_of(tab, "#waits") == "10 waits left"
}

test "following the cues wins the last quarrel, which offers an encore" {
  set_time_limit(120s)
  tab = open_tab("/?scene=7")
  follow_cues(tab)
  expect tab.is_visible("Perfect harmony") and tab.count(css(".beat")) == 49
  before = drawn_notes(tab, "clarinet")
  tab.click("Encore")
  expect text_of(tab, "#scene b") == "The Last Word" and drawn_notes(tab, "clarinet") != before
}
