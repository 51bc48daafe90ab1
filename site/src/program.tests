import test_tabs { css, open_tab, wait }
import ./listening { Silence }
import ./playing { follow_cues, play_through, play_to }
import ./reading { drawn_notes, drawn_verdicts, rushed, text_of }
import ./speaker { Speaker }

with test_tabs, Speaker = Silence {}

test "peace leads on to the next quarrel" {
  tab = play_through([4, 10])
  tab.click("Next quarrel")
  expect text_of(tab, "#scene") == "No. 2, Who Leads, in F major"
  expect text_of(tab, "#waits, #points") == "3 waits left | 0"
  expect drawn_verdicts(tab).size == 25 and tab.is_focused("Start")
}

test "stars outlast a worse try and a reload" {
  set_time_limit(120s)
  tab = play_through([4, 10])
  tab.click("Try again")
  wait(25s)
  expect not tab.is_visible("Next quarrel")
  tab.reload()
  expect tab.count(css(".scene:first-child .won")) == 2 and tab.count(css(".won")) == 2
}

test "new tunes are different, and a friend gets them from the address" {
  tab = open_tab("/?scene=3")
  before = drawn_notes(tab, "clarinet")
  tab.click("New tunes")
  expect drawn_notes(tab, "clarinet") != before
  friend = open_tab(tab.address(), browser: "phone")
  expect drawn_notes(friend, "clarinet") == drawn_notes(tab, "clarinet")
}

test "a mangled address still gives a quarrel" {
  expect drawn_verdicts(open_tab("/?scene=x&tunes=99999999999999999999999")) == rushed
  expect text_of(open_tab("/?scene=99&tunes=-5"), "#scene b") == "The Last Word"
}

test "choosing another quarrel stops the one that's playing" {
  tab = play_to(2)
  tab.click(css(".scene:last-child"))
  wait(5s)
  expect Speaker.play.calls.size == 3 and text_of(tab, "#waits") == "10 waits left"
}

test "following the cues wins the last quarrel, which offers an encore" {
  set_time_limit(120s)
  tab = open_tab("/?scene=7")
  follow_cues(tab)
  expect tab.is_visible("Perfect harmony") and tab.count(css(".beat")) == 49
  before = drawn_notes(tab, "clarinet")
  tab.click("Encore")
  expect text_of(tab, "#scene b") == "The Last Word" and drawn_notes(tab, "clarinet") != before
}

test "an address that was sent to a friend goes on giving the same tunes" {
  for (query, tune, par) in [
    ("tunes=4242", "G F G E D E G A F E A F D B C", 200),
    ("scene=2&tunes=4242", "F A B♭ C E F D B♭ C B♭ C B♭ G A B♭ C B♭ G E G E F", 280),
    ("scene=4&tunes=0", "B C D B A B F♯ G B D C E F♯ A G F♯ G E D B D E D C A F♯ B G", 360),
    ("scene=5", "G F G C B♭ A D E♭ G F E♭ G E♭ D B♭ A C E♭ D E♭ D G F E♭ C B♭ G A B♭ F♯ G", 385),
    (
      "scene=99&tunes=-5",
      "F D C B♭ D E♭ G A F A G E♭ B♭ C D C E♭ F E♭ F D G A F A G A F E♭ C D B♭ A C E♭ F D A B♭",
      535,
    ),
  ] {
    tab = open_tab("/?{query}")
    expect drawn_notes(tab, "clarinet") == tune
      and text_of(tab, "#par") == "points · {par} to match"
  }
}
