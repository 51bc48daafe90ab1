import test_tabs { css, open_tab, wait }
import ./listening { Silence }
import ./playing { play_to }
import ./reading { is_on_beat, text_of }
import ./speaker { Speaker }

with test_tabs, Speaker = Silence {}

test "beat by beat, the music waits for the player, and the duet still plays back" {
  set_time_limit(120s)
  tab = open_tab("/")
  tab.type("Pace", "Beat by beat")
  tab.reload()
  tab.click("Start")
  wait(1m)
  for _ in 0..3 { tab.press("right") }
  expect text_of(tab, "#forecast") == "Beat 5: harmony, or sigh if you wait."
  tab.press("space")
  for _ in 0..6 { tab.click("Next beat") }
  tab.press("space")
  for _ in 0..8 { tab.press("right") }
  expect tab.is_visible("Perfect harmony")
  wait(15s)
  expect Speaker.play.calls.size == 2 * 17
}

test "the arrow key goes on a beat straight after Beat by beat is chosen" {
  tab = play_to(3)
  tab.type("Pace", "Beat by beat")
  expect tab.is_focused("Pace") and tab.is_visible("Space waits, and → goes on")
  tab.press("right")
  wait(5s)
  expect tab.value("Pace") == "stepwise" and text_of(tab, ".note.now text") == "A | F"
}

test "a slow pace fits seven beats into ten seconds" {
  tab = play_to(0)
  tab.type("Pace", "Slow")
  wait(10s)
  expect Speaker.play.calls.size == 1 + 7
}

test "with the sound off, the game goes on in silence, and Space doesn't turn it back on" {
  tab = play_to(0)
  tab.click("Sound")
  wait(3s)
  tab.press("space")
  expect Speaker.play.calls.size == 1 and not tab.is_checked("Sound")
  expect text_of(tab, "#waits, #points") == "1 wait left | 30"
}

test "reading the rules pauses the music" {
  tab = play_to(1)
  tab.click("How to play")
  wait(30s)
  expect tab.is_visible("How to make peace")
  tab.click("Got it")
  expect tab.is_visible("Resume") and text_of(tab, "#points") == "10"
}

test "the rules explain slips and retakes, and open at their top on a phone" {
  set_time_limit(120s)
  tab = open_tab("/")
  tab.resize(390, 660)
  tab.click("How to play")
  expect text_of(tab, "dialog b").ends_with("The slip | A retake")
  expect tab.bounding_box(css("dialog h2")).y > tab.bounding_box(css("dialog")).y
}

test "the rules say how to take back a wait, and until when" {
  tab = open_tab("/")
  tab.click("How to play")
  expect tab.has_text(css("dialog"), "Backspace, or “Take back a wait”, gives back your last wait")
  expect tab.has_text(css("dialog"), "the extra beat that it added hasn’t begun")
}

test "at Fast, the twelfth beat is sounding 10.3 seconds after Start" {
  tab = open_tab("/")
  tab.type("Pace", "Fast")
  tab.click("Start")
  wait(10300ms)
  expect is_on_beat(tab, 11) and Speaker.play.calls.size == 12
}

test "the pace and Sound outlast a reload, but Show cues doesn't" {
  tab = open_tab("/")
  tab.type("Pace", "Slow")
  for switch in ["Show cues", "Sound"] { tab.click(switch) }
  expect not tab.is_checked("Show cues")
  tab.reload()
  expect tab.value("Pace") == "slow" and not tab.is_checked("Sound") and tab.is_checked("Show cues")
}
