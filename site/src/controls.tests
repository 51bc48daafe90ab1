import test_tabs { css, open_tab, wait }
import ./listening { Silence }
import ./playing { follow_cues, play_to, step_on, step_to }
import ./reading { drawn_notes, drawn_verdicts, is_on_beat, restored, rushed, text_of }
import ./speaker { Speaker }

with test_tabs, Speaker = Silence {}

test "two taps in the right places restore the duet" {
  set_time_limit(120s)
  tab = play_to(3)
  expect text_of(tab, ".note.now text") == "B | G"
  tab.press("space")
  expect text_of(tab, "#waits") == "1 wait left" and tab.count(css(".spent")) == 1
  expect text_of(tab, "#points") == "30"
  wait(6s)
  expect text_of(tab, "#points") == "105"
  tab.click("Hold to wait")
  expect drawn_verdicts(tab) == restored and tab.is_visible("No waits left")
  expect drawn_notes(tab, "clarinet") == "E C D G F G E C A G A C D B C"
  wait(8s)
  expect text_of(tab, "#points") == "200" and text_of(tab, "#par") == "points · 200 to match"
}

test "one click, tap or key spends one wait" {
  set_time_limit(120s)
  tab = play_to(0)
  match each(0..4) {
    0 => tab.click("Hold to wait")
    1 => tab.tap("Hold to wait")
    2 => tab.press("enter")
    else => tab.press("space")
  }

  wait(3s)
  expect text_of(tab, "#waits") == "1 wait left"
}

test "a right click spends no wait" {
  set_time_limit(120s)
  tab = play_to(0)
  tab.right_click("Hold to wait")
  wait(3s)
  expect text_of(tab, "#waits") == "2 waits left"
}

test "the arrow key skips no note while the clock runs, or in a pause" {
  tab = play_to(3)
  if each(false, true) { tab.press("escape") }
  tab.press("right")
  expect text_of(tab, ".note.now text") == "B | G"
}

test "holding spends a wait on each beat, while the bassoon carries on" {
  tab = play_to(0)
  tab.key_down("space")
  tab.key_repeat("space")
  wait(1s)
  expect text_of(tab, "#waits") == "1 wait left"
  wait(1s)
  expect text_of(tab, "#waits") == "0 waits left" and text_of(tab, ".note.now text") == "G | E"
  expect tab.attribute(css(".clarinet .now rect"), "width") == "172"
  wait(1s)
  expect text_of(tab, ".note.now text") == "B | C"
}

test "a press costs nothing during the count-in, or once the clarinet has finished" {
  tab = play_to(-2)
  expect tab.is_visible("Starting in 2")
  tab.press("space")
  wait(17s)
  expect tab.is_visible("The clarinet has finished")
  tab.press("space")
  expect text_of(tab, "#waits") == "2 waits left"
}

test "a finger that slides off or is interrupted lets go" {
  set_time_limit(120s)
  tab = play_to(0)
  tab.finger_down("Hold to wait", 100.0, 30.0)
  if each(true, false) {
    tab.cancel_touch()
  } else {
    tab.finger_move("Hold to wait", 100.0, -150.0)
    tab.finger_up()
  }

  wait(3s)
  expect text_of(tab, "#waits") == "1 wait left"
}

test "two keys at once are one hold, which lasts until both are up" {
  tab = play_to(0)
  tab.key_down("space")
  tab.key_down("enter")
  tab.key_up("space")
  expect text_of(tab, "#waits") == "1 wait left"
  wait(2s)
  expect text_of(tab, "#waits") == "0 waits left"
}

test "leaving the tab pauses the music and lets go of the button" {
  tab = play_to(2)
  tab.key_down("space")
  tab.hide()
  wait(10s)
  tab.show()
  wait(10s)
  expect text_of(tab, "#points") == "20"
  tab.click("Resume")
  wait(3s)
  expect text_of(tab, "#waits") == "1 wait left"
}

test "starting over gives the waits back, and Space still waits afterward" {
  tab = play_to(2)
  tab.press("space")
  tab.click("Start over")
  expect drawn_verdicts(tab) == rushed and text_of(tab, "#points") == "0"
  wait(3500ms)
  tab.press("space")
  expect text_of(tab, "#waits") == "1 wait left"
}

test "letting go of Space after a pause doesn't resume" {
  tab = play_to(2)
  tab.key_down("space")
  tab.press("escape")
  tab.key_repeat("space")
  tab.key_up("space")
  expect tab.is_visible("Resume")
  tab.press("space")
  expect tab.is_visible("Hold to wait") and text_of(tab, "#waits") == "1 wait left"
}

test "someone with only a keyboard can find out what the round arrow does, before pressing it" {
  set_time_limit(120s)
  tab = play_to(2)
  expect not tab.has_text(css(".desk"), "Start over")
  tab.press("shift+tab")
  wait(1s)
  expect tab.is_focused("Start over") and tab.has_text(css(".desk"), "Start over")
}

test "every button shows some words when Tab reaches it, in any phase and at any pace" {
  set_time_limit(120s)
  tab = open_tab("/")
  tab.set_frame_rate(10)
  match each(0..5) {
    0 => {}
    1 => tab.click("Start")
    2 => {
      tab.type("Pace", "Beat by beat")
      tab.click("Start")
    }
    3 => {
      tab.click("Start")
      tab.press("escape")
    }
    else => follow_cues(tab)
  }

  tab.focus(css(".scene:first-child"))
  while not tab.is_focused("Sound") {
    tab.press("tab")
    for words in tab.texts(css("button:focus")) { expect not words.is_blank() }
  }
}

test "with Alt or Command, the arrow key is left to the browser" {
  tab = step_to(3)
  for key in ["alt+right", "meta+right"] {
    tab.press(key)
    expect is_on_beat(tab, 3)
  }

  tab.press("right")
  expect is_on_beat(tab, 4)
}

test "a mouse that slides off the big button holds it until it's let go" {
  set_time_limit(120s)
  tab = step_to(0, address: "/?scene=7")
  tab.hover("Hold to wait")
  tab.pointer_down()
  tab.point_at(css("h1"), 5.0, 5.0)
  step_on(tab, 2, [])
  tab.pointer_up()
  step_on(tab, 2, [])
  expect text_of(tab, "#waits") == "8 waits left" and tab.count(css(".held")) == 0
}
