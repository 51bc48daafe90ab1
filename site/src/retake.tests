// Retakes, on the page. The helpers count beats from 0, and the page counts them from 1.
import test_tabs { css, wait }
import ./listening { Silence, clarinet_since }
import ./playing { play_through, play_to, step_on, step_through }
import ./reading { drawn_verdicts, figures, is_on_beat, restored, rushed, stars, text_of }
import ./speaker { Speaker }

with test_tabs, Speaker = Silence {}

test "two retakes lead from one star to three" {
  set_time_limit(120s)
  tab = play_through([3])
  expect text_of(tab, "#points") == "145" and stars(tab) == 1
  expect tab.has_text(css(".review"), "Peace slipped away on beat 11. Wait there.")
  expect text_of(tab, ".review button") == "Take it from beat 11 | Try again | Play it back"
  expect text_of(tab, ".review .primary") == "Take it from beat 11"

  tab.click("Take it from beat 11")
  wait(500ms)
  for count in [3, 2, 1] {
    expect text_of(tab, ".wait small") == "Starting in {count}, yours from beat 11"
    expect figures(tab) == "1 wait left | 75" and tab.count(css(".now, .preview")) == 0
    tab.press("space")
    wait(1s)
  }

  for (note, points) in [("G", 75), ("E", 85), ("C", 95), ("A", 105)] {
    expect text_of(tab, ".wait small") == "You take over on beat 11"
    expect text_of(tab, ".window .takeover, .takeover-notice") == "From 11 | You take over here"
    expect tab.count(css(".slip")) == 0
    expect text_of(tab, ".clarinet .now text") == note and tab.count(css(".preview")) == 0
    tab.press("space")
    expect figures(tab) == "1 wait left | {points}"
    wait(1s)
  }

  expect Speaker.tick.calls.size == 3 + 3 and clarinet_since(17) == "G E C A G"
  expect figures(tab) == "1 wait left | 115" and tab.is_visible("If you wait now")
  expect tab.count(css(".takeover-notice")) == 0
  tab.press("space")
  wait(7s)
  expect tab.count(css(".takeover")) == 0
  expect text_of(tab, "#points") == "185" and stars(tab) == 2
  wait(15s)
  expect clarinet_since(17 + 11) == "E C D G - F G E C A G - A C D B C"

  expect tab.has_text(css(".review"), "The third star slipped away on beat 10. Wait there.")
  expect text_of(tab, ".review .primary") == "Next quarrel"
  tab.click("Take it from beat 10")
  wait(7500ms)
  expect figures(tab) == "1 wait left | 105"
  tab.press("space")
  wait(25s)
  expect text_of(tab, "#points") == "200" and stars(tab) == 3 and drawn_verdicts(tab) == restored
  expect not tab.has_text(css("main"), "slipped") and not tab.has_text(css("main"), "Take it from")
  tab.reload()
  expect tab.count(css(".scene:first-child .won")) == 3
}

test "beat by beat, a retake opens at once, on a note that's still held" {
  tab = step_through([3, 3])
  expect text_of(tab, "#points") == "155"
  expect tab.has_text(css(".review"), "Peace slipped away on beat 5. Don't wait there.")
  tab.click("Take it from beat 5")
  expect is_on_beat(tab, 4) and figures(tab) == "1 wait left | 40"
  expect text_of(tab, ".clarinet .now text") == "G" and clarinet_since(17) == "-"
  expect Speaker.tick.calls.size == 0
  if each(true, false) {
    step_on(tab, 13, [5])
    expect text_of(tab, "#points") == "200"
  } else {
    tab.click("Start over")
    expect is_on_beat(tab, 0) and figures(tab) == "2 waits left | 0"
  }
}

test "near the top, the lead-in has as many beats as there are" {
  set_time_limit(120s)
  tab = play_through([1])
  tab.click("Take it from beat 2")
  wait(3500ms)
  expect Speaker.tick.calls.size == 3 + 3 and clarinet_since(17) == "E"
  expect tab.is_visible("You take over on beat 2")
  wait(1s)
  expect tab.is_visible("If you wait now") and figures(tab) == "2 waits left | 10"
}

test "the last quarrel is retaken from a slip that comes ten beats before the first clash" {
  set_time_limit(120s)
  tab = step_through([7], address: "/?scene=7")
  expect drawn_verdicts(tab).find('x') == 37
  expect tab.has_text(css(".review"), "Peace slipped away on beat 28. Wait there.")
  tab.click("Take it from beat 28")
  expect figures(tab) == "9 waits left | 315"
}

test "a pause offers the retake beside Resume" {
  tab = play_to(5)
  tab.press("escape")
  expect tab.is_visible("Resume")
  tab.click("Take it from beat 5")
  wait(7500ms)
  expect clarinet_since(6) == "E C D G F" and figures(tab) == "2 waits left | 40"
}

test "a button that's held through the lead-in waits as my beat ends, as after a count-in" {
  set_time_limit(120s)
  tab = play_through([3])
  tab.click("Take it from beat 11")
  tab.key_down("space")
  wait(7500ms)
  expect figures(tab) == "1 wait left | 115"
  wait(1s)
  expect clarinet_since(17) == "G E C A G -"
}

test "a lead-in outlasts a pause and a change of pace" {
  set_time_limit(120s)
  tab = play_through([3])
  tab.click("Take it from beat 11")
  wait(1500ms)
  tab.press("escape")
  expect not tab.has_text(css("main"), "slipped")
  tab.type("Pace", "Beat by beat")
  tab.click("Resume")
  expect text_of(tab, "#forecast") == ""
  step_on(tab, 5, [0, 1, 2, 3, 4, 5])
  expect text_of(tab, "#forecast") == "Beat 11: harmony."
  step_on(tab, 1, [0])
  expect clarinet_since(17) == "G E C A G" and figures(tab) == "1 wait left | 115"
}

test "after a retake, Try again goes from the top, and the cues are still the original's" {
  tab = step_through([3])
  tab.click("Take it from beat 11")
  expect text_of(tab, ".cue[data-beat='3'], .cue[data-beat='9']") == "wait | wait"
  step_on(tab, 7, [])
  tab.click("Try again")
  expect drawn_verdicts(tab) == rushed and figures(tab) == "2 waits left | 0"
}
