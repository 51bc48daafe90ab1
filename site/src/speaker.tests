import test_tabs { wait }
import ./keys { note_name }
import ./listening { Silence, bassoon_since, clarinet_since, played }
import ./playing { play_through, play_to }
import ./sounding { Tone }

with test_tabs, Speaker = Silence {}

fn with_octaves(tones: [Tone]) -> Text {
  tones
    .map(tone => if tone.is_tied { "-" } else { "{note_name(tone.pitch)}{tone.pitch / 12 - 1}" })
    .join(" ")
}

test "the notes that sound are the ones on the score, and a bell rings as a sigh resolves" {
  tab = play_to(3)
  tab.press("space")
  wait(20s)
  expect Speaker.tick.calls.size == 3
  expect clarinet_since(0) == "E C D G - F G E C A G A C D B C"
  expect bassoon_since(0) == "C E G B A - E G A - E G F A G G C"
  expect played().find_where(heard => heard.resolves_sigh) == 5
}

test "pausing stops the sound" {
  tab = play_to(1)
  hushes = Speaker.hush.calls.size
  tab.press("escape")
  wait(5s)
  expect Speaker.hush.calls.size == hushes + 1 and played().size == 2
}

test "resuming takes the beat's notes again, but not its bell" {
  tab = play_to(3)
  tab.press("space")
  wait(2s)
  tab.press("escape")
  tab.click("Resume")
  expect clarinet_since(0) == "E C D G - F F"
  expect played().count(heard => heard.resolves_sigh) == 1
}

test "the reconciled duet plays back once by itself, with the player's own waits" {
  _ = play_through([4, 10])
  wait(30s)
  duet = "E C D G F - G E C A G - A C D B C"
  expect clarinet_since(0) == "{duet} {duet}"
}

test "a playback that's asked for has every note, even after one that was stopped" {
  tab = play_through([3, 9])
  wait(5s)
  tab.click("Stop playback")
  earlier = played().size
  tab.click("Play it back")
  wait(15s)
  expect clarinet_since(earlier) == "E C D G - F G E C A - G A C D B C"
}

test "a page that stutters still plays every note, in the performance and in its playback" {
  tab = play_to(3)
  tab.press("space")
  wait(6s)
  tab.press("space")

  // Each frame now lasts longer than a beat, and the music slows down for them.
  tab.type("Pace", "Fast")
  tab.set_frame_rate(1)
  wait(6s)
  expect played().size == 11

  wait(3m)
  high = "E C D G - F G E C A - G A C D B C"
  low = "C E G B A - E G A - E G F A G G C"
  expect clarinet_since(0) == "{high} {high}"
  expect bassoon_since(0) == "{low} {low}"
}

test "the notes that are judged are those that listen.py listens for, octave and all" {
  _ = play_through([])
  expect with_octaves(played().map(heard => heard.bassoon))
    == "C3 E3 G2 B2 A2 - E3 G3 A2 - E3 G3 F2 A2 G2 G3 C3"
  expect with_octaves(played().filter_map(heard => heard.clarinet))
    == "E5 C5 D5 G5 F5 G5 E5 C5 A4 G4 A4 C5 D5 B4 C5"
}
