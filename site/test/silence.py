#!/usr/bin/env python3
"""Listens to the built page, and checks that a sigh's bell stops when the instruments do."""
import random
import sys
import unittest

sys.dont_write_bytecode = True
from harness.hearing import excerpt, peak, strength
from harness.moves import FIRST_BEAT, START, click, hurry_to, press
from harness.recording import SAMPLE_RATE, record

FAINT = 0.001

# With a wait on beat 3 of the first scene, the bell rings on beat 5, an octave above the clarinet's F5.
BELL = 89


def seconds_to_silence(sound, start, level=FAINT):
    last = max(index for side in sound for index, sample in enumerate(side) if abs(sample) > level)
    return last / SAMPLE_RATE - start


def bell_strength(sound, at):
    return strength(excerpt(sound[0], at, 0.1), BELL)


class Silence(unittest.TestCase):
    def test_the_page_falls_silent_as_soon_with_a_bell_as_without(self):
        def silence_after(beat, button):
            waits = [press(3.5, " ")] if beat > 3 else []
            sound = record(FIRST_BEAT + beat + 2, [START, *waits, click(beat + 0.1, button)])
            return seconds_to_silence(sound, FIRST_BEAT + beat + 0.1, level=0.003)

        for button in ["Sound", "Pause"]:
            with self.subTest(button):
                self.assertLess(silence_after(5, button), silence_after(1, button) + 0.1)

    def test_only_the_echo_outlasts_the_instruments_whatever_stops_them(self):
        # Each is the moves that lead up to a bell, and the time at which it rings.
        playing = [*hurry_to(5, waits=[3]), (0.5, "pace", "normal")], 0.5
        playback = [*hurry_to(17, waits=[3, 9]), (1.8, "pace", "normal")], 1.7 + (4 + 5) * 60 / 104
        buttons = ["Sound", "Pause", "Start over", "New tunes", "How to play", "Who Leads"]
        stops = [
            *[(playing, ("click", name)) for name in buttons],
            *[(playback, ("click", name)) for name in ["Stop playback", "Try again", "Next quarrel"]],
            (playing, ("press", "Escape")),
            (playing, ("leave",)),
        ]

        draw = random.Random(0)
        for (moves, rings), stop in stops:
            at = rings + draw.uniform(0.15, 0.4)
            with self.subTest(stop=stop, at=at):
                sound = record(round(at + 1.5), [*moves, (at, *stop)], has_hall=False)
                self.assertGreater(bell_strength(sound, rings + 0.05), 0.035, "no bell rang")

                # After a restart, this is the time between the first two ticks.
                self.assertLess(peak(sound, at + 0.25, 0.7), FAINT)

    def test_a_bell_dies_away_with_notes_that_nothing_follows(self):
        def silence_after(beat):
            sound = record(4, [(0, "click", "The Last Word"), *hurry_to(beat)], has_hall=False)
            return seconds_to_silence(sound, beat / 10)

        # The last scene has the shortest notes, and its first sigh resolves on beat 14.
        self.assertLess(silence_after(14), silence_after(7) + 0.05)

    def test_a_bell_that_was_stopped_does_not_come_back(self):
        for stop, go_on in [("Pause", "Resume"), ("Sound", "Sound")]:
            with self.subTest(stop):
                moves = [(0.5, "pace", "fast"), (0.54, "click", stop), (0.7, "click", go_on)]
                sound = record(2, [*hurry_to(5, waits=[3]), *moves], has_hall=False)

                # The clarinet has a little of the bell's pitch itself.
                for tenth in range(8, 16):
                    self.assertLess(bell_strength(sound, tenth / 10), 0.015)
                self.assertGreater(peak(sound, 1.4, 0.2), 0.1, "the music didn't go on")


if __name__ == "__main__":
    unittest.main()
