#!/usr/bin/env python3
"""Listens to the built page, writes down each instrument's notes, and compares them with the score's."""
import itertools
import math
import random
import sys
import unittest

sys.dont_write_bytecode = True
from harness.hearing import BASSOON, DUET, RUSHED, beats_with_a_bell, peak, transcribe, transcribe_between
from harness.moves import FIRST_BEAT, START, click, press, step_through
from harness.recording import record


def without_ties(line):
    notes = line.split()
    return " ".join(itertools.accumulate(notes, lambda last, note: last if note == "-" else note))


class Listening(unittest.TestCase):
    def assert_silent(self, sound, start, seconds):
        self.assertLess(peak(sound, start, seconds), 0.01)

    def test_the_quarrel_sounds_as_it_is_written_after_three_ticks(self):
        sound = record(24, [START])
        for tick in range(FIRST_BEAT):
            self.assertGreater(peak(sound, tick, 0.2), 0.05)
            self.assert_silent(sound, tick + 0.6, 0.3)
        self.assertEqual(transcribe(sound), (BASSOON, RUSHED))
        self.assertLess(peak(sound, 0, 24), 1, "it clips")
        self.assert_silent(sound, 23, 1)

    def test_two_waits_restore_the_duet_which_plays_back(self):
        # The first is a bare click, as a screen reader sends, which a page test can't make.
        sound = record(36, [START, click(3.5, "Hold to wait"), press(9.5, " ")])
        self.assertEqual(transcribe(sound), (BASSOON, DUET))
        self.assertEqual(beats_with_a_bell(sound), [5, 11], "its sighs are on beats 4 and 10")

        # The playback has 104 beats a minute, and begins with four of silence.
        beat_seconds = 60 / 104
        playback = FIRST_BEAT + 17 + 4 * beat_seconds
        self.assertEqual(transcribe(sound, playback, beat_seconds=beat_seconds), (BASSOON, DUET))
        self.assertLess(peak(sound, 0, 36), 1, "it clips")
        self.assert_silent(sound, 35, 1)

    def test_a_pause_cuts_both_notes_short_and_resuming_takes_them_again(self):
        for pause in [press(1.1, "Escape"), (FIRST_BEAT + 1.1, "leave")]:
            with self.subTest(pause):
                sound = record(11, [START, pause, click(4, "Resume")])
                self.assertEqual(transcribe(sound, beats=7), ("C3 _ _ _ E3 G2 B2", "E5 _ _ _ C5 D5 G5"))

    def test_sound_that_comes_back_on_during_a_long_note_has_that_notes_pitch(self):
        sound = record(10, [START, click(1.1, "Sound"), press(4.3, " "), click(4.5, "Sound")])
        self.assertEqual(transcribe(sound, beats=7), ("C3 _ _ _ _ A2 E3", "E5 _ _ _ _ F5 G5"))

    def test_a_quick_step_past_the_clarinets_last_note_leaves_the_bassoon_alone(self):
        times = [beat * 0.5 for beat in range(18)]
        self.assertEqual(transcribe_between(record(9, step_through(times[:-1])), times), (BASSOON, RUSHED))

    def test_each_beat_has_its_own_notes_and_no_others_however_long_the_player_gives_it(self):
        for wait_count in range(3):
            draw = random.Random(wait_count)
            waits = sorted(draw.sample(range(15), wait_count))
            times = [0, *itertools.accumulate(draw.choice([0.4, 0.5, 0.6, 0.8]) for _ in range(17))]
            clarinet = RUSHED.split()
            for beat in waits:
                clarinet.insert(beat + 1, "-")

            # The growl of a clash looks like a break in a long note, so this compares only pitches.
            with self.subTest(waits=waits):
                sound = record(math.ceil(times[-1]), step_through(times[:-1], waits))
                self.assertEqual(
                    [without_ties(line) for line in transcribe_between(sound, times)],
                    [without_ties(line) for line in (BASSOON, " ".join(clarinet[:17]))],
                )


if __name__ == "__main__":
    unittest.main()
