#!/usr/bin/env python3
"""Listens to the built page, and checks how a retake begins."""
import sys
import unittest

sys.dont_write_bytecode = True
from harness.hearing import peak, transcribe
from harness.moves import hurry_to
from harness.recording import record


class Retake(unittest.TestCase):
    def test_three_ticks_and_four_beats_lead_in_to_the_players_beat(self):
        moves = [(2, "pace", "normal"), (4, "click", "Take it from beat 11"), (9.5, "press", " "), (11.5, "press", " ")]
        sound = record(15, [*hurry_to(17, waits=[3]), *moves])
        for tick in range(4, 7):
            self.assertGreater(peak(sound, tick, 0.2), 0.05)
            self.assertLess(peak(sound, tick + 0.6, 0.3), 0.01)
        self.assertEqual(transcribe(sound, 7, beats=7), ("E3 G3 A2 - E3 G3 F2", "G5 E5 C5 A4 G4 - A4"))

    def test_a_note_that_is_still_held_is_heard_as_the_retake_opens(self):
        sound = record(8, [*hurry_to(17, waits=[3, 4]), (6, "click", "Take it from beat 5")])
        self.assertEqual(transcribe(sound, 5, beats=2), ("_ A2", "_ G5"))


if __name__ == "__main__":
    unittest.main()
