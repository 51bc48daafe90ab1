#!/usr/bin/env python3
"""Listens to the built page, and checks that a wait that's taken back makes no sound."""
import operator
import sys
import unittest

sys.dont_write_bytecode = True
from harness.hearing import BASSOON, DUET, beats_with_a_bell, transcribe
from harness.moves import START, click, press
from harness.recording import record


class TakingBack(unittest.TestCase):
    def test_a_wait_that_is_taken_back_is_not_heard_and_breaks_no_note(self):
        # The bounce is mended by a bare click, as a screen reader sends. The last Backspace is too late.
        taken_back = [press(1.3, " "), press(1.6, "Backspace")]
        bounce = [press(3.4, " "), press(3.5, " "), click(3.8, "Take back a wait")]
        sound = record(20, [START, *taken_back, *bounce, press(9.5, " "), press(11.5, "Backspace")])
        self.assertEqual(transcribe(sound), (BASSOON, DUET))
        self.assertEqual(beats_with_a_bell(sound), [5, 11])

        # Sample for sample, it's the sound of the other waits alone.
        plain = record(20, [START, press(3.4, " "), press(9.5, " ")])
        for side, plain_side in zip(sound, plain):
            self.assertLess(max(map(abs, map(operator.sub, side, plain_side))), 0.001)


if __name__ == "__main__":
    unittest.main()
