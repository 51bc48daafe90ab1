#!/usr/bin/env python3
"""Listens to the built page, and checks that a sigh's bell stops when the instruments do."""
import sys
import unittest

sys.dont_write_bytecode = True
from listen import FIRST_BEAT, START, click, peak, press
from recording import SAMPLE_RATE, record


def seconds_to_silence(sound, start):
    """How long after `start` the last sample comes that could be heard."""
    last = max(index for side in sound for index, sample in enumerate(side) if abs(sample) > 0.003)
    return last / SAMPLE_RATE - start


class Silence(unittest.TestCase):
    def test_the_page_falls_silent_as_soon_with_a_bell_as_without(self):
        def silence_after(beat, button):
            waits = [press(3.5, " ")] if beat > 3 else []
            sound = record(FIRST_BEAT + beat + 2, [START, *waits, click(beat + 0.1, button)])
            return seconds_to_silence(sound, FIRST_BEAT + beat + 0.1)

        for button in ["Sound", "Pause"]:
            with self.subTest(button):
                self.assertLess(silence_after(5, button), silence_after(1, button) + 0.1)


if __name__ == "__main__":
    unittest.main()
