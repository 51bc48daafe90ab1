#!/usr/bin/env python3
"""Looks at the built page with forced colors, as Windows' contrast themes give, light and dark."""
import sys
import unittest

sys.dont_write_bytecode = True
from looking import open_page

# What WCAG asks of small text.
READABLE = 4.5


class LightTheme(unittest.TestCase):
    theme = "light"

    def setUp(self):
        self.page = self.enterContext(open_page(self.theme))

    def play(self, button, waits, beats=17):
        self.page.do("click", button)
        self.page.do("play", beats, waits)

    def stars(self):
        """Those under each quarrel's number, and then the review's."""
        return self.page.look("solidStars", ".stars")

    def assert_readable(self, selector, expected):
        found = self.page.look("contrasts", selector)
        self.assertLessEqual(set(expected), {words for words, _ in found})
        self.assertEqual([(words, ratio) for words, ratio in found if ratio < READABLE], [])

    def test_only_the_stars_that_were_won_are_solid(self):
        self.play("Start", waits=[])
        self.assertEqual(self.stars(), [0, 0, 0, 0, 0, 0, 0, 0])
        self.play("Try again", waits=[4])
        self.assertEqual(self.stars(), [1, 0, 0, 0, 0, 0, 0, 1])
        self.play("Try again", waits=[4, 10])
        self.assertEqual(self.stars(), [3, 0, 0, 0, 0, 0, 0, 3])
        self.page.do("click", "Who Leads")
        self.assertEqual(self.stars(), [3, 0, 0, 0, 0, 0, 0])

    def test_the_cues_and_the_beat_numbers_can_be_read(self):
        self.play("Start", waits=[])
        self.assert_readable(".cue text, .bar text", ["wait", "1", "9", "13", "17"])


class DarkTheme(LightTheme):
    theme = "dark"


if __name__ == "__main__":
    unittest.main()
