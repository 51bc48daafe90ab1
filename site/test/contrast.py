#!/usr/bin/env python3
"""Looks at the built page with forced colors, as Windows' contrast themes give, light and dark."""
import sys
import unittest

sys.dont_write_bytecode = True
from harness.looking import look, open_with_forced_colors
from harness.moves import step_on

# What WCAG asks of small text.
READABLE = 4.5


class LightTheme(unittest.TestCase):
    theme = "light"

    def setUp(self):
        self.page = self.enterContext(open_with_forced_colors(self.theme))
        self.page.move("pace", "stepwise")

    def play(self, button, waits, beats=17):
        self.page.move("click", button)
        self.play_on(beats, waits)

    def play_on(self, beats, waits):
        for _, verb, key in step_on(range(beats + 1), waits):
            self.page.move(verb, key)

    def stars(self):
        """Those under each quarrel's number, and then the review's."""
        return look(self.page, "solidStars", ".stars")

    def assert_readable(self, selector, expected):
        found = look(self.page, "contrasts", selector)
        self.assertLessEqual(set(expected), {words for words, _ in found})
        self.assertEqual([(words, ratio) for words, ratio in found if ratio < READABLE], [])

    def test_only_the_stars_that_were_won_are_solid(self):
        self.play("Start", waits=[])
        self.assertEqual(self.stars(), [0, 0, 0, 0, 0, 0, 0, 0])
        self.play("Try again", waits=[3])
        self.assertEqual(self.stars(), [1, 0, 0, 0, 0, 0, 0, 1])
        self.play("Try again", waits=[3, 9])
        self.assertEqual(self.stars(), [3, 0, 0, 0, 0, 0, 0, 3])
        self.page.move("click", "Who Leads")
        self.assertEqual(self.stars(), [3, 0, 0, 0, 0, 0, 0])

    def test_the_cues_and_the_beat_numbers_can_be_read(self):
        self.play("Start", waits=[])
        self.assert_readable(".cue text, .bar text", ["wait", "1", "9", "13", "17"])

    def test_each_row_shows_as_many_stars_as_a_screen_reader_is_told(self):
        for won, waits in enumerate([[], [3], [4, 10], [3, 9]]):
            self.play("Start", waits)
            self.assert_stars_are_as_told(won)
            self.page.move("click", "Who Leads")
            self.assert_stars_are_as_told(won)
            self.page.move("click", "The Last Reed")

    def assert_stars_are_as_told(self, won):
        told = self.page.run("[...document.querySelectorAll('.stars')].map(row => row.ariaLabel)")
        self.assertEqual(told[0], f"{won} of 3 stars")
        self.assertEqual([f"{count} of 3 stars" for count in self.stars()], told)

    def test_every_word_can_be_read_in_every_phase(self):
        self.assert_readable("main", ["Start", "wait"])
        self.play("Start", waits=[3], beats=4)
        self.assert_readable("main", ["If you wait now", "+15", "1"])
        self.play_on(13, waits=[])
        self.assert_readable("main", ["An uneasy truce", "Slip 11"])
        self.page.move("pace", "slow")
        self.page.move("click", "Take it from beat 11")
        self.page.move("click", "Pause")
        self.assert_readable(".desk, .takeover-notice, .takeover", ["Resume", "From 11", "You take over here"])


class DarkTheme(LightTheme):
    theme = "dark"


if __name__ == "__main__":
    unittest.main()
