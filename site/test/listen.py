#!/usr/bin/env python3
"""Listens to the built page, writes down each instrument's notes, and compares them with the score's."""
import cmath
import functools
import itertools
import math
import operator
import random
import sys
import unittest

sys.dont_write_bytecode = True
from recording import SAMPLE_RATE, record

# The first scene. speaker.tests checks that these are the notes that are judged. A "-" carries a note
# on without a break, and a "_" is silence.
BASSOON = "C3 E3 G2 B2 A2 - E3 G3 A2 - E3 G3 F2 A2 G2 G3 C3"
RUSHED = "E5 C5 D5 G5 F5 G5 E5 C5 A4 G4 A4 C5 D5 B4 C5 _ _"
DUET = "E5 C5 D5 G5 - F5 G5 E5 C5 A4 - G4 A4 C5 D5 B4 C5"

# A beat lasts a second, and the first comes after three ticks.
START = (0, "click", "Start")
FIRST_BEAT = 3

NOTE_NAMES = "C C♯ D E♭ E F F♯ G G♯ A B♭ B".split()
PITCHES = range(24, 100)


def press(beat, key):
    return (FIRST_BEAT + beat, "press", key)


def click(beat, name):
    return (FIRST_BEAT + beat, "click", name)


def step_through(times, waits=()):
    """Plays in the pace "Beat by beat", with a beat between each time and the next."""
    steps = [(at, "press", "ArrowRight") for at in times[1:-1]]
    taps = [(times[beat] + 0.1, "press", " ") for beat in waits]
    return [(0, "pace", "stepwise"), START, *sorted(steps + taps)]


def excerpt(samples, start, seconds):
    first = round(start * SAMPLE_RATE)
    return samples[first : first + round(seconds * SAMPLE_RATE)]


def peak(sound, start, seconds):
    return max(abs(sample) for side in sound for sample in excerpt(side, start, seconds))


@functools.cache
def tuning_fork(pitch, size):
    turn = 2j * math.pi * 440 * 2 ** ((pitch - 69) / 12) / SAMPLE_RATE
    return [cmath.exp(turn * i) * math.sin(math.pi * i / size) ** 2 * 4 / size for i in range(size)]


def strength(samples, pitch):
    """The amplitude at one pitch: a term of a Fourier transform, with a Hann window."""
    return abs(sum(map(operator.mul, samples, tuning_fork(pitch, len(samples)))))


def isolate(near, far):
    """Cancels the instrument on the far side. Each is panned 0.3 from the middle."""
    angle = (1 - 0.3) * math.pi / 4
    loud, soft = math.cos(angle), math.sin(angle)
    return [(loud * one - soft * other) / (loud**2 - soft**2) for one, other in zip(near, far)]


def bassoon_pitch(samples):
    """Its overtones can be louder than its note, so this takes the lowest."""
    return next((pitch for pitch in PITCHES if strength(samples, pitch) > 0.04), None)


def clarinet_pitch(samples):
    """Anything fainter than this is the bassoon's echo, which can't be canceled."""
    loudest = max(PITCHES, key=lambda pitch: strength(samples, pitch))
    if strength(samples, loudest) <= 0.1:
        return None

    # The hall can make a note's third harmonic, which is 19 semitones up, a little the louder.
    return loudest - 19 if strength(samples, loudest - 19) > 0.8 * strength(samples, loudest) else loudest


def is_unbroken(samples, pitch, at):
    levels = [strength(excerpt(samples, at + ms / 1000, 0.03), pitch) for ms in range(-40, 80, 5)]
    return min(levels) > 0.75 * levels[0]


def write_down(samples, find_pitch, times):
    notes, previous = [], None
    for at, end in zip(times, times[1:]):
        pitch = find_pitch(excerpt(samples, at + 0.3 * (end - at), 0.6 * (end - at)))
        if pitch is None:
            notes.append("_")
        elif pitch == previous and is_unbroken(samples, pitch, at):
            notes.append("-")
        else:
            notes.append(f"{NOTE_NAMES[pitch % 12]}{pitch // 12 - 1}")
        previous = pitch
    return " ".join(notes)


def transcribe_between(sound, times):
    """Returns the bassoon's notes and the clarinet's, for the beat between each time and the next."""
    left, right = sound
    return (
        write_down(isolate(left, right), bassoon_pitch, times),
        write_down(isolate(right, left), clarinet_pitch, times),
    )


def transcribe(sound, start=FIRST_BEAT, beats=17, beat_seconds=1):
    return transcribe_between(sound, [start + beat * beat_seconds for beat in range(beats + 1)])


def beats_with_a_bell(sound):
    """The bell is an octave above the clarinet's note, where the clarinet itself is faint."""
    left, right = sound
    samples = isolate(right, left)

    def rings(at):
        pitch = clarinet_pitch(excerpt(samples, at + 0.3, 0.6))
        return strength(excerpt(samples, at + 0.05, 0.3), pitch + 12) > 0.035

    return [beat for beat in range(17) if rings(FIRST_BEAT + beat)]


def without_ties(line):
    notes = line.split()
    return " ".join(itertools.accumulate(notes, lambda last, note: last if note == "-" else note))


class Listening(unittest.TestCase):
    def assert_silent(self, sound, start, seconds):
        self.assertLess(peak(sound, start, seconds), 0.01)

    def test_the_quarrel_sounds_as_it_is_written_after_three_ticks(self):
        sound = record(24, [START])
        for tick in range(FIRST_BEAT):
            self.assertGreater(peak(sound, tick, 0.2), 0.05)
            self.assert_silent(sound, tick + 0.6, 0.3)
        self.assertEqual(transcribe(sound), (BASSOON, RUSHED))
        self.assertLess(peak(sound, 0, 24), 1, "it clips")
        self.assert_silent(sound, 23, 1)

    def test_two_waits_restore_the_duet_which_plays_back(self):
        # The first is a bare click, as a screen reader sends, which a page test can't make.
        sound = record(36, [START, click(3.5, "Hold to wait"), press(9.5, " ")])
        self.assertEqual(transcribe(sound), (BASSOON, DUET))
        self.assertEqual(beats_with_a_bell(sound), [5, 11], "its sighs are on beats 4 and 10")

        # The playback has 104 beats a minute, and begins with four of silence.
        beat_seconds = 60 / 104
        playback = FIRST_BEAT + 17 + 4 * beat_seconds
        self.assertEqual(transcribe(sound, playback, beat_seconds=beat_seconds), (BASSOON, DUET))
        self.assertLess(peak(sound, 0, 36), 1, "it clips")
        self.assert_silent(sound, 35, 1)

    def test_a_pause_cuts_both_notes_short_and_resuming_takes_them_again(self):
        for pause in [press(1.1, "Escape"), (FIRST_BEAT + 1.1, "leave")]:
            with self.subTest(pause):
                sound = record(11, [START, pause, click(4, "Resume")])
                self.assertEqual(transcribe(sound, beats=7), ("C3 _ _ _ E3 G2 B2", "E5 _ _ _ C5 D5 G5"))

    def test_sound_that_comes_back_on_during_a_long_note_has_that_notes_pitch(self):
        sound = record(10, [START, click(1.1, "Sound"), press(4.3, " "), click(4.5, "Sound")])
        self.assertEqual(transcribe(sound, beats=7), ("C3 _ _ _ _ A2 E3", "E5 _ _ _ _ F5 G5"))

    def test_a_quick_step_past_the_clarinets_last_note_leaves_the_bassoon_alone(self):
        times = [beat * 0.5 for beat in range(18)]
        self.assertEqual(transcribe_between(record(9, step_through(times)), times), (BASSOON, RUSHED))

    def test_each_beat_has_its_own_notes_and_no_others_however_long_the_player_gives_it(self):
        for wait_count in range(3):
            draw = random.Random(wait_count)
            waits = sorted(draw.sample(range(15), wait_count))
            times = [0, *itertools.accumulate(draw.choice([0.4, 0.5, 0.6, 0.8]) for _ in range(17))]
            clarinet = RUSHED.split()
            for beat in waits:
                clarinet.insert(beat + 1, "-")

            # The growl of a clash looks like a break in a long note, so this compares only pitches.
            with self.subTest(waits=waits):
                sound = record(math.ceil(times[-1]), step_through(times, waits))
                self.assertEqual(
                    [without_ties(line) for line in transcribe_between(sound, times)],
                    [without_ties(line) for line in (BASSOON, " ".join(clarinet[:17]))],
                )


if __name__ == "__main__":
    unittest.main()
