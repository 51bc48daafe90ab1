"""Moves for player.js. Each has a time in seconds, a verb and its target, as in (1.5, "click", "Start")."""

START = (0, "click", "Start")

# In the first scene a beat lasts a second, and the first comes after three ticks.
FIRST_BEAT = 3


def press(beat, key):
    return (FIRST_BEAT + beat, "press", key)


def click(beat, name):
    return (FIRST_BEAT + beat, "click", name)


def step_on(starts, waits):
    """The keys that begin each beat at its time in `starts`, in Beat by beat, with a tap on each of `waits`."""
    steps = [(at, "press", "ArrowRight") for at in starts[1:]]
    taps = [(starts[beat] + 0.04, "press", " ") for beat in waits]
    return sorted(steps + taps)


def step_through(starts, waits=()):
    """The same, on a page that has just opened."""
    return [(0, "pace", "stepwise"), START, *step_on(starts, waits)]


def hurry_to(beat, waits=()):
    """Steps to a beat, which begins at `beat` tenths of a second."""
    return step_through([passed / 10 for passed in range(beat + 1)], waits)
