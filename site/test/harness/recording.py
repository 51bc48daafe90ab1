"""Plays the built page, and returns the sound that it makes."""
import array
import base64

from .chromium import open_page

SAMPLE_RATE = 24_000


def record(seconds, moves, has_hall=True):
    """Makes each move at its time, and returns the left and right channels."""
    plan = {"seconds": seconds, "sampleRate": SAMPLE_RATE, "moves": moves, "hasHall": has_hall}
    with open_page(lambda page: page.add_script("recorder.js")) as page:
        channels = page.apply("recorder.record", plan)
    return tuple(array.array("f", base64.b64decode(channel)) for channel in channels)
