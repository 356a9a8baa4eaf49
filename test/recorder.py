"""Plays the built page in Chromium, with ear.js in it, and records what it sounds like."""
import array
import base64
import math

from chromium import run_in_page

# In milliseconds. That's from 25 to 125 frames a second, and never lines up with a beat.
UNEVEN_FRAMES = [8, 40, 17, 33, 11, 39, 23]

BITE = [["click", "Take a bite"], ["wait", 1.5]]

# On the first tongue, a beat is 0.6 seconds, and this herd arrives during the fourth.
CROWD_THE_DRUM = BITE + [["drag", [430, 580], [430, 810]]]


class Recording:
    """Times are in seconds from the start of the scene."""

    def __init__(self, heard, warm_up):
        self.rate = heard["rate"]
        self.samples = array.array("f", [0] * round(warm_up * self.rate))
        self.samples.frombytes(base64.b64decode(heard["samples"]))
        # When each oscillator or burst of noise was told to start.
        self.starts = sorted(set(heard["starts"]))

    def between(self, start, end):
        return self.samples[round(start * self.rate):round(end * self.rate)]

    def loudness(self, start, end):
        samples = self.between(start, end)
        return math.sqrt(sum(sample * sample for sample in samples) / len(samples))

    def onsets(self, start, end):
        """When a sound begins after at least 30 ms of quiet."""
        samples = self.between(start, end)
        loud = [start + i / self.rate for i, sample in enumerate(samples) if abs(sample) > 0.01]
        return [time for time, last in zip(loud, [start] + loud) if time - last > 0.03]


def listen(steps, seconds, warm_up=0):
    """Takes the steps, and then lets the game run on for `seconds`.

    The speaker's clock stands still for the first `warm_up` seconds, as while a device opens.
    """
    scene = {
        "steps": steps + [["wait", seconds]],
        "seconds": seconds + 6,  # This leaves room for the steps.
        "frame_gaps": UNEVEN_FRAMES,
        "warm_up": warm_up,
    }
    return Recording(run_in_page("ear.js", scene), warm_up)
