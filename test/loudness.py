#!/usr/bin/env python3
"""Checks how loud the built page's notes are, which a page test can't."""
import math
import unittest

from recorder import BITE, CROWD_THE_DRUM, listen


class Loudness(unittest.TestCase):
    def assert_fades(self, recording, tempo, numb_beat, note_beats):
        """Its notes lose a quarter of their loudness in each of its last four beats."""
        beat_length = 60 / tempo
        delay = recording.starts[1] - beat_length

        def power(beat):
            start = beat * beat_length + delay
            return recording.loudness(start, start + 0.04) ** 2

        def loudness(beat):
            # Nobody has joined by the third beat, so that has the pulse alone.
            return math.sqrt(power(beat) - (power(3) if beat % 1 == 0 else 0))

        full = loudness(numb_beat - 4)
        self.assertGreater(full, 0.02)
        for beat in note_beats:
            strength = min((numb_beat - beat) / 4, 1)
            self.assertAlmostEqual(loudness(beat) / full, strength, delta=0.04, msg=f"beat {beat}")

        for beat in range(numb_beat, numb_beat + 5):
            self.assertAlmostEqual(power(beat) / power(3), 1, delta=0.01, msg=f"beat {beat}")

    def test_a_drum_fades_to_silence(self):
        self.assert_fades(listen(CROWD_THE_DRUM, 61), 100, 4 + 96, [4, 95.5, 97, 98, 99])

    def test_a_bell_fades_to_silence(self):
        steps = BITE + [["drag", [380, 470], [215, 340]]]
        self.assert_fades(listen(steps, 52), 100, 4 + 80, [4, 79, 80.75, 81.5, 82.5, 83])

    def test_a_touchy_whistle_fades_to_silence(self):
        steps = [["click", "Cayenne"]] + BITE + [["drag", [455, 420], [560, 810]]]
        recording = listen(steps, 9)
        self.assert_fades(recording, 108, 5 + 10, [8, 11.5, 12, 12.75, 13.25, 13.75])

        # Its last note starts under the tail of the one before, so it's measured later on, against
        # another note that's held.
        def held(beat):
            return recording.loudness(beat * 60 / 108 + 0.2, beat * 60 / 108 + 0.24)

        self.assertAlmostEqual(held(14) / held(12), 0.25 / 0.75, delta=0.02)


unittest.main()
