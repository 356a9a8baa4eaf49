#!/usr/bin/env python3
"""Checks what the built page sounds like, which a page test can't hear."""
import math
import unittest

from recorder import record

# From 25 to 125 frames a second, in a pattern that never lines up with a beat.
UNEVEN_FRAMES = [0.008, 0.040, 0.017, 0.033, 0.011, 0.039, 0.023]

BITE = [["click", "Take a bite"], ["wait", 1.5]]

# On the first tongue, a beat is 0.6 seconds, and this herd arrives during the fourth.
CROWD_THE_DRUM = BITE + [["drag", [430, 580], [430, 810]]]


def listen(steps, seconds, warm_up=0):
    return record(steps + [["wait", seconds]], seconds + 6, UNEVEN_FRAMES, warm_up)


class Rhythm(unittest.TestCase):
    def assert_in_time(self, heard, due):
        """Each sound comes a moment after it's due, and by the same moment to within 3 ms."""
        self.assertEqual(len(heard), len(due), heard)
        delays = [time - due_time for time, due_time in zip(heard, due)]
        self.assertLess(max(delays) - min(delays), 0.003, delays)
        self.assertTrue(0 < delays[0] < 0.1, delays)

    def test_the_drum_joins_on_the_beat_and_keeps_time_through_uneven_frames(self):
        recording = listen(CROWD_THE_DRUM, 6)
        beats = [3, 4, 5, 6, 6.75, 7.5, 8, 9, 10, 11, 12, 13]
        onsets = recording.onsets(1.7, 8.2)
        self.assert_in_time(onsets, [beat * 0.6 for beat in beats])

        # The pulse alone has died away by this time after its beat, and the drum hasn't.
        has_drum = [recording.loudness(time + 0.08, time + 0.11) > 0.005 for time in onsets]
        self.assertEqual(has_drum, [beat >= 4 for beat in beats])

    def test_a_pause_is_silent_and_the_beat_is_steady_after_it(self):
        pause = [["click", "Pause"], ["wait", 1.0], ["click", "Carry on"]]
        onsets = listen(BITE + pause, 5).onsets(1.6, 7.4)
        self.assert_in_time(onsets, [1.0 + beat * 0.6 for beat in range(3, 11)])

    def test_the_beat_is_steady_however_long_the_speaker_takes_to_open(self):
        for warm_up in [0.02, 0.03, 0.3]:
            with self.subTest(warm_up=warm_up):
                starts = listen(BITE, 8, warm_up).starts
                self.assert_in_time(starts[1:], [beat * 0.6 for beat in range(1, 16)])

    def test_all_eight_instruments_keep_to_the_steps_of_the_tune(self):
        # The last one joins at 17.7 seconds, and this stops short of the cheer, which has no beat.
        starts = listen([["click", "Ghost pepper"], ["click", "Show me"]], 19.4).starts[1:]
        step = 60 / 132 / 4
        self.assert_in_time(starts, [start // step * step for start in starts])
        self.assertGreater(len(starts), 100)


class Loudness(unittest.TestCase):
    def assert_fades(self, recording, tempo, numb_beat, note_beats):
        """Its notes lose a quarter of their loudness in each of its last four beats."""
        beat_length = 60 / tempo
        delay = recording.starts[1] - beat_length

        def power(beat):
            start = beat * beat_length + delay
            return recording.loudness(start, start + 0.04) ** 2

        def loudness(beat):
            # Nobody has joined by the third beat, so that has the pulse alone.
            return math.sqrt(power(beat) - (power(3) if beat % 1 == 0 else 0))

        full = loudness(numb_beat - 4)
        self.assertGreater(full, 0.02)
        for beat in note_beats:
            strength = min((numb_beat - beat) / 4, 1)
            self.assertAlmostEqual(loudness(beat) / full, strength, delta=0.04, msg=f"beat {beat}")

        for beat in range(numb_beat, numb_beat + 5):
            self.assertAlmostEqual(power(beat) / power(3), 1, delta=0.01, msg=f"beat {beat}")

    def test_a_drum_fades_to_silence(self):
        self.assert_fades(listen(CROWD_THE_DRUM, 61), 100, 4 + 96, [4, 95.5, 97, 98, 99])

    def test_a_bell_fades_to_silence(self):
        steps = BITE + [["drag", [380, 470], [215, 340]]]
        self.assert_fades(listen(steps, 52), 100, 4 + 80, [4, 79, 80.75, 81.5, 82.5, 83])

    def test_a_touchy_whistle_fades_to_silence(self):
        steps = [["click", "Cayenne"]] + BITE + [["drag", [455, 420], [560, 810]]]
        recording = listen(steps, 9)
        self.assert_fades(recording, 108, 5 + 10, [8, 11.5, 12, 12.75, 13.25, 13.75])

        # Its last note starts under the tail of the one before, so it's measured later on, against
        # another note that's held.
        def held(beat):
            return recording.loudness(beat * 60 / 108 + 0.2, beat * 60 / 108 + 0.24)

        self.assertAlmostEqual(held(14) / held(12), 0.25 / 0.75, delta=0.02)


unittest.main()
