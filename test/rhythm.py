#!/usr/bin/env python3
"""Checks when the built page's notes are heard, which a page test can't."""
import unittest

from recorder import BITE, CROWD_THE_DRUM, listen


class Rhythm(unittest.TestCase):
    def assert_in_time(self, heard, due):
        """Each sound comes a moment after it's due, and by the same moment to within 3 ms."""
        self.assertEqual(len(heard), len(due), heard)
        delays = [time - due_time for time, due_time in zip(heard, due)]
        self.assertLess(max(delays) - min(delays), 0.003, delays)
        self.assertTrue(0 < delays[0] < 0.1, delays)

    def test_the_drum_joins_on_the_beat_and_keeps_time_through_uneven_frames(self):
        recording = listen(CROWD_THE_DRUM, 6)
        beats = [3, 4, 5, 6, 6.75, 7.5, 8, 9, 10, 11, 12, 13]
        onsets = recording.onsets(1.7, 8.2)
        self.assert_in_time(onsets, [beat * 0.6 for beat in beats])

        # The pulse alone has died away by this time after its beat, and the drum hasn't.
        has_drum = [recording.loudness(time + 0.08, time + 0.11) > 0.005 for time in onsets]
        self.assertEqual(has_drum, [beat >= 4 for beat in beats])

    def test_a_pause_is_silent_and_the_beat_is_steady_after_it(self):
        pause = [["click", "Pause"], ["wait", 1.0], ["click", "Carry on"]]
        onsets = listen(BITE + pause, 5).onsets(1.6, 7.4)
        self.assert_in_time(onsets, [1.0 + beat * 0.6 for beat in range(3, 11)])

    def test_the_beat_is_steady_however_long_the_speaker_takes_to_open(self):
        for warm_up in [0.02, 0.03, 0.3]:
            with self.subTest(warm_up=warm_up):
                starts = listen(BITE, 8, warm_up).starts
                self.assert_in_time(starts[1:], [beat * 0.6 for beat in range(1, 16)])

    def test_all_eight_instruments_keep_to_the_steps_of_the_tune(self):
        # The last one joins at 17.7 seconds, and this stops short of the cheer, which has no beat.
        starts = listen([["click", "Ghost pepper"], ["click", "Show me"]], 19.4).starts[1:]
        step = 60 / 132 / 4
        self.assert_in_time(starts, [start // step * step for start in starts])
        self.assertGreater(len(starts), 100)


unittest.main()
