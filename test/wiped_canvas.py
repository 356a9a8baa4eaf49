#!/usr/bin/env python3
"""Checks that the picture comes back when the browser wipes a canvas, which a page test can't."""
import unittest

from chromium import run_in_page


class WipedCanvas(unittest.TestCase):
    def wrong_pixels(self, scene):
        seen = run_in_page("eye.js", scene, ["--enable-gpu-benchmarking"])
        self.assertGreater(seen["colors"], 1000)
        return seen["damage"]

    def test_the_tongue_looks_the_same_after_the_browser_resets_its_graphics(self):
        self.assertEqual(self.wrong_pixels("graphics_reset"), [0])

    def test_the_tongue_looks_the_same_after_any_one_canvas_is_wiped(self):
        damage = self.wrong_pixels("each_canvas")
        self.assertGreater(len(damage), 1)
        self.assertEqual(damage, [0] * len(damage))


unittest.main()
