#!/usr/bin/env python3
"""Checks where the spoon's price is drawn, which a page test can't read."""
import unittest

from chromium import run_in_page

# The tongue's widths in windows of 320 by 568 and 1280 by 800. The signs go by that width alone.
WIDTHS = [304, 667]

# From the middle of Ghost pepper's Chimes up to the teeth, and along them to each corner.
POINTS = [(300, y) for y in range(262, 190, -6)] + [(x, 190) for x in range(90, 771, 20)]

# In pixels, below a sign.
SHADOW = 4


def overlaps(a, b):
    """A box is its left, top, right and bottom."""
    return a[0] < b[2] and b[0] < a[2] and a[1] < b[3] and b[1] < a[3]


class Price(unittest.TestCase):
    @classmethod
    def setUpClass(cls):
        cls.sweeps = {
            (width, sweep["title"]): sweep
            for width in WIDTHS
            for sweep in run_in_page(
                "price.js", {"width": width, "points": POINTS}, ["--window-size=700,700"]
            )
        }

    def test_every_sign_was_up(self):
        titles = ["Full chorus!", "Call", "Encore over"]
        self.assertEqual(list(self.sweeps), [(width, title) for width in WIDTHS for title in titles])

    def test_no_sign_covers_any_of_it(self):
        covered = {
            scene
            for scene, sweep in self.sweeps.items()
            for left, top, right, bottom in sweep["signs"]
            for price in sweep["prices"]
            if overlaps(price, [left, top, right, bottom + SHADOW])
        }
        self.assertEqual(covered, set())


unittest.main()
