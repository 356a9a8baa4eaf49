#!/usr/bin/env python3
"""Checks where the spoon's price is drawn, which a page test can't read."""
import math
import unittest

from boxes import OUTLINE, distance, margin, overlaps
from chromium import run_in_page

# The tongue's widths in windows of 568 by 232, 320 by 568 and 1280 by 800. The signs and the
# letters go by that width alone.
WIDTHS = [186, 304, 667]

# From the middle of Ghost pepper's Chimes up to the teeth, along them, and all over the tongue.
POINTS = (
    [(300, y) for y in range(262, 190, -6)]
    + [(x, 190) for x in range(90, 771, 20)]
    + [(x, y) for x in range(90, 771, 170) for y in range(215, 625, 25)]
    + [(x, 625 + math.sqrt(340**2 - (x - 430) ** 2)) for x in range(90, 771, 34)]
)

# In pixels, below a sign.
SHADOW = 4

# The spoon's, as a share of the picture's width.
RADIUS = 58 / 860


class Price(unittest.TestCase):
    @classmethod
    def setUpClass(cls):
        cls.sweeps = {
            (width, sweep["title"]): sweep
            for width in WIDTHS
            for sweep in run_in_page(
                "price.js", {"width": width, "points": POINTS}, ["--window-size=700,700"]
            )
        }

    def assert_always(self, is_right):
        """This covers every spoon that's held in the window."""
        wrong = {
            (width, title)
            for (width, title), sweep in self.sweeps.items()
            for spoon in sweep["spoons"]
            if spoon["middle"][1] >= 0 and not is_right(width, sweep, **spoon)
        }
        self.assertEqual(wrong, set())

    def test_every_sign_was_up_and_the_page_was_scrolled(self):
        titles = ["none", "Full chorus!", "Call", "Encore over", "Too much yogurt"]
        self.assertEqual(list(self.sweeps), [(width, title) for width in WIDTHS for title in titles])
        for width in WIDTHS:
            self.assertLess(self.sweeps[width, "none"]["picture"][1], -width / 3)

    def test_no_sign_covers_any_of_it(self):
        self.assert_always(lambda width, sweep, middle, price: not any(
            overlaps(price, [left, top, right, bottom + SHADOW + OUTLINE * width])
            for left, top, right, bottom in sweep["signs"]
        ))

    def test_it_is_all_in_the_picture(self):
        self.assert_always(
            lambda width, sweep, middle, price: margin(price, sweep["picture"]) >= OUTLINE * width
        )

    def test_none_of_it_is_above_the_window(self):
        self.assert_always(lambda width, sweep, middle, price: price[1] >= OUTLINE * width)

    def test_it_is_close_to_the_spoon_and_hides_none_of_the_sparks_in_it(self):
        self.assert_always(
            lambda width, sweep, middle, price: 1 < distance(middle, price) / (RADIUS * width) < 2
        )


unittest.main()
