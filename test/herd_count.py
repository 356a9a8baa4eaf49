#!/usr/bin/env python3
"""Checks the number by the hand's circle against the sparks that are drawn inside it."""
import math
import unittest

from chromium import run_in_page

STEPS = {
    "bite": ["click", ".bite"],
    "over bare cloth": ["pointermove", 120, 210],
    "over the flock": ["pointermove", 430, 520],
    "pressing": ["pointerdown", 430, 580],
    "dragging": ["pointermove", 430, 610],
    "parked": ["pointerup", 430, 610],
    "with the spoon": ["click", ".remedies [aria-pressed]"],
    "bandleader": ["click", ".toolbar .primary"],
}


def inside(frame):
    return sum(math.dist(spark, frame["circle"]) <= 56 for spark in frame["sparks"])


def beside_the_tags(frame):
    return frame["words"][3:]


class HerdCount(unittest.TestCase):
    @classmethod
    def setUpClass(cls):
        cls.frames = dict(zip(STEPS, run_in_page("herd.js", list(STEPS.values()))))

    def test_it_is_0_over_bare_cloth(self):
        self.assertEqual(beside_the_tags(self.frames["over bare cloth"]), ["0"])

    def test_it_counts_a_herd_whether_or_not_the_hand_presses(self):
        for step in ["over the flock", "pressing", "dragging", "parked"]:
            frame = self.frames[step]
            self.assertGreater(inside(frame), 50, step)
            self.assertEqual(beside_the_tags(frame), [str(inside(frame))], step)

    def test_the_spoon_shows_its_price_instead(self):
        self.assertRegex(" ".join(beside_the_tags(self.frames["with the spoon"])), r"^costs \d+\+$")

    def test_the_bandleader_has_one_too(self):
        frame = self.frames["bandleader"]
        self.assertEqual(beside_the_tags(frame), [f"Bandleader: {inside(frame)}"])


unittest.main()
