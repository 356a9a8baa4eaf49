#!/usr/bin/env python3
"""Checks where the rings' tags are drawn and what they say, which a page test can't read."""
import itertools
import unittest

from boxes import OUTLINE, gap, margin
from chromium import run_in_page

# The tongue's widths in windows of 320 by 568, 390 by 800 and 1280 by 800. Any smaller or larger
# tongue is the first or the last of these, to scale.
WIDTHS = [304, 374, 667]

# The least cloth between two outlines, as a share of the picture's width.
CLOTH = 10 / 860

GHOST_BAND = (
    "Big drum", "Log drum", "Iron bell", "Ankle bells",
    "Talking drum", "Chimes", "Tin whistle", "Pea whistle",
)


def words(tag):
    return " · ".join(line["text"] for line in tag["lines"])


class Tags(unittest.TestCase):
    @classmethod
    def setUpClass(cls):
        cls.rounds = {width: run_in_page("tags.js", width) for width in WIDTHS}
        cls.frames = [
            (width, pepper, tags)
            for width, rounds in cls.rounds.items()
            for pepper, seen in rounds.items()
            for tags in seen["running"] + seen["paused"]
        ]

    def test_there_is_cloth_between_any_two_tags(self):
        crowded = {
            (width, pepper)
            for width, pepper, tags in self.frames
            for a, b in itertools.combinations(tags, 2)
            if gap(a["box"], b["box"]) < (2 * OUTLINE + CLOTH) * width
        }
        self.assertEqual(crowded, set())

    def test_no_tag_runs_off_the_picture(self):
        cut_off = {
            (width, pepper, words(tag))
            for width, pepper, tags in self.frames
            for tag in tags
            if margin(tag["box"], [0, 0, width, width / 0.86]) < OUTLINE * width
        }
        self.assertEqual(cut_off, set())

    def test_the_letters_are_readable_and_on_their_patch(self):
        for _, _, tags in self.frames:
            for tag in tags:
                for line in tag["lines"]:
                    self.assertGreater(line["size"], 9.8, tag)
                    self.assertGreater(margin(line["box"], tag["box"]), 1, tag)
                for a, b in itertools.combinations(tag["lines"], 2):
                    self.assertGreater(gap(a["box"], b["box"]), 1, tag)

    def test_every_ring_has_a_tag_and_a_touchy_one_gives_its_beats(self):
        for rounds in self.rounds.values():
            counts = [{len(tags) for tags in seen["running"]} for seen in rounds.values()]
            self.assertEqual(counts, [{3}, {4}, {5}, {6}, {7}, {8}])
            self.assertEqual(
                [words(tag) for tag in rounds["Ghost pepper"]["running"][0]],
                [f"888 / {need}" for need in [100, 90, 80, 80]]
                + [f"888 / 60 · {beats} beats" for beats in [12, 10, 8, 6]],
            )

    def test_every_tag_gives_its_name_during_a_pause(self):
        for rounds in self.rounds.values():
            names = {
                tuple(tag["lines"][0]["text"] for tag in tags)
                for tags in rounds["Ghost pepper"]["paused"]
            }
            self.assertEqual(names, {GHOST_BAND})

    def test_a_numb_ring_gives_its_name(self):
        for rounds in self.rounds.values():
            self.assertEqual(words(rounds["Cayenne"]["running"][-1][3]), "Tin whistle · Numb")


unittest.main()
