"""Measures the boxes that the page draws. A box is its left, top, right and bottom."""
import math

# How far a patch's outline lies outside its box, as a share of the picture's width.
OUTLINE = 2.5 / 860


def gap(a, b):
    """This is below 0 if they overlap."""
    return max(b[0] - a[2], a[0] - b[2], b[1] - a[3], a[1] - b[3])


def overlaps(a, b):
    return gap(a, b) < 0


def margin(inner, outer):
    return min(inner[0] - outer[0], inner[1] - outer[1], outer[2] - inner[2], outer[3] - inner[3])


def distance(point, box):
    x, y = point
    return math.hypot(max(box[0] - x, 0, x - box[2]), max(box[1] - y, 0, y - box[3]))
