#!/usr/bin/env python3
"""With --dents, pixel art takes less time than the same shapes drawn large, and stays tight."""
import math
import os
import random

from pictures import areas, where

# The area of the 200 mixed shapes below, from a search that's about three times as long. To get it
# again, give tiny sprites `Effort { ..usual, rounds: 12, tries_routes: false }` in src/efforts.stet,
# and read what this prints, before its check of speed fails:
#   stet build && PROGRAM=tmp/main test/pixel_art.py
AREA_FROM_LONG_SEARCH = 23958.5


def drawn(shape, width, height):
    """A shape says which points are visible, with x and y from -1 to 1."""
    return where(width, height, lambda x, y: shape((2 * x + 1) / width - 1, (2 * y + 1) / height - 1))


def run(pictures):
    return areas(pictures, f"-b{8 * len(pictures)}", "-c4", "--dents")


def check_speed(small, large):
    """Compares processor time, a few sprites at a time, so a busy machine slows both alike."""
    seconds = [0, 0]
    for first in range(0, len(small), 10):
        for i, pictures in enumerate((small, large)):
            started = os.times().children_user
            run(pictures[first : first + 10])
            seconds[i] += os.times().children_user - started
    assert seconds[0] < 0.8 * seconds[1], seconds


def coin(x, y):
    return math.hypot(x, y) <= 7 / 8


def mixed_shape(rng):
    """Returns an ellipse, a crescent, a star or a sword."""
    a, b = rng.random(), rng.random()
    return rng.choice([
        lambda x, y: x * x + y * y + (a - 0.5) * x * y <= 0.6 + 0.4 * b,
        lambda x, y: math.hypot(x, y) <= 1 and math.hypot(x - 0.3 - 0.4 * a, y - b + 0.5) > 0.8,
        lambda x, y: math.hypot(x, y) <= 0.7 + 0.3 * math.cos(int(3 + 4 * a) * math.atan2(y, x) + 6 * b),
        lambda x, y: abs(x - y) < 0.25 + 0.2 * a or (abs(x + y - b) < 0.25 and abs(x - y) < 0.9),
    ])


rng = random.Random(1)
shapes = [(mixed_shape(rng), rng.randint(8, 20), rng.randint(8, 20)) for _ in range(200)]
small = [drawn(*each) for each in shapes]

# The speed may cost 0.5% more area.
area = sum(run(small))
print(f"the mixed shapes get an area of {area}")
assert area <= 1.005 * AREA_FROM_LONG_SEARCH

check_speed([drawn(coin, 16, 16)] * 100, [drawn(coin, 128, 128)] * 100)
check_speed(small, [drawn(shape, 128, 128) for shape, _, _ in shapes])
