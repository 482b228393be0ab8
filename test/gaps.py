#!/usr/bin/env python3
"""A level or upright gap of two pixels or more opens the hollow behind it, wherever it lies."""
import math
import random

from pictures import areas, orientations, where

# How far a point is from the middle, for a ring, a square frame and a diamond.
DISTANCES = (math.hypot, lambda x, y: max(abs(x), abs(y)), lambda x, y: abs(x) + abs(y))

rng = random.Random(1)
for size in [rng.randint(40, 256) for _ in range(120)] + [257, 300, 512, 700, 1000, 1024] * 3:
    distance = rng.choice(DISTANCES)
    wall, gap = rng.randint(3, size // 8), rng.choice((2, 2, 2, 3, 6, 13))
    outer, inner = size / 2, size / 2 - wall
    first = rng.randint(wall + 2, size - wall - 2 - gap)

    def is_visible(x, y):
        is_gap = x >= outer and first <= y < first + gap
        return inner <= distance(x + 0.5 - outer, y + 0.5 - outer) <= outer and not is_gap

    picture = rng.choice(orientations(where(size, size, is_visible)))
    [area] = areas([picture], "-b32", "-c0", "--dents")

    # The smallest of these hollows is over a quarter of the square.
    assert area - sum(map(sum, picture)) < 0.1 * size * size, (size, wall, first, gap, area)
