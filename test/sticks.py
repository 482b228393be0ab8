#!/usr/bin/env python3
"""A stick can have the same area in every orientation, so one with more in some is loose."""
import math
import random

from pictures import areas, orientations, where


def stick(size, tip, end, thickness):
    across, down = end[0] - tip[0], end[1] - tip[1]

    def is_visible(x, y):
        along = ((x - tip[0]) * across + (y - tip[1]) * down) / (across**2 + down**2)
        along = min(max(along, 0), 1)
        return math.dist((x, y), (tip[0] + along * across, tip[1] + along * down)) <= thickness / 2

    return where(size, size, is_visible)


# The hardest have a tip that nearly touches two sides of the sprite.
rng = random.Random(1)
for _ in range(500):
    size, thickness = rng.choice((32, 48, 64)), rng.randint(2, 9)
    tip = [thickness // 2 + rng.randint(1, 3) for _ in "xy"]
    end = [rng.randrange(8, size) for _ in "xy"]

    # No fifth corner could pay for itself, so each orientation gets its best four.
    found = areas(orientations(stick(size, tip, end, thickness)), "-b32", f"-c{size * size}")
    assert max(found) <= 1.05 * min(found), (size, tip, end, thickness, found)
