#!/usr/bin/env python3
"""With --dents, at most one sprite of sparks in 200 differs by over 10% between its orientations.

It takes a few minutes, so the gate leaves it out: stet build && PROGRAM=tmp/main slow/sparks.py
"""
import os
import random
import sys
from concurrent.futures import ThreadPoolExecutor

sys.path.append(os.path.join(os.path.dirname(__file__), "../test"))
from pictures import areas, orientations, where

SPRITES = 600


def sparks(rng):
    radii = [rng.randint(6, 20) for _ in range(rng.choice((2, 3)))]
    return [(rng.randint(r, 127 - r), rng.randint(r, 127 - r), r) for r in radii]


def spread(case):
    discs, budget = case

    def is_visible(x, y):
        return any((x - a) ** 2 + (y - b) ** 2 <= r * r for a, b, r in discs)

    pictures = orientations(where(128, 128, is_visible))
    found = [areas([picture], f"-b{budget}", "-c0", "--dents")[0] for picture in pictures]
    return max(found) / min(found) - 1


rng = random.Random(1)
cases = [(sparks(rng), rng.choice((6, 8, 12))) for _ in range(SPRITES)]
with ThreadPoolExecutor() as pool:
    spreads = list(pool.map(spread, cases))

uneven = [case for case, each in zip(cases, spreads) if each > 0.1]
print(f"{len(uneven)} of {SPRITES} differ by over 10%, and the worst by {max(spreads):.1%}")
assert len(uneven) <= SPRITES // 200, uneven
