#!/usr/bin/env python3
"""With --dents, pixel art takes less time than the same shapes drawn large."""
import math
import os

from pictures import areas, where


def drawn(shape, width, height):
    """A shape says which points are visible, with x and y from -1 to 1."""
    return where(width, height, lambda x, y: shape((2 * x + 1) / width - 1, (2 * y + 1) / height - 1))


def run(pictures):
    return areas(pictures, f"-b{8 * len(pictures)}", "-c4", "--dents")


def check_speed(small, large):
    """Compares processor time, a few sprites at a time, so a busy machine slows both alike."""
    seconds = [0, 0]
    for first in range(0, len(small), 10):
        for i, pictures in enumerate((small, large)):
            started = os.times().children_user
            run(pictures[first : first + 10])
            seconds[i] += os.times().children_user - started
    assert seconds[0] < 0.8 * seconds[1], seconds


def coin(x, y):
    return math.hypot(x, y) <= 7 / 8


check_speed([drawn(coin, 16, 16)] * 100, [drawn(coin, 128, 128)] * 100)
