#!/usr/bin/env python3
"""Runs the built program on a large game's sprites, and checks its answer independently."""
import json
import math
import os
import random
import subprocess

SPRITES = 2000
BUDGET = 6 * SPRITES
CORNER_COST = 10


def ellipse(size, squash, slant):
    """Returns each row's visible pixels as (left, right). They're equal in a blank row."""
    spans = []
    for y in range(size):
        height = (2 * y + 1) / size - 1
        half = squash * math.sqrt(1 - height * height)
        ends = (slant * height - half, slant * height + half)
        spans.append(tuple(min(max(round((end + 1) * size / 2), 0), size) for end in ends))
    return spans


def write_mask(file, spans):
    size = len(spans)
    with open(file, "wb") as out:
        out.write(b"P5 %d %d 255\n" % (size, size))
        for left, right in spans:
            out.write(bytes(left) + b"\1" * (right - left) + bytes(size - right))


def check_outline(entry, frames):
    size = len(frames[0])
    corners = entry["outline"]
    edges = list(zip(corners, corners[1:] + corners[:1]))
    visible = [
        (x, y + down)
        for spans in frames
        for y, (left, right) in enumerate(spans)
        if left < right
        for x in (left, right)
        for down in (0, 1)
    ]

    assert all(0 <= x <= size and 0 <= y <= size for x, y in corners), entry
    assert len(set(map(tuple, corners))) == len(corners) >= 3, entry
    for (ax, ay), (bx, by) in edges:
        assert all((bx - ax) * (y - ay) >= (by - ay) * (x - ax) for x, y in visible + corners), entry

    area = sum(ax * by - bx * ay for (ax, ay), (bx, by) in edges) / 2
    assert entry["saved"] == size * size - area >= CORNER_COST * (len(corners) - 4), entry


rng = random.Random(1)
sprites, animations = [], []
for i in range(SPRITES):
    size = 4096 if i == 0 else rng.randint(16, 128)
    frames = [ellipse(size, rng.uniform(0.2, 1), rng.uniform(-0.7, 0.7)) for _ in range(2)]
    files = [f"{i}-{n}.pgm" for n in range(len(frames))]
    for file, spans in zip(files, frames):
        write_mask(file, spans)
    sprites.append({"name": f"sprite{i}", "appearances": rng.randint(1, 500), "frames": files})
    animations.append(frames)

with open("sprites.json", "w") as out:
    json.dump({"sprites": sprites}, out)

command = [os.environ["PROGRAM"], ".", f"-b{BUDGET}", f"-c{CORNER_COST}", "--json"]
report = json.loads(subprocess.check_output(command))
entries, total = report["sprites"], report["total"]

assert [entry["name"] for entry in entries] == [sprite["name"] for sprite in sprites]
for entry, frames in zip(entries, animations):
    check_outline(entry, frames)

# These sprites could use more corners than there are, so none should be left over.
assert total["corners"] == sum(len(entry["outline"]) for entry in entries) == BUDGET
assert total["saved"] == sum(e["saved"] * s["appearances"] for e, s in zip(entries, sprites))
