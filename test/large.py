#!/usr/bin/env python3
"""Runs the built program on a large game's sprites, and checks its answer independently."""
import json
import math
import os
import random
import subprocess
import time
from concurrent.futures import ThreadPoolExecutor

SPRITES = 2000
BUDGET = 6 * SPRITES
CORNER_COST = 10


def ellipse(size, squash, slant):
    """Returns each row's visible pixels as (left, right). They're equal in a blank row."""
    spans = []
    for y in range(size):
        height = (2 * y + 1) / size - 1
        half = squash * math.sqrt(1 - height * height)
        ends = (slant * height - half, slant * height + half)
        spans.append(tuple(min(max(round((end + 1) * size / 2), 0), size) for end in ends))
    return spans


def write_mask(file, spans):
    size = len(spans)
    with open(file, "wb") as out:
        out.write(b"P5 %d %d 255\n" % (size, size))
        for left, right in spans:
            out.write(bytes(left) + b"\1" * (right - left) + bytes(size - right))


def write_specks(specks):
    pixels = bytearray(4096 * 4096)
    for x, y in specks:
        pixels[4096 * y + x] = 1
    with open("specks.pgm", "wb") as out:
        out.write(b"P5 4096 4096 255\n" + pixels)


def square(x, y, padding):
    """Returns a pixel and its margin as (y, left, right), as far as the sprite has room."""
    rows = range(max(y - padding, 0), min(y + padding + 1, 4096))
    return [(row, max(x - padding, 0), min(x + padding + 1, 4096)) for row in rows]


def check_outline(entry, frames):
    size = len(frames[0])
    corners = entry["outline"]
    edges = list(zip(corners, corners[1:] + corners[:1]))
    visible = [
        (x, y + down)
        for spans in frames
        for y, (left, right) in enumerate(spans)
        if left < right
        for x in (left, right)
        for down in (0, 1)
    ]

    assert all(0 <= x <= size and 0 <= y <= size for x, y in corners), entry
    assert len(set(map(tuple, corners))) == len(corners) >= 3, entry
    for (ax, ay), (bx, by) in edges:
        assert all((bx - ax) * (y - ay) >= (by - ay) * (x - ax) for x, y in visible + corners), entry

    area = sum(ax * by - bx * ay for (ax, ay), (bx, by) in edges) / 2
    assert entry["saved"] == size * size - area >= CORNER_COST * (len(corners) - 4), entry


def turn(a, b, c):
    return (b[0] - a[0]) * (c[1] - a[1]) - (b[1] - a[1]) * (c[0] - a[0])


def spans_inside(edges, height):
    """Returns where a level line, which misses the corners, is inside the outline."""
    crossings = sorted(
        ax + (height - ay) * (bx - ax) / (by - ay)
        for (ax, ay), (bx, by) in edges
        if (ay < height) != (by < height)
    )
    return list(zip(crossings[::2], crossings[1::2]))


def check_dented_outline(entry, runs):
    """Takes the visible pixels as (y, left, right)."""
    corners, triangles = entry["outline"], entry["triangles"]
    edges = list(zip(corners, corners[1:] + corners[:1]))
    assert all(0 <= x <= entry["width"] and 0 <= y <= entry["height"] for x, y in corners), entry
    assert corners[0] == min(corners, key=lambda corner: corner[::-1]), entry
    for y, left, right in runs:
        for height in (y + 1e-6, y + 1 - 1e-6):
            assert any(a <= left and right <= b for a, b in spans_inside(edges, height)), entry

    areas = [turn(*(corners[i] for i in triangle)) for triangle in triangles]
    assert len(triangles) == len(corners) - 2 and triangles == sorted(triangles), entry
    assert min(areas) > 0 and sum(areas) == sum(turn((0, 0), a, b) for a, b in edges), entry
    assert sum(areas) == 2 * entry["area"], entry


def run_with_dents(*options):
    command = [os.environ["PROGRAM"], ".", "--dents", "--json", *options]
    return json.loads(subprocess.check_output(command))


rng = random.Random(1)
sprites, animations = [], []
for i in range(SPRITES):
    size = 4096 if i == 0 else rng.randint(16, 128)
    frames = [ellipse(size, rng.uniform(0.2, 1), rng.uniform(-0.7, 0.7)) for _ in range(2)]
    files = [f"{i}-{n}.pgm" for n in range(len(frames))]
    for file, spans in zip(files, frames):
        write_mask(file, spans)
    sprites.append({"name": f"sprite{i}", "appearances": rng.randint(1, 500), "frames": files})
    animations.append(frames)

with open("sprites.json", "w") as out:
    json.dump({"sprites": sprites}, out)

# This run is the longest, so it goes on beside the next.
dented_run = ThreadPoolExecutor().submit(run_with_dents, f"-b{BUDGET}", f"-c{CORNER_COST}")

command = [os.environ["PROGRAM"], ".", f"-b{BUDGET}", f"-c{CORNER_COST}", "--json"]
report = json.loads(subprocess.check_output(command))
entries, total = report["sprites"], report["total"]

assert [entry["name"] for entry in entries] == [sprite["name"] for sprite in sprites]
for entry, frames in zip(entries, animations):
    check_outline(entry, frames)

# These sprites could use more corners than there are, so none should be left over.
assert total["corners"] == sum(len(entry["outline"]) for entry in entries) == BUDGET
assert total["saved"] == sum(e["saved"] * s["appearances"] for e, s in zip(entries, sprites))

dented = dented_run.result()
assert dented["total"]["corners"] == BUDGET and dented["total"]["net_saved"] > total["net_saved"]
for entry, frames in zip(dented["sprites"], animations, strict=True):
    runs = [(y, *span) for spans in frames for y, span in enumerate(spans) if span[0] < span[1]]
    check_dented_outline(entry, runs)

# Scattered specks are the hardest case for one large sprite.
specks = [(rng.randrange(4096), rng.randrange(4096)) for _ in range(50_000)]
write_specks(specks)
with open("sprites.json", "w") as out:
    json.dump({"sprites": [{"name": "specks", "appearances": 1, "frames": ["specks.pgm"]}]}, out)

[entry] = run_with_dents("-b32", "-c0")["sprites"]
check_dented_outline(entry, [(y, x, x + 1) for x, y in specks])

# A wide margin may take half a minute. These specks are few enough that most margins stay apart.
specks = specks[:200]
write_specks(specks)

started = time.monotonic()
[entry] = run_with_dents("-b32", "-c0", "--padding", "64")["sprites"]
assert time.monotonic() - started < 30 and entry["saved"] > 0, entry
check_dented_outline(entry, [run for x, y in specks for run in square(x, y, 64)])

# So may a few specks, whose necks cross the whole sprite by every route.
specks = [(5, 9), (4090, 3), (2, 4088), (4080, 4091), (2048, 2000)]
write_specks(specks)

started = time.monotonic()
[entry] = run_with_dents("-b32", "-c0")["sprites"]
assert time.monotonic() - started < 30, entry
check_dented_outline(entry, [(y, x, x + 1) for x, y in specks])
