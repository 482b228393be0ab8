#!/usr/bin/env python3
"""Runs the built program on the largest inputs, and checks its answers with geometry of its own.

The inputs are a large game's 2,000 sprites, with and without --dents, and three sprites of specks
in 4096x4096: very many, some with a wide margin, and a few far apart. The last two are also timed.
"""
import math
import random
import time
from concurrent.futures import ThreadPoolExecutor

from pictures import folder_of, report_on

SPRITES = 2000
BUDGET = 6 * SPRITES
CORNER_COST = 10
LARGEST_SIZE = 4096
MOST_SECONDS = 30


def ellipse(size, squash, slant):
    """Returns each row's visible pixels as (left, right). They're equal in a blank row."""
    spans = []
    for y in range(size):
        height = (2 * y + 1) / size - 1
        half = squash * math.sqrt(1 - height * height)
        ends = (slant * height - half, slant * height + half)
        spans.append(tuple(min(max(round((end + 1) * size / 2), 0), size) for end in ends))
    return spans


def picture_of_spans(spans):
    size = len(spans)
    return [bytes(left) + b"\1" * (right - left) + bytes(size - right) for left, right in spans]


def picture_of_specks(specks):
    rows = [bytearray(LARGEST_SIZE) for _ in range(LARGEST_SIZE)]
    for x, y in specks:
        rows[y][x] = 1
    return rows


def square(x, y, padding):
    """Returns a pixel and its margin as (y, left, right), as far as the sprite has room."""
    rows = range(max(y - padding, 0), min(y + padding + 1, LARGEST_SIZE))
    return [(row, max(x - padding, 0), min(x + padding + 1, LARGEST_SIZE)) for row in rows]


def check_convex_outline(entry, frames):
    size = len(frames[0])
    corners = entry["outline"]
    edges = list(zip(corners, corners[1:] + corners[:1]))
    visible = [
        (x, y + down)
        for spans in frames
        for y, (left, right) in enumerate(spans)
        if left < right
        for x in (left, right)
        for down in (0, 1)
    ]

    assert all(0 <= x <= size and 0 <= y <= size for x, y in corners), entry
    assert len(set(map(tuple, corners))) == len(corners) >= 3, entry
    for (ax, ay), (bx, by) in edges:
        assert all((bx - ax) * (y - ay) >= (by - ay) * (x - ax) for x, y in visible + corners), entry

    area = sum(ax * by - bx * ay for (ax, ay), (bx, by) in edges) / 2
    assert entry["saved"] == size * size - area >= CORNER_COST * (len(corners) - 4), entry


def turn(a, b, c):
    return (b[0] - a[0]) * (c[1] - a[1]) - (b[1] - a[1]) * (c[0] - a[0])


def spans_inside(edges, height):
    """Returns where a level line, which misses the corners, is inside the outline."""
    crossings = sorted(
        ax + (height - ay) * (bx - ax) / (by - ay)
        for (ax, ay), (bx, by) in edges
        if (ay < height) != (by < height)
    )
    return list(zip(crossings[::2], crossings[1::2]))


def check_dented_outline(entry, runs):
    """Takes the visible pixels as (y, left, right)."""
    corners, triangles = entry["outline"], entry["triangles"]
    edges = list(zip(corners, corners[1:] + corners[:1]))
    assert all(0 <= x <= entry["width"] and 0 <= y <= entry["height"] for x, y in corners), entry
    assert corners[0] == min(corners, key=lambda corner: corner[::-1]), entry
    for y, left, right in runs:
        for height in (y + 1e-6, y + 1 - 1e-6):
            assert any(a <= left and right <= b for a, b in spans_inside(edges, height)), entry

    areas = [turn(*(corners[i] for i in triangle)) for triangle in triangles]
    assert len(triangles) == len(corners) - 2 and triangles == sorted(triangles), entry
    assert min(areas) > 0 and sum(areas) == sum(turn((0, 0), a, b) for a, b in edges), entry
    assert sum(areas) == 2 * entry["area"], entry


def random_sprite(rng, size):
    """Returns its appearances, and the spans of its two frames."""
    frames = [ellipse(size, rng.uniform(0.2, 1), rng.uniform(-0.7, 0.7)) for _ in range(2)]
    return rng.randint(1, 500), frames


def check_convex_game(report, sprites):
    entries, total = report["sprites"], report["total"]
    assert [entry["name"] for entry in entries] == [str(i) for i in range(SPRITES)]
    for entry, (_, frames) in zip(entries, sprites):
        check_convex_outline(entry, frames)

    # These sprites could use more corners than there are, so none should be left over.
    assert total["corners"] == sum(len(entry["outline"]) for entry in entries) == BUDGET
    assert total["saved"] == sum(e["saved"] * count for e, (count, _) in zip(entries, sprites))


def check_dented_game(report, sprites):
    assert report["total"]["corners"] == BUDGET
    for entry, (_, frames) in zip(report["sprites"], sprites, strict=True):
        runs = [(y, *span) for spans in frames for y, span in enumerate(spans) if span[0] < span[1]]
        check_dented_outline(entry, runs)


def check_large_game(rng):
    sprites = [random_sprite(rng, LARGEST_SIZE)]
    sprites += [random_sprite(rng, rng.randint(16, 128)) for _ in range(SPRITES - 1)]
    drawn = ((count, [picture_of_spans(spans) for spans in frames]) for count, frames in sprites)
    terms = (f"-b{BUDGET}", f"-c{CORNER_COST}")

    # The run with dents is the longest, so it goes on beside the other.
    with folder_of(drawn) as folder, ThreadPoolExecutor() as pool:
        dented_run = pool.submit(report_on, folder, *terms, "--dents")
        convex = report_on(folder, *terms)
        check_convex_game(convex, sprites)
        dented = dented_run.result()

    check_dented_game(dented, sprites)
    assert dented["total"]["net_saved"] > convex["total"]["net_saved"]


def wrap_specks(specks, *options):
    """Returns their sprite's entry in the report, and the seconds that the program took."""
    with folder_of([(1, [picture_of_specks(specks)])]) as folder:
        started = time.monotonic()
        [entry] = report_on(folder, "-b32", "-c0", "--dents", *options)["sprites"]
        return entry, time.monotonic() - started


def check_many_specks(specks):
    """Scattered specks are the hardest case for one large sprite."""
    entry, _ = wrap_specks(specks)
    check_dented_outline(entry, [(y, x, x + 1) for x, y in specks])


def check_wide_margins(specks):
    """The specks have to be few enough that most margins stay apart."""
    entry, seconds = wrap_specks(specks, "--padding", "64")
    assert seconds < MOST_SECONDS and entry["saved"] > 0, (seconds, entry)
    check_dented_outline(entry, [run for x, y in specks for run in square(x, y, 64)])


def check_far_specks():
    """Their necks cross the whole sprite by every route."""
    specks = [(5, 9), (4090, 3), (2, 4088), (4080, 4091), (2048, 2000)]
    entry, seconds = wrap_specks(specks)
    assert seconds < MOST_SECONDS, (seconds, entry)
    check_dented_outline(entry, [(y, x, x + 1) for x, y in specks])


def main():
    rng = random.Random(1)
    check_large_game(rng)

    specks = [(rng.randrange(LARGEST_SIZE), rng.randrange(LARGEST_SIZE)) for _ in range(50_000)]
    check_many_specks(specks)
    check_wide_margins(specks[:200])
    check_far_specks()


main()
