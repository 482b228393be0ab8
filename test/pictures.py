"""Helpers for the scripts. A picture is a list of rows, with a byte for each pixel."""
import json
import os
import subprocess
import tempfile
from contextlib import contextmanager


def where(width, height, is_visible):
    return [bytes(is_visible(x, y) for x in range(width)) for y in range(height)]


def orientations(picture):
    """Returns its quarter turns and their mirror images."""
    found = []
    for _ in range(4):
        picture = [bytes(column) for column in zip(*picture[::-1])]
        found += [picture, picture[::-1]]
    return found


@contextmanager
def folder_of(sprites):
    """Takes each sprite's appearances and pictures, and names the sprites 0, 1 and so on."""
    with tempfile.TemporaryDirectory(dir=".") as folder:
        entries = []
        for i, (appearances, frames) in enumerate(sprites):
            files = [f"{i}-{n}.pgm" for n in range(len(frames))]
            for file, rows in zip(files, frames):
                with open(f"{folder}/{file}", "wb") as out:
                    out.write(b"P5 %d %d 255\n" % (len(rows[0]), len(rows)) + b"".join(rows))
            entries.append({"name": str(i), "appearances": appearances, "frames": files})
        with open(f"{folder}/sprites.json", "w") as out:
            json.dump({"sprites": entries}, out)

        yield folder


def report_on(folder, *options):
    """Runs the built program, and returns its JSON."""
    return json.loads(subprocess.check_output([os.environ["PROGRAM"], folder, "--json", *options]))


def areas(pictures, *options):
    """Runs the built program on the pictures together, and returns the area that each gets."""
    with folder_of((1, [picture]) for picture in pictures) as folder:
        return [entry["area"] for entry in report_on(folder, *options)["sprites"]]
