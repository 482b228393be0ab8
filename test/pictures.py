"""Helpers for the scripts. A picture is a list of rows, with a byte for each pixel."""
import json
import os
import subprocess
import tempfile


def where(width, height, is_visible):
    return [bytes(is_visible(x, y) for x in range(width)) for y in range(height)]


def orientations(picture):
    """Returns its quarter turns and their mirror images."""
    found = []
    for _ in range(4):
        picture = [bytes(column) for column in zip(*picture[::-1])]
        found += [picture, picture[::-1]]
    return found


def areas(pictures, *options):
    """Runs the built program on the pictures together, and returns the area that each gets."""
    with tempfile.TemporaryDirectory(dir=".") as folder:
        sprites = []
        for i, rows in enumerate(pictures):
            with open(f"{folder}/{i}.pgm", "wb") as out:
                out.write(b"P5 %d %d 255\n" % (len(rows[0]), len(rows)) + b"".join(rows))
            sprites.append({"name": str(i), "appearances": 1, "frames": [f"{i}.pgm"]})
        with open(f"{folder}/sprites.json", "w") as out:
            json.dump({"sprites": sprites}, out)

        report = subprocess.check_output([os.environ["PROGRAM"], folder, "--json", *options])
        return [entry["area"] for entry in json.loads(report)["sprites"]]
