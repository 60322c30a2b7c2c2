#!/usr/bin/env python3
"""Spins the demo kit, decodes the PNG with Python's zlib, and compares it with the pictures."""
import json
import math
import os
import pathlib
import subprocess

from png_file import read_png

DEMO = pathlib.Path(__file__).resolve().parent.parent / "demo"
SIZE = 112  # as wide as the demo's pictures


def difference(view, name):
    """Returns the mean difference from a picture inside the disc, out of 255."""
    picture = (DEMO / name).read_bytes()[-3 * SIZE * SIZE :]
    errors = [
        abs(view[y][3 * x + channel] - picture[3 * (y * SIZE + x) + channel])
        for y in range(SIZE)
        for x in range(SIZE)
        for channel in range(3)
        if math.hypot(x + 0.5 - SIZE / 2, y + 0.5 - SIZE / 2) < SIZE / 2
    ]
    return sum(errors) / len(errors)


def look(times, motor=DEMO / "motor.json", **changes):
    """Returns the view at each time, with lights that are wide enough to leave no gaps."""
    layout = {**json.loads((DEMO / "layout.json").read_text()), "light_mm": 2, **changes}
    pathlib.Path("layout.json").write_text(json.dumps(layout))
    command = [os.environ["PROGRAM"], "spin", "layout.json", motor]
    command += [DEMO / "clock.ppm", DEMO / "planet.ppm", "-o", "eye.png", f"--size={SIZE}"]
    subprocess.run(command + [f"--at={time}" for time in times], check=True, capture_output=True)
    rows = read_png("eye.png")
    return [[row[3 * SIZE * n : 3 * SIZE * (n + 1)] for row in rows] for n in range(len(times))]


starting, planet, clock, dropout = look(["1s", "1.8s", "2.8s", "3.6s"])
assert not any(map(any, starting)) and not any(map(any, dropout))

# Resampling and dithering account for about 5. The wrong picture differs by 70.
assert difference(planet, "planet.ppm") < 7 and difference(clock, "clock.ppm") < 7

# The eye sees where the arm really was, so on a rough motor a worse forecast gives a worse picture.
rough = {
    "speed": [{"at_ms": 0, "rpm": 1500}, {"at_ms": 1000, "rpm": 1500}, {"at_ms": 3000, "rpm": 4000}]
}
pathlib.Path("rough.json").write_text(json.dumps(rough))
tolerant = {"steady_permille": 100, "overdue_permille": 100}
(with_trend,) = look(["1.5s"], "rough.json", controller=tolerant)
(without,) = look(["1.5s"], "rough.json", controller={**tolerant, "trend_percent": 0})
assert difference(with_trend, "planet.ppm") < 7
assert difference(without, "planet.ppm") > 9
