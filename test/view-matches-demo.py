#!/usr/bin/env python3
"""Spins the demo kit, and compares its views with the pictures that it was given."""
import math

from spin import DEMO, DEMO_KIT, DEMO_MOTOR, spin

CLOCK = (DEMO / "clock.ppm").read_bytes()
PLANET = (DEMO / "planet.ppm").read_bytes()
SIZE = 112  # as wide as the demo's pictures


def difference(view, picture):
    """Returns the mean difference from a picture inside the disc, out of 255."""
    pixels = picture[-3 * SIZE * SIZE :]
    errors = [
        abs(view[y][3 * x + channel] - pixels[3 * (y * SIZE + x) + channel])
        for y in range(SIZE)
        for x in range(SIZE)
        for channel in range(3)
        if math.hypot(x + 0.5 - SIZE / 2, y + 0.5 - SIZE / 2) < SIZE / 2
    ]
    return sum(errors) / len(errors)


def look(times, motor=DEMO_MOTOR, **changes):
    """Returns the view at each time, with lights that are wide enough to leave no gaps."""
    layout = {**DEMO_KIT, "light_mm": 2, **changes}
    looks = [f"--at={time}" for time in times]
    rows = spin(layout, motor, [CLOCK, PLANET], f"--size={SIZE}", *looks)
    return [[row[3 * SIZE * n : 3 * SIZE * (n + 1)] for row in rows] for n in range(len(times))]


starting, planet, clock, dropout = look(["1s", "1.8s", "2.8s", "3.6s"])
assert not any(map(any, starting)) and not any(map(any, dropout))

# Resampling and dithering account for about 5. The wrong picture differs by 70.
assert difference(planet, PLANET) < 7 and difference(clock, CLOCK) < 7

# The eye sees where the arm really was, so on a rough motor a worse forecast gives a worse picture.
rough = {
    "speed": [{"at_ms": 0, "rpm": 1500}, {"at_ms": 1000, "rpm": 1500}, {"at_ms": 3000, "rpm": 4000}]
}
tolerant = {"steady_permille": 100, "overdue_permille": 100}
(with_trend,) = look(["1.5s"], rough, controller=tolerant)
(without,) = look(["1.5s"], rough, controller={**tolerant, "trend_percent": 0})
assert difference(with_trend, PLANET) < 7
assert difference(without, PLANET) > 9
