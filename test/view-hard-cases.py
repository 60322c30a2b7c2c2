#!/usr/bin/env python3
"""Reads back the views of gray pictures, on kits and motors that are hard to draw."""
import math

from spin import DEMO_KIT, last_reported, spin

EVEN = {"speed": [{"at_ms": 0, "rpm": 1500}, {"at_ms": 1000, "rpm": 1500}]}
WHITE = b"P2 1 1 1 1\n"


def view(layout, motor, picture, *options):
    """Returns the view's rows, with one level for each pixel."""
    rows = spin(layout, motor, [picture], *options)
    assert all(row[0::3] == row[1::3] == row[2::3] for row in rows)
    return [row[::3] for row in rows]


def upright(is_white):
    """Returns a 512-pixel picture whose rows are all the same."""
    return b"P5 512 512 255\n" + 512 * bytes(255 * is_white(x) for x in range(512))


def middle(rows):
    """Returns the middle 64 by 64 pixels of a view that's 128 across."""
    return [level for row in rows[32:96] for level in row[32:96]]


# These rings cover half of the disc, and a second arm on the same rings fills none of the gaps.
arm = {"lights": 64, "first_mm": 1.5, "last_mm": 127.5}
kit = {"columns": 360, "bits": 4, "serial_hz": 100_000_000, "light_mm": 1}
two_arms = view({**kit, "arms": [arm, {**arm, "degrees": 180}]}, EVEN, WHITE, "--size=128")
gray = sum(middle(two_arms)) / 64**2
assert abs(gray - 188) <= 3, gray
assert last_reported() == "offset   0.000 degrees (0.00 mm at the rim) clockwise"
assert two_arms == view({**kit, "arms": [arm]}, EVEN, WHITE, "--size=128")

# A line that's narrower than a pixel of the view is dimmer, and is seen in every row.
fine_arm = {"lights": 256, "first_mm": 0.25, "last_mm": 127.75}
fine = {"columns": 2048, "bits": 8, "serial_hz": 10**9, "light_mm": 0.5, "arms": [fine_arm]}
line = upright(lambda x: x in (255, 256))
brightest = [max(row) for row in view(fine, EVEN, line, "--size=128")]
assert 120 <= min(brightest) and max(brightest) <= 155, brightest
brightest = [max(row) for row in view(DEMO_KIT, EVEN, line, "--size=64")]
assert 70 <= min(brightest), brightest

# Stripes that are too fine for the view are an even gray.
grays = middle(view(fine, EVEN, upright(lambda x: x % 4 in (0, 3)), "--size=128"))
assert 175 <= min(grays) and max(grays) <= 200, (min(grays), max(grays))


def expect_still_bar(rows):
    """Expects the demo kit's lights, at 49.5 degrees past the index, and nothing beside them."""
    pixels_per_mm = 256 / 127.8
    right, down = math.sin(math.radians(49.5)), -math.cos(math.radians(49.5))
    for mm in [*range(1, 126, 4), *range(-127, -2, 4)]:
        x, y = 256 + mm * pixels_per_mm * right, 256 + mm * pixels_per_mm * down
        assert rows[int(y)][int(x)] >= 200, mm
    for y, row in enumerate(rows):
        for x, level in enumerate(row):
            beside = abs((x - 255.5) * down - (y - 255.5) * right) / pixels_per_mm
            assert level == 0 or beside < 3, (x, y)


# The rotor jams with its lights on. They stay on until a pulse is overdue, or for good if the
# sensor goes on firing.
jam = {"speed": [{"at_ms": ms, "rpm": 1500 if ms < 506 else 0} for ms in (0, 505, 506, 1000)]}
firing = {**jam, "sensor": {"false_pulses_ms": list(range(540, 1000, 40))}}
expect_still_bar(view(DEMO_KIT, firing, WHITE))
assert last_reported().startswith("warning  more pulses were believed than there were turns")
expect_still_bar(view(DEMO_KIT, jam, WHITE, "--at=535ms", "--persistence=25ms"))
assert last_reported() == "offset   0.435 degrees (0.97 mm at the rim) counterclockwise"
assert not any(map(any, view(DEMO_KIT, jam, WHITE)))
