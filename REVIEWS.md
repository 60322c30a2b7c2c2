# Reviews

## 2027-01-07, at b3731f3
One bug was found, in the eye's view. None was found in the firmware, the button or the packed columns.

### Bug: the view drops fine lines, and draws patterns that aren't in the picture
It shows when a light is narrower than a pixel of the view. After `stet build`:

    echo '{"speed": [{"at_ms": 0, "rpm": 1500}, {"at_ms": 1000, "rpm": 1500}]}' > tmp/even.json
    echo '{"columns": 2048, "bits": 8, "serial_hz": 1000000000, "light_mm": 0.5,
           "arms": [{"lights": 256, "first_mm": 0.25, "last_mm": 127.75}]}' > tmp/fine.json
    python3 - <<'END'
    for name, white in ("line", lambda x: x in (255, 256)), ("stripes", lambda x: x % 4 in (0, 3)):
        row = bytes(255 * white(x) for x in range(512))
        open(f"tmp/{name}.pgm", "wb").write(b"P5 512 512 255\n" + 512 * row)
    END
    tmp/main spin tmp/fine.json tmp/even.json tmp/line.pgm -o tmp/a.png --size 128
    tmp/main spin demo/layout.json tmp/even.json tmp/line.pgm -o tmp/b.png --size 64
    tmp/main spin tmp/fine.json tmp/even.json tmp/stripes.pgm -o tmp/c.png --size 128

Each run has a perfect motor, and reports no late or missed column, no wobble and no warning.

| View | The right answer | What the program did |
|-|-|-|
| a.png | An unbroken upright line through the hub, dimmer than white | 74 of its 128 rows are pure black. A stub is left at each end, and a dot at the hub |
| b.png, on the demo kit | The same | 38 of its 64 rows are pure black |
| c.png | Even gray, about 188 of 255, since each pixel covers two white and two black pixels of the picture | A black wedge above and below the hub, with curved fringes. The middle 64 × 64 pixels run from 0 to 210 |

Rule 7 of NOTES.md says that fine detail is "blended, and never dropped or turned into a pattern that I didn't draw". The wand does paint these pictures: at `--size 1024` the line is whole on both kits, and the same part of the stripes' view, scaled down by averaging, runs from 183 to 190. So a designer is shown a fault that the kit doesn't have.

A finer kit has it at the default size too. Take 4,096 columns of 2 bits at 1 GHz, and 1,024 lights of 0.25 mm from 0.125 to 255.875 mm. A line 2 pixels wide down the middle of a 2048-pixel picture then leaves 196 of the 512 rows black, and none at `--size 2048`.

### For the owner to decide
These look deliberate, and aren't counted as bugs. Each was tried on the demo layout.
- **Should there be a warning when part of a picture is under no light?** A white ring of radius 513 and one pixel wide, in a 2048-pixel picture, falls between two lights and packs to all zeros. So does a white square in a picture's corner. NOTES.md names the gaps between lights, but README.md says only that fine detail is blended.
- **Should the report blame a sensor that misses pulses?** One that's blind for a whole run at an even 1500 rpm gets "the speed was never steady", and only "0 pulses" points to the sensor. One that loses every second pulse is painted at half the speed, with the default `min_rpm`. Its wobble is 103 degrees, with no warning.
- **Is the next turn soon enough for a press?** This is NOTES.md's open question. With tmp/even.json, `--press 990ms` is accepted and never seen.

### What was tried
- 4,500 random runs, against a separate model of the rules in README.md and NOTES.md. They had lost, early and doubled pulses, each setting of the controller, and presses at a pulse, a hold's end, each other and the run's ends. Every listed change and every count of bounces, strays and relights matched.
- 1,500 random runs with a view, at the ends of the layout's and the motor's ranges. None crashed, was slow or printed a number that wasn't finite.
- Odd times for `--press` and `--hold`. Pictures and layouts that were cut short, given twice over or oddly written. An `--out` that was an input by a link, a dangling link, a folder, a pipe or an appended file.
- Steady false pulses on a stalled wand, a false pulse halfway around each turn, and a link that's too slow. All did what the documents say.
- A whole day's run (26 s), 150 views (2 s), and 4,096 lights with 16,384 columns at `--size 4096` (5 s).

## 2027-01-07, at c8614b9
This looked where the review above didn't. Two more bugs were found, both in the eye's view. None was found in the wobble, the counts of columns, the packed columns or the handling of files. No code has changed, so the bug above is still open.

After `stet build`, these show both:

    echo 'P2 1 1 1 1' > tmp/white.pgm
    echo '{"speed": [{"at_ms": 0, "rpm": 1500}, {"at_ms": 1000, "rpm": 1500}]}' > tmp/even.json
    kit='"columns": 360, "bits": 4, "serial_hz": 100000000, "light_mm": 1'
    arm='"lights": 64, "first_mm": 1.5, "last_mm": 127.5'
    echo "{$kit, \"arms\": [{$arm}]}" > tmp/one.json
    echo "{$kit, \"arms\": [{$arm}, {$arm, \"degrees\": 180}]}" > tmp/two.json
    tmp/main spin tmp/one.json tmp/even.json tmp/white.pgm -o tmp/one.png --size 128
    tmp/main spin tmp/two.json tmp/even.json tmp/white.pgm -o tmp/two.png --size 128
    echo '{"speed": [{"at_ms": 0, "rpm": 1500}, {"at_ms": 505, "rpm": 1500},
                     {"at_ms": 506, "rpm": 0}, {"at_ms": 1000, "rpm": 0}],
           "sensor": {"false_pulses_ms": ['"$(seq -s, 540 40 980)"']}}' > tmp/jam.json
    tmp/main spin demo/layout.json tmp/jam.json tmp/white.pgm -o tmp/jam.png

### Bug: arms whose lights share the same rings make the view too bright
The second arm of two.json follows exactly the rings of the first. On both kits, the rings cover half of the disc.

- **The right answer:** two.png is the same as one.png, an even gray of 188, which is half of white's light. NOTES.md says that "where several lights have passed, they are averaged". At `--size 2048`, both kits do give half.
- **What the program did:** one.png is 188, but two.png is 255, as if there were no gaps between the rings. So a designer who compares layouts is shown gaps filled by an arm that doesn't fill them.

It shows at the default size too. These are the mean amounts of light in the middle of a white picture's view, with identical arms spaced evenly. The right answer in each row is the one for one arm.

| Each arm's lights | `--size` | 1 arm | 2 arms | 4 arms |
|-|-|-|-|-|
| 256 of 1 mm, from 1.5 to 511.5 mm | 512 | 0.50 | 1.00 | 1.00 |
| 128 of 1 mm, from 3.5 to 511.5 mm | 128 | 0.25 | 0.50 | 1.00 |
| The demo kit's first arm | 512 | 0.40 | 0.46 | 0.49 |

### Bug: a wand that has stalled with its lights on is shown as dark
In jam.json the rotor stops at 506 ms, and the sensor goes on firing. The report rightly has the white picture lit from 0.220s to the end.

- **The right answer:** a still bar of lit lights, since SPEC.md promises "what an eye would see".
- **What the program did:** every pixel of jam.png is 0, as for a run whose lights never came on. So the view hides the very case that rule 4 of NOTES.md warns of.

If the rotor creeps at 5 rpm in place of 0, the brightest pixel is 255. At 1 rpm it's 215, and at 0.1 rpm it's 74. It needs no faulty sensor: without `sensor`, the lights stay on until 0.541s, yet `--at 535ms --persistence 25ms` is all black.

### For the owner to decide
These follow the written rules or are too contrived, and aren't counted as bugs.
- **May dithering drop a small detail altogether?** Rule 7 says "never dropped". One white pixel in a 1024-pixel picture was put under the middle of each of the demo kit's 64 lights in turn, and 26 of those pictures packed to all zeros. With `"bits": 1`, a line one pixel wide in a 256-pixel picture has gaps.
- **Should README.md warn that `relight` and `max_strays` can mistake the motor for the sensor?** On demo/noisy-layout.json with a perfect sensor, a fall from 1500 to 750 rpm at 500 ms is relit at 0.580s, and painted at twice the real speed. A rise to 1600 rpm between 500 and 510 ms is reported as "1 stray ignored" and "a pulse is overdue", though the pulse came early.
- **Should the sensor's warning be given once the lights have been on?** On the demo kit at 1500 rpm, a false pulse every 40 ms from 310 ms leaves it lit for 90 ms of a 10 s run. The report has 493 pulses in 250 turns, a wobble of 0.000 degrees and no warning.
- **Should a sensor fault after the run's end be refused, as a press is?** A false pulse at 6300 ms in a 1 s run is accepted, so a slip for 630 looks like a kit that copes.
- **Is "about a minute a picture" a promise for every layout?** A picture 1 pixel wide and 49,152 high took 162 s to pack, on 2 columns and 4,096 lights that all sit on the hub. That's under a third of README.md's limit.

### What was tried
- 1,000 random runs against a separate model of the wobble, the offset and the columns that are on time, late or missed. They had changing speeds, dropouts, varied tunings, and links from 0.3 to 20 times the speed needed. All matched.
- The wobble of the fastest wander, 50 percent at 500 Hz, against its formula. It's 2.6 percent low (0.987 degrees for 1.013).
- 200 random pictures and layouts against a separate sampling of each patch. They had all four formats, 16-bit samples, every depth, reversed arms and lights across the hub. All were within a level, give or take 0.2 percent of full brightness.
- Eight large packing jobs, five of them near README.md's limit. They took 1 to 56 s.
- 100 views drawn among others, with repeated and overlapping times, and then alone. Each was the same both ways.
- Pipes as inputs, the program piped into itself, odd file names, an `--out` with a hard link or with `..` after a link, a write cut short by a size limit, and a closed or full standard output. No input or earlier output was harmed.
