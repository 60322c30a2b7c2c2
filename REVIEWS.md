# Reviews

## 2027-01-07, at b3731f3
One bug was found, in the eye's view. None was found in the firmware, the button or the packed columns.

### Bug: the view drops fine lines, and draws patterns that aren't in the picture
It shows when a light is narrower than a pixel of the view. After `stet build`:

    echo '{"speed": [{"at_ms": 0, "rpm": 1500}, {"at_ms": 1000, "rpm": 1500}]}' > tmp/even.json
    echo '{"columns": 2048, "bits": 8, "serial_hz": 1000000000, "light_mm": 0.5,
           "arms": [{"lights": 256, "first_mm": 0.25, "last_mm": 127.75}]}' > tmp/fine.json
    python3 - <<'END'
    for name, white in ("line", lambda x: x in (255, 256)), ("stripes", lambda x: x % 4 in (0, 3)):
        row = bytes(255 * white(x) for x in range(512))
        open(f"tmp/{name}.pgm", "wb").write(b"P5 512 512 255\n" + 512 * row)
    END
    tmp/main spin tmp/fine.json tmp/even.json tmp/line.pgm -o tmp/a.png --size 128
    tmp/main spin demo/layout.json tmp/even.json tmp/line.pgm -o tmp/b.png --size 64
    tmp/main spin tmp/fine.json tmp/even.json tmp/stripes.pgm -o tmp/c.png --size 128

Each run has a perfect motor, and reports no late or missed column, no wobble and no warning.

| View | The right answer | What the program did |
|-|-|-|
| a.png | An unbroken upright line through the hub, dimmer than white | 74 of its 128 rows are pure black. A stub is left at each end, and a dot at the hub |
| b.png, on the demo kit | The same | 38 of its 64 rows are pure black |
| c.png | Even gray, about 188 of 255, since each pixel covers two white and two black pixels of the picture | A black wedge above and below the hub, with curved fringes. The middle 64 × 64 pixels run from 0 to 210 |

Rule 7 of NOTES.md says that fine detail is "blended, and never dropped or turned into a pattern that I didn't draw". The wand does paint these pictures: at `--size 1024` the line is whole on both kits, and the same part of the stripes' view, scaled down by averaging, runs from 183 to 190. So a designer is shown a fault that the kit doesn't have.

A finer kit has it at the default size too. Take 4,096 columns of 2 bits at 1 GHz, and 1,024 lights of 0.25 mm from 0.125 to 255.875 mm. A line 2 pixels wide down the middle of a 2048-pixel picture then leaves 196 of the 512 rows black, and none at `--size 2048`.

### For the owner to decide
These look deliberate, and aren't counted as bugs. Each was tried on the demo layout.
- **Should there be a warning when part of a picture is under no light?** A white ring of radius 513 and one pixel wide, in a 2048-pixel picture, falls between two lights and packs to all zeros. So does a white square in a picture's corner. NOTES.md names the gaps between lights, but README.md says only that fine detail is blended.
- **Should the report blame a sensor that misses pulses?** One that's blind for a whole run at an even 1500 rpm gets "the speed was never steady", and only "0 pulses" points to the sensor. One that loses every second pulse is painted at half the speed, with the default `min_rpm`. Its wobble is 103 degrees, with no warning.
- **Is the next turn soon enough for a press?** This is NOTES.md's open question. With tmp/even.json, `--press 990ms` is accepted and never seen.

### What was tried
- 4,500 random runs, against a separate model of the rules in README.md and NOTES.md. They had lost, early and doubled pulses, each setting of the controller, and presses at a pulse, a hold's end, each other and the run's ends. Every listed change and every count of bounces, strays and relights matched.
- 1,500 random runs with a view, at the ends of the layout's and the motor's ranges. None crashed, was slow or printed a number that wasn't finite.
- Odd times for `--press` and `--hold`. Pictures and layouts that were cut short, given twice over or oddly written. An `--out` that was an input by a link, a dangling link, a folder, a pipe or an appended file.
- Steady false pulses on a stalled wand, a false pulse halfway around each turn, and a link that's too slow. All did what the documents say.
- A whole day's run (26 s), 150 views (2 s), and 4,096 lights with 16,384 columns at `--size 4096` (5 s).
