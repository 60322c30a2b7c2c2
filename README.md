# wand

A row of lights can draw a whole picture in the air, if it spins quickly and flashes at the right moments. Its controller gets just one pulse in each turn, as the rotor passes a sensor at a point called the index, and has to predict the rest while the motor's speed wanders.

`wand` lets the designer of such a kit try it before it's built. You give it your pictures, the layout of the lights and a profile of the motor. It packs each picture into columns, each of which is what the lights show at one angle. Then it simulates the rotor, the sensor, the controller's firmware and the light drivers together. You get a picture of what an eye would see, and a report of how much that picture wobbles.

The firmware's main rules are proved, and the view and the wobble are only tested. [What's proved](#whats-proved) and [What's only tested](#whats-only-tested) have the details.

## Try it
In this folder, build the program and spin the demo kit with two pictures:

    stet build -o tmp/wand
    tmp/wand spin demo/layout.json demo/motor.json demo/clock.ppm demo/planet.ppm \
      -o tmp/eye.png --at 1.8s --at 2.05s --at 2.8s --at 3.45s

The file tmp/eye.png then has a view for each `--at`: the planet, a change of picture, the clock, and the fade after the sensor drops out. The report is:

    packed   2 pictures of 360 columns, 96 bytes to a column, 69,120 bytes in all
    link     64.0 us to shift a column, which keeps up to 2604 rpm
    run      6.000s, 137 turns, 135 pulses
             0.000s  dark: waiting for a steady speed
             1.165s  picture 2
             2.031s  picture 1
             3.001s  picture 2
             3.406s  dark: a pulse is overdue
             3.486s  dark: waiting for a steady speed
             3.685s  picture 2
             4.000s  picture 1
             5.032s  picture 2
    columns  40,984 on time, 0 late, 0 missed
    wobble   0.078 degrees (0.17 mm at the rim) rms
             0.669 degrees (1.49 mm at the rim) peak to peak
    offset   0.021 degrees (0.05 mm at the rim) clockwise

## The input files
To try your own kit, give `spin` a layout, a motor profile and one or more pictures:

    tmp/wand spin LAYOUT MOTOR PICTURE...

**The layout** is JSON, like demo/layout.json. Defaults are in brackets.

| Field | Meaning |
|-|-|
| `columns`, `bits` | Columns in a turn, 2 to 16,384, and bits for each of red, green and blue, 1 to 8 |
| `serial_hz`, `light_mm` | The serial clock, and the width of one light |
| `arms` | The arms in the order they're chained, with up to 4,096 lights in all. Each has `lights` spaced evenly from `first_mm` to `last_mm` from the hub, and is `degrees` (0) clockwise from the top at the index pulse |
| `controller` | The controller's settings, which are optional. [How the controller decides](#how-the-controller-decides) lists them |

**The motor profile** is JSON, like demo/motor.json. Only `speed` is required.

| Field | Meaning |
|-|-|
| `speed` | Points of `at_ms` and `rpm`, starting at 0 and joined by straight lines. The run ends at the last, after a day at most |
| `wander` | Sine waves in the speed, each with a `percent` and an `hz` |
| `sensor.jitter_us` | Each pulse is late by a random time up to this |
| `sensor.bounces_us` | Each real pulse is repeated after each of these delays. There may be 16, each 1 to 1,000,000 |
| `sensor.dropouts`, `.false_pulses_ms` | Times `from_ms` and `to_ms` between which the sensor is blind, and times at which it fires by mistake |
| `seed` | Chooses the jitter, and where each wave starts |

A dropout or a false pulse after the run's end is accepted, and does nothing. So a mistyped time can look like a kit that copes with the fault.

**Pictures** are PPM or PGM. Each is centered on the hub with its longer side across the disc, and dithered to the lights' levels. Before dithering, a light's level is the average of the whole patch that it sweeps in a column, to within a thousandth of full brightness (about a quarter of a level at 8 bits). So fine detail is blended, however large the picture. But dithering may round away a detail that's fainter than one level, and whatever is under no light isn't shown, such as the picture's corners and the gaps between rings. A 4096-pixel picture packs on the demo layout in under a second.

There's one limit, which usually keeps packing to about a minute a picture. A picture is refused as bad input if *lights × a light's width in pixels × (columns + the picture's shorter side)* is over 2 billion. The demo layout with a 4096-pixel picture comes to 7 million. At that size, only lights that overlap many times over can reach the limit. But a very thin, tall picture on thousands of lights at the hub can be within the limit and still take many minutes.

## How the controller decides
The controller knows only the sensor's pulses. From the last two turns it forecasts how long the next will take, and spreads the columns over that time. Each column has to be *shifted* to the light drivers over a serial *link*, and is then *latched*, which lights it. The lights stay dark until the speed is steady, and go dark again when a pulse is overdue.

The report and the rest of this page use these words:
- A turn is *steady* if it and the one before are both in the speed range, and are close in length.
- A turn is *painted* if the controller sets out to show its columns, though a slow link may still leave them dark.
- A pulse is *overdue* once it's too much later than forecast.
- A *bounce* is a pulse that comes very soon after the one before. A *stray* is one that comes in a painted turn, too soon to end a steady one. The controller can be set to ignore both.
- A pulse is *believed* if it isn't ignored, and turns are measured between believed pulses.
- A *relight* starts painting again straight after a lost pulse, without waiting for more steady turns.
- A *tick* of the controller's 16 MHz timer is 62.5 ns. The limits on a turn's length allow up to 4 ticks for rounding.

The layout's `controller` object sets the limits. Each field is optional, and its default is in brackets.

| Field | Meaning |
|-|-|
| `min_rpm`, `max_rpm` | The speeds that can be steady (600 to 6000) |
| `steady_turns`, `steady_permille` | The lights come on after this many turns in a row (4) that each differ from the one before by at most this many thousandths (20) |
| `overdue_permille` | How late a pulse may be, in thousandths of the forecast turn (20) |
| `trend_percent` | How much of the last change in a turn's length is expected again (100). Less follows the motor worse, but is less shaken by jitter |
| `debounce_us` | A pulse that comes less than this after the one before is ignored as a bounce (0). It may be up to half a turn at `max_rpm` |
| `max_strays` | How many pulses that come too soon in a painted turn are ignored as strays, 0 to 100 (0). The next is believed, and puts the lights out |
| `relight` | If true, the pulse after a lost one starts a painted turn at once, as long as half of the gap would have been a steady turn (false). It never does so twice running |

## Reading the report
- The `packed` line gives the size of the pictures' columns.
- The `link` line gives the top speed at which each column can be shifted in time. That speed has no margin: near it, even a perfect motor has a few late columns, and jitter makes many more.
- The `run` line is followed by each time that the lights came on, went dark or changed picture.
- A `sensor` line counts the bounces, strays and relights.
- The `columns` line counts a column as late or missed if it wasn't shifted in time.
- The `wobble` is how far the arm really is from where each column belongs, as that column comes due. It's measured around the mean error, which is the `offset`. If no column is lit at all, the report gives the reason in place of a wobble.

The wobble doesn't show which columns were late or missed, so a warning follows it if more than a tenth were.

If the pulses that were believed differ from the rotor's turns by two or more, and by more than a tenth of the turns, the report's last line warns that there were more or fewer, so the sensor may be to blame. That's whether or not anything was lit. If the speed was never steady, even one pulse too many is enough.

## Options and output
`spin` takes these options. A time is written as `250ms` or `1.8s`, and defaults are in brackets.

| Option | Meaning |
|-|-|
| `-o FILE`, `--out FILE` | Where to write the eye's view, as a PNG. Without it, there's just the report |
| `--at TIME` | When to look (the run's end). Give it once for each view |
| `--size PIXELS` | How wide each view is (512) |
| `--persistence TIME` | How long light lingers in the eye (100ms) |
| `--hold TIME` | How long each picture has before the next is asked for (1s) |
| `--press TIME` | When to press the "next" button, which is described below |

Pictures are asked for by the clock, so a hold that's shorter than a turn may skip pictures, and some may never be seen. An hour of the demo kit takes about two seconds to simulate.

To write just the columns, as they'd go in the controller's flash:

    tmp/wand pack demo/layout.json demo/clock.ppm demo/planet.ppm -o tmp/columns.bin

The file has each picture's columns in order, with no header. src/packing.stet describes a column's bits. With `-o /dev/stdout`, either command's output can be piped, and its report goes to standard error. The exit code is 2 for bad input, and 3 if the output can't be written.

## The eye's view
Each pixel shows the average light over its own square, so every `--size` shows the same picture. A line that's thinner than a pixel is dimmer, and stripes that are too fine for the view blend to gray.

- **How near it is:** light may be drawn up to 1/64 of a pixel too near the hub or too far, and up to 1/32,768 of a turn too far around. That's 0.05 of a pixel at the rim of the default view, and 0.4 at `--size 4096`. The tests, at sizes up to 80, allow a pixel to differ from the true average by 4% of full light.
- **Lights that share a ring,** wholly or partly, are averaged where they overlap, and gaps stay dark. So a second arm on the same rings makes the view no brighter.
- **A light that stands still or creeps** is drawn where it is, about its own width, at its average brightness while there. So a wand that stalls while lit is a still bar. Such a light is averaged over its pixel too, so one that's under about a fiftieth of a pixel across needs a larger `--size` to be seen.

A default view of the demo takes about a tenth of a second. The largest, of 4,096 lights at `--size 4096`, takes 20 to 30 seconds.

## The "next" button
`--press TIME` presses the kit's button, which asks for the next picture without waiting for the hold to run out. Give it as often as you like, in any order, at any time from 0 to the run's end:

    tmp/wand spin demo/layout.json demo/motor.json demo/clock.ppm demo/planet.ppm \
      --hold 3s --press 500ms --press 2s

The first press chooses the planet while the motor spins up. The second goes back to the clock, which is held until 5s. The report lists these changes like any others:

    run      6.000s, 137 turns, 135 pulses
             0.000s  dark: waiting for a steady speed
             1.165s  picture 2
             2.031s  picture 1
             3.406s  dark: a pulse is overdue
             3.486s  dark: waiting for a steady speed
             3.685s  picture 1
             5.032s  picture 2

- **The picture appears at the start of the next painted turn,** here 31 ms after the press, since no turn mixes two pictures. Its whole `--hold` is counted from the press, and later holds follow on from there.
- **Each press moves on by one** from the picture that was last asked for, whether or not that was seen, and after the last comes the first. So two presses in one turn, or at the same time, skip a picture.
- **A press just as a hold runs out** takes that hold's place, so the pictures move on by one and not two.
- **With only one picture,** a press changes nothing.

## A noisy sensor
In demo/noisy-motor.json the sensor bounces twice after each pulse, fires once by mistake and loses one pulse. The demo kit never lights:

    tmp/wand spin demo/layout.json demo/noisy-motor.json demo/clock.ppm

Its report ends with:

    run      2.000s, 50 turns, 148 pulses
             0.000s  dark: waiting for a steady speed
    wobble   not measured, since the speed was never steady within 600 to 6000 rpm
    warning  more pulses were believed than there were turns, so the sensor may be to blame

demo/noisy-layout.json is the same kit with `"controller": { "debounce_us": 500, "max_strays": 2, "relight": true }`:

    tmp/wand spin demo/noisy-layout.json demo/noisy-motor.json demo/clock.ppm

Once it's lit, it's only dark for the turn after the lost pulse:

    run      2.000s, 50 turns, 148 pulses
             0.000s  dark: waiting for a steady speed
             0.220s  picture 1
             1.301s  dark: a pulse is overdue
             1.340s  picture 1
    sensor   98 bounces ignored, 1 stray ignored, 1 relight
    columns  15,660 on time, 0 late, 0 missed
    wobble   0.035 degrees (0.08 mm at the rim) rms
             0.276 degrees (0.61 mm at the rim) peak to peak
    offset   0.024 degrees (0.05 mm at the rim) clockwise

With `debounce_us` alone, the false pulse would blank it for 230 ms, and the lost one for 239 ms.

The settings can't cure everything:
- **A stray in every turn** looks like a doubled speed, so it puts the lights out once `max_strays` have been ignored. If it always comes halfway around, it can then pass for a steady speed, and the picture is painted twice in a turn.
- **A false pulse so near the index that it ends a steady turn** is believed. That turn starts early, so its picture is out of place, and the next real pulse may be overdue.
- **A false pulse in the dark** is believed unless it's a bounce. It spoils a relight, or starts the wait for a steady speed again.
- **A bounce that comes `debounce_us` or more after the pulse before it** is just a false pulse in every turn. But a long `debounce_us` lets noise just before the index hide the real pulse.
- **Lost pulses** always put the lights out for a turn. After two in a row, or two with just one good pulse between them, the speed has to be steady all over again.
- **A real change of speed** can be taken for a fault of the sensor, for a turn. With `relight`, a sudden fall from 1500 to 750 rpm looks like a lost pulse, so one turn is painted at twice the real speed. With `max_strays`, the first pulse after a sudden rise from 1500 to 1600 rpm is ignored as a stray, so the report says that a pulse is overdue, though it came early.

## What's proved
These are proved of the firmware, for any pulses and any answers from the drivers.

**What's lit**
- The lights are put out at power-up.
- A column is latched only after the drivers say that it's fully shifted, and only if it's the column that's due.
- Whatever is lit belongs to the turn's picture, and only a believed pulse can change that picture.
- The bytes that are sent for a column are the levels that were packed for that column of that picture, in the format of src/packing.stet. Adding a picture changes no earlier one.

**When the lights come on and go out**
- Nothing is lit unless the last `steady_turns` turns were all steady.
- If they were, and none of their pulses was overdue by the two turns before it, the next turn is painted.
- So however the controller is tuned, a motor that settles at a speed in the range is painted, as long as each turn is measured to within a tick. A sensor with jitter is less exact than that, and tight settings can keep it dark.
- The forecast for a turn is the last turn's length, plus `trend_percent` of its change from the one before.
- A pulse is overdue once it's more than `overdue_permille` later than forecast. That's always before the last turn could have been made twice.
- The firmware sets its alarm for that moment or sooner, and puts the lights out when it's woken then or later.

**When columns come due**
- They come due in order, each within 9/16 of a tick (35 ns) of where the forecast puts it. src/sweep.stet gives that curve.
- The link is kept a column ahead. After each believed pulse, alarm or end of a shift, it has been given the next column, unless the one that's due is still on its way.

**With a noisy sensor**
- A pulse is a bounce exactly when it comes less than `debounce_us` after the one before. A whole turn in the speed range is never that short.
- Any other pulse is a stray exactly when it comes in a painted turn, too soon to end a steady one, and the count of strays is under `max_strays`. Each stray is counted, and one too many puts the lights out. That the count starts again at just the right times is only tested.
- An ignored pulse leaves the turn, its picture, its forecast and the alarm as they were, and sends nothing to the drivers.
- An overdue pulse starts a painted turn exactly when `relight` is on, the overdue turn wasn't itself relit, and half of the gap would have been a steady turn. That half is then the forecast, and counts as the last turn in the rules above.

These are proved of the firmware on the simulated drivers, which power up lit and full of junk.
- The lights are dark, or show exactly the bytes of the column that's due.
- Nothing is latched during a shift.
- No believed pulse, alarm or end of a shift leaves the due column dark if it's fully shifted.
- An ignored pulse doesn't change what's lit, or when a shift ends.
- No pulse, alarm or end of a shift makes it crash or hang. For a request for another picture, that's only tested.

These are proved of src/playlist.stet, which chooses the picture to ask for. A picture that's asked for isn't always seen, since it has to wait for the next painted turn. That the simulation gives the playlist every `--press`, and passes each request to the firmware on time, is only tested.
- Each request moves on by exactly one picture, and after the last comes the first.
- A request is due at the next press, or a whole hold after the request before, whichever is first. If both come at once, they make one request.
- With two pictures or more, each press makes one request: none is passed over or used twice. With one picture, presses make none.

It's also proved that the report gives no wobble or offset for a run that counted no column as on time or late. That those counts match the lights is only tested.

The choice of the sensor's warning is proved too, given a run's counts and whether it was ever steady. It's "more" or "fewer" exactly as the rule under "Reading the report" says, and there's none if the believed pulses equal the turns or are one short. That those counts are right, and that the warning is printed last, is only tested.

### Where the proofs stop
- They assume that the board calls the firmware at each pulse, at its alarm and at the end of each shift. That the simulation does so is only tested, and it takes those calls to cost no time.
- They start when the firmware does. A real board has to hold the drivers' outputs off until then, as with a pull-up on their enable pin.
- They take src/chain.stet as a true model of the drivers, and the pulses as all that's known of the rotor, so steady false pulses can keep a stalled wand lit. They don't say how near a forecast is to the real rotor, or that a link is quick enough.
- They start from the levels that src/polar.stet chooses, and end at the latches.

## What's checked as it runs
The program stops if a level is too large for its bits, if there's no picture, or if a picture that doesn't exist is asked for. Only a bug could cause these.

## What's only tested
The tests check the following, and no proof covers it.
- That the whole simulation keeps the rules. On generated motors, sensor faults and links, the lights are watched from outside and compared with a plain version of the rules, as are the counts of bounces, strays and relights.
- That ignored pulses change nothing in the view or the wobble. Noisy runs are compared with the same runs without the noise.
- That each turn shows the picture that the presses and holds last asked for. Generated presses, many within a tick of a pulse, a hold's end or each other, are compared with a plain count. They never change the measured wobble, and with one picture they change nothing at all.
- That the picture stands still and the right way up. Generated pictures and arms are compared with a plain conversion, the packed bits with a shift register, and the eye's view with the demo's pictures.
- That fine detail is blended, and how near the average is. Thin rings, stripes, spokes and generated pictures are compared with a plain version that follows rays through every pixel.
- That the view is the same picture at every size, and shows a light that stands still. Generated lights, on shared rings and with rotors that stop and start, are compared with a plain average of 610 points in a pixel, and whole views with larger ones scaled down.
- That a perfect sensor is never blamed at an even speed within the range. That's tried with generated speeds, tunings and lengths of run.
- That the wobble is the real one. It's compared with the rotor's angle at every column that comes due, whether on time, late or missed.
- That the per-column loop has no division, even where it tells noise from a real pulse. A script follows its machine code, and is skipped on a machine without x86-64 and binutils.
- The simulated rotor and sensor, the rest of the report and the file formats.

## Working on the code
The firmware is src/controller.stet and what it imports. src/rig.stet runs it against the simulated rotor, sensor and drivers, src/polar.stet packs the pictures, and src/view.stet draws what the eye sees. A module's tests are beside it, and the tests of whole runs share the plain versions and generated trials in src/testing.

To check a change, run `stet prove --thorough` and then `stet test --thorough --scripts`. The script in slow/ is run by hand, as its opening comment says.
