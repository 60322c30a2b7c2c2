# Notes

## Rules that must always hold
1. I never see a half-shifted column.
2. No turn mixes two pictures: a picture changes only at the start of a turn.
3. The lights stay dark from power-up until the speed is steady.
4. The lights go dark when an expected pulse is overdue, so a stalled wand never stays lit unless its sensor goes on firing.
5. The picture stands still and the right way up while the motor wanders.
6. The wobble that's reported is the real one, and there's none for a run in which no column was lit.
7. The per-column loop never divides. That's all that runs for each column while the wand spins, in the controller and in the simulation around it. Work that's done once a turn may divide, and so may packing the pictures and drawing the view.
8. Fine detail in my picture is blended, and never dropped, brightened or turned into a pattern that I didn't draw, so the view shows the same picture at every size. But dithering may round away a detail that's fainter than one level, and whatever is under no light isn't shown.
9. A light that's on is seen, even if the wand stands still. But a still light that's too small for its pixel isn't brightened, so it may round to black.
10. An ignored pulse changes nothing that I see. It never starts a turn, changes the picture, moves a column or puts off going dark.
11. Each press moves the pictures on by exactly one. None is lost or counted twice.
12. A perfect sensor is never blamed at an even speed within the range.

## Other rules
### The rotor and the sensor
- The rotor starts half a turn from the sensor. The same files and options always give the same results.
- Over many hours, rounding moves the simulated rotor's speed by a few parts in 100 million. That can take a very slow motor out of the range, if it's held exactly at one end.
- A real pulse's bounces follow its jitter, and a dropout that hides the index hides them too. One that starts just after the index doesn't. False pulses don't bounce.

### The controller
- A slow, even change of speed counts as steady. After an overdue pulse, the speed has to be steady all over again, unless it's relit.
- The timer's rounding never counts against the motor. A turn may measure a tick outside the speed range. Even with a tolerance of 0, it may differ from the last by 2 ticks, and its pulse may be 4 ticks (250 ns) late.
- A sensor that evenly lost every second pulse would look like half the speed, and only `min_rpm` guards against that.
- `debounce_us` is counted even from an ignored pulse, lit or dark, so unbroken chatter counts as silence.
- The count of strays goes on from turn to turn. It starts again after a painted turn with no stray, and whenever painting stops.
- A relight's half of the gap is rounded down to a tick, and `overdue_permille` doesn't judge it.

### Columns and pictures
- A column is lit only in its own time. If it isn't fully shifted by its start, the lights are dark until it is, and if its time runs out first it's missed.
- A link that takes two columns' time or more for each shift misses almost all of them, since the firmware doesn't thin out its columns to suit the link.
- An early pulse cuts off the turn's last columns, and they aren't counted as missed. While a pulse is late but not overdue, the last column stays lit.
- Pictures are asked for from time 0, whether or not the lights are on, so the first to be seen may not be the first that was named.
- A press in the same tick as a pulse is in time for that turn, whose first column then has yet to be shifted, as with a hold.

### The report
- The `run` line counts every pulse, ignored or not. The `sensor` line is there only if a pulse was ignored or a turn was relit.
- A column counts as lit once it's latched, even if a pulse in the same timer tick puts it out again.
- Wobble is measured in a relit turn too. Whole turns don't count: each error is taken the short way around from where the picture mostly stands.

### The view
- A point is as bright as the average of a light's passes over it, lit or dark. A pass counts once, or once for each millisecond that it takes if that's more. So a light that stands still or creeps soon outweighs its earlier passes.
- Rings near the hub are no brighter than the rest, as if the lights' currents were trimmed. Where lights share a ring, each counts only at the angles where it has been.
- A run whose lights never come on isn't an error, and its view is black.

### Packing and files
- A light's patch is a ring's part, as wide as the light and one column long. It's averaged by area and by amount of light, with black beyond the picture's edges.
- A binary picture may have blanks after its last pixel, unless its first byte of pixels looks like a blank or a comment. So one whose header ends in CR LF is refused, and not read a byte out of step.
- `--out` may not name one of the inputs, and is written whole or not at all.
