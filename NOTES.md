# Notes

## Open questions about the spec
- **What is "steady"?** Taken as several turns in a row that are inside a speed range, each close in length to the one before. So a slow, even change of speed counts as steady. The layout file sets the numbers.
- **When is a pulse "overdue"?** Taken as later than predicted by more than a share of the turn, which the layout file sets. The speed then has to be steady all over again.
- **Which loop has no division?** Taken as all that runs for each column while the wand spins, in the controller and in the simulation around it. Work that's done once a turn may divide, and so may packing the pictures and drawing the view.
- **Which file formats?** The spec names none. Pictures are PPM or PGM, layouts and motor profiles are JSON, and the eye's view is a PNG.
- **Should the firmware guard against regular false pulses?** It believes any that are steady. So hum on the sensor keeps a stalled wand lit, and one false pulse just before the index can change the picture that much early. Only a second sensor could tell.
- **Should a link that's far too slow show fewer columns?** At twice the link's top speed the demo kit shows 1 column of 157,020, while the report lists its pictures and a wobble of 0.001 degrees. Only the count of missed columns warns of it. The firmware could show every third column, and the wobble could count late ones where they're lit.
- **Should columns that an early pulse cuts off count as missed?** They don't, since the link isn't at fault. So a motor that's speeding up can lose a thin wedge at the top of the picture, with "0 missed".
- **Should large pictures be scaled down first?** A light takes 16 samples of the patch that it sweeps, so lines that are much thinner than a light get gaps, and fine stripes get false patterns. Averaging the whole patch would be slower.
- **Should every picture be sure of a turn?** Pictures are asked for by the clock, so a `--hold` that's shorter than a turn skips some. With two pictures and half a turn's hold, one is never seen.

## Rules that must always hold
1. I never see a half-shifted column.
2. No turn mixes two pictures: a picture changes only at the start of a turn.
3. The lights stay dark from power-up until the speed is steady.
4. The lights go dark when an expected pulse is overdue, so a stalled wand never stays lit unless its sensor goes on firing.
5. The picture stands still and the right way up while the motor wanders, and the wobble that's reported is the real one.
6. The per-column loop never divides.

## Other rules
- A column is lit only in its own time. If it isn't fully shifted by its start, the lights are dark until it is, and if its time runs out first it's missed. A link that takes two columns' time or more for each shift misses almost all of them.
- The timer's rounding never counts against the motor. A turn may measure a tick outside the speed range. Even with a tolerance of 0, it may differ from the last by 2 ticks, and its pulse may be 4 ticks (250 ns) late.
- An early pulse cuts off the turn's last columns, and they aren't counted as missed. While a pulse is late but not overdue, the last column stays lit.
- The controller knows only the pulses. A sensor that evenly lost every second pulse would look like half the speed, and only `min_rpm` guards against that.
- Wobble is measured at every column that comes due, even one that's late or missed, so it judges the forecast and not the link. Whole turns don't count: each error is taken the short way around from where the picture mostly stands.
- A binary picture may have blanks after its last pixel, unless its first byte of pixels looks like a blank or a comment. So one whose header ends in CR LF is refused, and not read a byte out of step.
- Pictures are asked for from time 0, whether or not the lights are on, so the first to be seen may not be the first that was named.
- Over many hours, rounding moves the simulated rotor's speed by a few parts in 100 million. That can take a very slow motor out of the range, if it's held exactly at one end.
- The rotor starts half a turn from the sensor. The same files and options always give the same results.
- In the view, a point is as bright as the average of the passes over it. Rings near the hub are no brighter than the rest, as if the lights' currents were trimmed, and where several lights have passed, they are averaged.
- A run whose lights never come on isn't an error. It reports no wobble, and its view is black.
- `--out` may not name one of the inputs, and is written whole or not at all.
