# Notes

## Open questions about the spec
- Is "188, give or take 3" for the mean of the view's middle, or for each pixel? That's asked of rings that are 1 mm wide and 2 mm apart, in pixels of 2 mm. But each pixel must also show the average over its own square, and a square that the rings cross at a slant isn't exactly half covered. That rule is kept. So the mean is 188, and two arms give just what one does, but single pixels run from about 172 to 202, as in a larger view that's scaled down.
- Should a still light be seen even if it's under about a fiftieth of a pixel across? Its average over the pixel rounds to black, so rules 12 and 13 clash there. It isn't brightened, and needs a larger `--size`.

## Rules that must always hold
1. I never see a half-shifted column.
2. No turn mixes two pictures: a picture changes only at the start of a turn.
3. The lights stay dark from power-up until the speed is steady.
4. The lights go dark when an expected pulse is overdue, so a stalled wand never stays lit unless its sensor goes on firing.
5. The picture stands still and the right way up while the motor wanders, and the wobble that's reported is the real one.
6. The per-column loop never divides. That's all that runs for each column while the wand spins, in the controller and in the simulation around it. Work that's done once a turn may divide, and so may packing the pictures and drawing the view.
7. Fine detail in my picture is blended, and never dropped or turned into a pattern that I didn't draw. But dithering may round away a detail that's fainter than one level, and whatever is under no light isn't shown.
8. The report never gives a wobble for a run in which no column was lit.
9. An ignored pulse changes nothing that I see. It never starts a turn, changes the picture, moves a column or puts off going dark.
10. Each press moves the pictures on by exactly one. None is lost or counted twice.
11. The button changes nothing in a run with no press.
12. The view shows the same picture at every size, with nothing dropped, added or brightened.
13. A light that's on is seen, even if the wand stands still.
14. A perfect sensor is never blamed at an even speed within the range.

## Other rules
- A slow, even change of speed counts as steady. After an overdue pulse, the speed has to be steady all over again, unless it's relit.
- A real pulse's bounces follow its jitter, and a dropout that hides the index hides them too. One that starts just after the index doesn't. False pulses don't bounce.
- `debounce_us` is counted from the pulse before, even an ignored one, lit or dark. So unbroken chatter counts as silence, and a stray just before the index can hide the real pulse.
- A stray is a pulse in a painted turn that isn't a bounce, and is too soon to end a steady turn, by `steady_permille` or by `max_rpm`. The count of strays goes on from turn to turn. It starts again after a painted turn with no stray, and whenever painting stops.
- Any pulse that isn't ignored is believed, and turns are measured between believed pulses. If a real pulse is ignored, it becomes overdue as usual.
- A relight halves the time between the believed pulses, rounding down to a tick. The half has to be in range and close to the last turn, and `overdue_permille` doesn't judge it. It then counts as the last turn, and is the forecast, with no trend. If the relit turn also ends overdue, there's no relight for it.
- The report's `run` line counts every pulse, ignored or not. Its `sensor` line is there only if a pulse was ignored or a turn was relit.
- A column is lit only in its own time. If it isn't fully shifted by its start, the lights are dark until it is, and if its time runs out first it's missed. A link that takes two columns' time or more for each shift misses almost all of them, since the firmware doesn't thin out its columns to suit the link.
- The timer's rounding never counts against the motor. A turn may measure a tick outside the speed range. Even with a tolerance of 0, it may differ from the last by 2 ticks, and its pulse may be 4 ticks (250 ns) late.
- An early pulse cuts off the turn's last columns, and they aren't counted as missed. While a pulse is late but not overdue, the last column stays lit.
- The controller knows only the pulses, and believes any that are steady, unless they're bounces. One false pulse just before the index can change the picture that much early. A sensor that evenly lost every second pulse would look like half the speed, and only `min_rpm` guards against that.
- Wobble is measured at every column that comes due, even one that's late, missed or in a relit turn, so it judges the forecast and not the link. Whole turns don't count: each error is taken the short way around from where the picture mostly stands.
- A light's patch is a ring's part, as wide as the light and one column long. It's averaged by area and by amount of light, with black beyond the picture's edges.
- A binary picture may have blanks after its last pixel, unless its first byte of pixels looks like a blank or a comment. So one whose header ends in CR LF is refused, and not read a byte out of step.
- Pictures are asked for from time 0, whether or not the lights are on, so the first to be seen may not be the first that was named.
- A turn shows the picture that was last asked for, so several presses in one turn skip the pictures between, and a press after the last turn has started is never seen. A press in the same tick as a pulse is in time for that turn, whose first column then has yet to be shifted, as with a hold.
- Over many hours, rounding moves the simulated rotor's speed by a few parts in 100 million. That can take a very slow motor out of the range, if it's held exactly at one end.
- The rotor starts half a turn from the sensor. The same files and options always give the same results.
- In the view, a point is as bright as the average of a light's passes over it, lit or dark. A pass counts once, or once for each millisecond that it takes if that's more. So a light that stands still or creeps soon outweighs its earlier passes.
- Rings near the hub are no brighter than the rest, as if the lights' currents were trimmed. Where lights share a ring, each counts only at the angles where it has been.
- A run whose lights never come on isn't an error, and its view is black. A column counts as lit once it's latched, even if a pulse in the same timer tick puts it out again.
- `--out` may not name one of the inputs, and is written whole or not at all.
