# Notes

## Open questions about the spec
- Is the next turn soon enough for the button? Its ticket says that a press brings up the next picture "straight away", but SPEC.md and rule 2 say that pictures change only at the start of a turn. The rule is kept: a press asks for the picture and starts its hold at once, and the picture is seen from the next painted turn. At 1500 rpm, that's within 40 ms.

## Rules that must always hold
1. I never see a half-shifted column.
2. No turn mixes two pictures: a picture changes only at the start of a turn.
3. The lights stay dark from power-up until the speed is steady.
4. The lights go dark when an expected pulse is overdue, so a stalled wand never stays lit unless its sensor goes on firing.
5. The picture stands still and the right way up while the motor wanders, and the wobble that's reported is the real one.
6. The per-column loop never divides. That's all that runs for each column while the wand spins, in the controller and in the simulation around it. Work that's done once a turn may divide, and so may packing the pictures and drawing the view.
7. Fine detail in my picture is blended, and never dropped or turned into a pattern that I didn't draw.
8. The report never gives a wobble for a run in which no column was lit.
9. An ignored pulse changes nothing that I see. It never starts a turn, changes the picture, moves a column or puts off going dark.
10. Each press moves the pictures on by exactly one. None is lost or counted twice.
11. A run with no press gives the same results as it did before there was a button.

## Other rules
- A slow, even change of speed counts as steady. After an overdue pulse, the speed has to be steady all over again, unless it's relit.
- A real pulse's bounces follow its jitter, and a dropout that hides the index hides them too. One that starts just after the index doesn't. False pulses don't bounce.
- `debounce_us` is counted from the pulse before, even an ignored one, lit or dark. So unbroken chatter counts as silence, and a stray just before the index can hide the real pulse.
- A stray is a pulse in a painted turn that isn't a bounce, and is too soon to end a steady turn, by `steady_permille` or by `max_rpm`. The count of strays goes on from turn to turn. It starts again after a painted turn with no stray, and whenever painting stops.
- Any pulse that isn't ignored is believed, and turns are measured between believed pulses. If a real pulse is ignored, it becomes overdue as usual.
- A relight halves the time between the believed pulses, rounding down to a tick. The half has to be in range and close to the last turn, and `overdue_permille` doesn't judge it. It then counts as the last turn, and is the forecast, with no trend. If the relit turn also ends overdue, there's no relight for it.
- The report's `run` line counts every pulse, ignored or not. Its `sensor` line is there only if a pulse was ignored or a turn was relit.
- A column is lit only in its own time. If it isn't fully shifted by its start, the lights are dark until it is, and if its time runs out first it's missed. A link that takes two columns' time or more for each shift misses almost all of them, since the firmware doesn't thin out its columns to suit the link.
- The timer's rounding never counts against the motor. A turn may measure a tick outside the speed range. Even with a tolerance of 0, it may differ from the last by 2 ticks, and its pulse may be 4 ticks (250 ns) late.
- An early pulse cuts off the turn's last columns, and they aren't counted as missed. While a pulse is late but not overdue, the last column stays lit.
- The controller knows only the pulses, and believes any that are steady, unless they're bounces. One false pulse just before the index can change the picture that much early. A sensor that evenly lost every second pulse would look like half the speed, and only `min_rpm` guards against that.
- Wobble is measured at every column that comes due, even one that's late, missed or in a relit turn, so it judges the forecast and not the link. Whole turns don't count: each error is taken the short way around from where the picture mostly stands.
- A light's patch is a ring's part, as wide as the light and one column long. It's averaged by area and by amount of light, with black beyond the picture's edges. Whatever lies in the gaps between lights isn't shown.
- A binary picture may have blanks after its last pixel, unless its first byte of pixels looks like a blank or a comment. So one whose header ends in CR LF is refused, and not read a byte out of step.
- Pictures are asked for from time 0, whether or not the lights are on, so the first to be seen may not be the first that was named.
- A turn shows the picture that was last asked for, so several presses in one turn skip the pictures between, and a press after the last turn has started is never seen. A press in the same tick as a pulse is in time for that turn, whose first column then has yet to be shifted, as with a hold.
- Over many hours, rounding moves the simulated rotor's speed by a few parts in 100 million. That can take a very slow motor out of the range, if it's held exactly at one end.
- The rotor starts half a turn from the sensor. The same files and options always give the same results.
- In the view, a point is as bright as the average of a light's passes over it. A pass counts once, or once for each millisecond that it takes if that's more. So a light that stands still or creeps has its average brightness while there, lit or dark, and soon outweighs its earlier passes.
- Rings near the hub are no brighter than the rest, as if the lights' currents were trimmed. Lights that share a ring, wholly or partly, are averaged where they overlap, and gaps stay dark. A light counts only where it has been.
- A run whose lights never come on isn't an error, and its view is black. A column counts as lit once it's latched, even if a pulse in the same timer tick puts it out again.
- `--out` may not name one of the inputs, and is written whole or not at all.
