# Notes

## Open questions about the spec
- **What is "steady"?** Taken as several turns in a row that are inside a speed range, each close in length to the one before. So a slow, even change of speed counts as steady. The layout file sets the numbers.
- **When is a pulse "overdue"?** Taken as later than predicted by more than a share of the turn, which the layout file sets. The speed then has to be steady all over again.
- **Which loop has no division?** Taken as all that runs for each column, in the controller and in the simulation around it. Work that's done once a turn may divide.
- **Which file formats?** The spec names none. Pictures are PPM or PGM, layouts and motor profiles are JSON, and the eye's view is a PNG.

## Rules that must always hold
1. I never see a half-shifted column.
2. No turn mixes two pictures: a picture changes only at the start of a turn.
3. The lights stay dark until the speed is steady.
4. The lights go dark when an expected pulse is overdue, so a stalled wand never stays lit.
5. The picture stands still and the right way up while the motor wanders, and the wobble that's reported is the real one.
6. The per-column loop never divides.
