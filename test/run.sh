#!/bin/sh
# Runs the built program, $PROGRAM, on the demo kit. It starts in an empty folder.
set -eu
demo=$(dirname "$0")/../demo

"$PROGRAM" pack "$demo/layout.json" "$demo/clock.ppm" "$demo/planet.ppm" -o columns.bin > report
grep -q '2 pictures of 360 columns, 96 bytes to a column' report
test "$(wc -c < columns.bin)" -eq 69120

# The README's example prints the report that the README shows.
"$PROGRAM" spin "$demo/layout.json" "$demo/motor.json" "$demo/clock.ppm" "$demo/planet.ppm" > report
sed -n '/^    packed /,/^    offset /s/^    //p' "$demo/../README.md" | diff - report

# Its run with the button lists the changes that it shows.
"$PROGRAM" spin "$demo/layout.json" "$demo/motor.json" "$demo/clock.ppm" "$demo/planet.ppm" \
  --hold 3s --press 500ms --press 2s > report
grep -E '^run |s  (dark|picture)' report > changes
sed -n '/^## The "next"/,/^## /{/^    run /,/^$/s/^    //p;}' "$demo/../README.md" | diff - changes

# So do its runs with a noisy sensor, from their `run` lines on.
for layout in layout noisy-layout; do
  "$PROGRAM" spin "$demo/$layout.json" "$demo/noisy-motor.json" "$demo/clock.ppm" > report
  sed 1,2d report
done > reports
sed -n '/^## A noisy sensor/,/^## /{/^    run /,/^$/s/^    //p;}' "$demo/../README.md" | diff - reports
