#!/bin/sh
# Runs the built program, $PROGRAM, at the limits: the most lights and columns at the highest speed,
# and then a long run. It starts in an empty folder.
set -eu
demo=$(dirname "$0")/../demo

cat > layout.json <<'END'
{"columns": 16384, "bits": 8, "serial_hz": 1000000000, "light_mm": 0.2,
 "arms": [{"lights": 4096, "first_mm": 0, "last_mm": 800}],
 "controller": {"min_rpm": 10, "max_rpm": 100000}}
END
echo '{"speed": [{"at_ms": 0, "rpm": 99000}, {"at_ms": 40, "rpm": 99000}]}' > fast.json
"$PROGRAM" spin layout.json fast.json "$demo/planet.ppm" -o eye.png --persistence 1s > report
grep -q '201,326,592 bytes in all' report
grep -q '66 turns, 66 pulses' report

# A 4096-pixel picture packs on the demo layout in a few seconds.
{ echo 'P6 4096 4096 255'; yes stripes | head -c $((3 * 4096 * 4096)); } > large.ppm
timeout 10 "$PROGRAM" pack "$demo/layout.json" large.ppm -o columns.bin > report
test "$(wc -c < columns.bin)" -eq 34560

# With this jitter, some turns start with a column that's over within a tick of being lit.
cat > fine.json <<'END'
{"columns": 16384, "bits": 1, "serial_hz": 1000000000, "light_mm": 1,
 "arms": [{"lights": 1, "first_mm": 9, "last_mm": 9}],
 "controller": {"max_rpm": 100000, "steady_turns": 1, "steady_permille": 250, "overdue_permille": 250}}
END
echo '{"speed": [{"at_ms": 0, "rpm": 87000}, {"at_ms": 4, "rpm": 87000}],
       "sensor": {"jitter_us": 200}, "seed": 235}' > shaky.json
"$PROGRAM" spin fine.json shaky.json "$demo/planet.ppm" -o eye.png > report

# After an hour, the picture is as steady as it was in the first seconds.
sed 's/"at_ms": 6000/"at_ms": 3600000/' "$demo/motor.json" > hour.json
"$PROGRAM" spin "$demo/layout.json" hour.json "$demo/clock.ppm" -o eye.png > report
grep -q ' 0 missed' report
grep -q 'wobble   0\.07. degrees' report

# A command line holds some tens of thousands of presses. These 20,002 come latest first and in
# pairs, and end on the second of three pictures.
presses=$(awk 'BEGIN { for (i = 20001; i >= 0; i--) printf "--press=%dus ", 500 * int(i / 2) }')
timeout 60 "$PROGRAM" spin "$demo/layout.json" "$demo/motor.json" \
  "$demo/clock.ppm" "$demo/clock.ppm" "$demo/planet.ppm" --hold 2s $presses > report
grep 's  picture' report | tail -n 1 | grep -q 'picture 2'

# A profile may list about as many set points and sensor faults as the run has turns. That takes
# seconds, and would take minutes if each turn looked through a list.
awk 'BEGIN {
  n = 600000
  printf "{\"speed\": [{\"at_ms\": 0, \"rpm\": 30000}"
  for (i = 1; i <= n; i++) printf ", {\"at_ms\": %d, \"rpm\": 30000}", 4 * i
  printf "], \"sensor\": {\"false_pulses_ms\": [0"
  for (i = 1; i < n; i++) printf ", %d", 4 * i
  printf "], \"dropouts\": [{\"from_ms\": 0, \"to_ms\": 2}"
  for (i = 1; i < n; i++) printf ", {\"from_ms\": %d, \"to_ms\": %d}", 4 * i, 4 * i + 2
  print "]}}"
}' > faulty.json
timeout 60 "$PROGRAM" spin "$demo/layout.json" faulty.json "$demo/clock.ppm" > report
grep -q '1,200,000 turns, 1,200,000 pulses' report

# Every pulse has the most bounces, at the highest speed and with the longest debounce time. The
# second sensor's bounces come a whole second late, so thousands are on their way at once.
cat > filtered.json <<'END'
{"columns": 2, "bits": 1, "serial_hz": 1000000, "light_mm": 1,
 "arms": [{"lights": 1, "first_mm": 9, "last_mm": 9}],
 "controller": {"max_rpm": 100000, "debounce_us": 300, "max_strays": 100, "relight": true}}
END
bounce() {
  echo '{"speed": [{"at_ms": 0, "rpm": 96000}, {"at_ms": 60000, "rpm": 96000}],
         "sensor": {"bounces_us": ['"$(seq -s, "$1" "$2")"']}}' > bouncing.json
  timeout 60 "$PROGRAM" spin filtered.json bouncing.json "$demo/clock.ppm" > report
}
bounce 1 16
grep -q 'sensor   1,536,000 bounces ignored, 0 strays ignored, 0 relights' report
bounce 999985 1000000
grep -q '96,000 turns, 1,606,400 pulses' report
