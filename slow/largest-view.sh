#!/bin/sh
# The largest view takes under a minute of the processor's time. Run this in an empty folder, with
# $PROGRAM naming what `stet build` made. The quick build of `stet test --scripts` is too slow.
set -eu
demo=$(dirname "$0")/../demo

# It has the most lights and columns, on rings that overlap. It lingers for the longest time, at
# about the top speed that the link allows.
cat > layout.json <<'END'
{"columns": 16384, "bits": 1, "serial_hz": 1000000000, "light_mm": 0.3,
 "arms": [{"lights": 4096, "first_mm": 0, "last_mm": 800}],
 "controller": {"min_rpm": 10, "steady_turns": 1}}
END
echo '{"speed": [{"at_ms": 0, "rpm": 290}, {"at_ms": 1600, "rpm": 290}]}' > motor.json
ulimit -t 60
"$PROGRAM" spin layout.json motor.json "$demo/planet.ppm" -o eye.png --size 4096 --persistence 1s > report
grep -q '85,743 on time, 0 late, 0 missed' report
