#!/bin/sh
# Times the demo's views in the built program, $PROGRAM. The limits are in seconds of the
# processor's time, so that a busy machine doesn't fail them. slow/ has the largest kit's view.
set -eu
demo=$(dirname "$0")/../demo

spin_within() (
  ulimit -t "$1"
  shift
  exec "$PROGRAM" spin "$demo/layout.json" "$demo/motor.json" "$demo/planet.ppm" -o eye.png "$@"
)

spin_within 1 > report
spin_within 60 --size 4096 --persistence 1s > report
