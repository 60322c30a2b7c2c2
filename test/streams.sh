#!/bin/sh
# Wherever --out leads, it gets just the output, and the report is still to be had. This runs the
# built program, $PROGRAM, and starts in an empty folder.
set -eu
demo=$(dirname "$0")/../demo

pack() { "$PROGRAM" pack "$demo/layout.json" "$demo/clock.ppm" "$@"; }
spin() { "$PROGRAM" spin "$demo/layout.json" "$demo/motor.json" "$demo/clock.ppm" --size 16 "$@"; }

check() {
  cmp output wanted.output
  cmp report wanted.report
  rm output report
}

ln -s /dev/stdout link
for command in pack spin; do
  $command -o wanted.output > wanted.report

  for name in /dev/stdout /dev/fd/1 link; do
    $command -o $name 2> report | cat > output
    check
    $command -o $name > output 2> report
    check
  done

  $command -o output > output 2> report
  check
  $command -o /dev/stderr 2>&1 > report | cat > output
  check
done
