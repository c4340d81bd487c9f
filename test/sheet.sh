#!/bin/sh
# Draws a sheet with the most places, and a slice for each, by the built program, $PROGRAM. The work
# is shared among the cores, and still gives the same bytes each time.
set -eu

for folder in first second; do
  "$PROGRAM" "$(dirname "$0")/../recipes/blue-lace.json" $folder --cells 60 --slices 400 \
    --sheet 1000x1000 --dpi 10 --grid 20x20 --repeat half-drop --spin 7 > out
  grep -qF 'pixels: 394x394, places: 400, slices: 400' out
done

diff -r first second
[ "$(ls first | wc -l)" -eq 2 ]
