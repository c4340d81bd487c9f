#!/bin/sh
# Draws a sheet with the most places, and a slice for each, by the built program, $PROGRAM. The work
# is shared among the cores, and still gives the same bytes each time.
set -eu

for folder in first second; do
  "$PROGRAM" "$(dirname "$0")/../recipes/blue-lace.json" $folder --cells 60 --slices 400 \
    --sheet 1000x1000 --dpi 10 --grid 20x20 --repeat half-drop --spin 7 > out
  grep -qF 'pixels: 394x394, places: 400, slices: 400' out
done

diff -r first second
[ "$(ls first | wc -l)" -eq 2 ]

# Every slice is nudged to the opposite row, and what's printed stays the same.
draw() {
  "$PROGRAM" "$(dirname "$0")/../recipes/blue-lace.json" "$@" --cells 60 --slices 400 \
    --sheet 1000x1000 --dpi 10 --grid 20x20 --repeat half-drop --spin 7 --scale 30
}

draw still > still.out
draw nudged $(for place in $(seq 0 399); do
  echo "--nudge $place:-1000,$((950 - place / 20 * 100))"
done) > nudged.out
diff still.out nudged.out
if cmp -s still/sheet-reflected.ppm nudged/sheet-reflected.ppm; then exit 1; fi

# The nudges in README.md fit.
"$PROGRAM" "$(dirname "$0")/../recipes/carnelian.json" readme --sheet 150x100 --slices 7 \
  --grid 3x3 --nudge 0:-9,-1.5 --nudge 6:12,0 --dpi 10 > out
grep -qF 'scale: 47%' out
