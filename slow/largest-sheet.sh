#!/bin/sh
# Draws the largest sheet that's allowed, with the most places, each nudged by about the most
# that's allowed. Set PROGRAM to the built program.
set -eu

folder=$(mktemp -d)
trap 'rm -r "$folder"' EXIT
nudges=$(for place in $(seq 0 399); do echo "--nudge $place:-1000,999.999$place"; done)
"$PROGRAM" "$(dirname "$0")/../recipes/carnelian.json" "$folder" --slices 400 \
  --sheet 1000x1000 --dpi 254 --grid 20x20 --repeat half-drop --spin 7 $nudges
head -n 2 "$folder/sheet-transmitted.ppm" | grep -q '^10000 10000$'
