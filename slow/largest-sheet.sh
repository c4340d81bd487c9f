#!/bin/sh
# Draws the largest sheet that's allowed, with the most places. Set PROGRAM to the built program.
set -eu

folder=$(mktemp -d)
trap 'rm -r "$folder"' EXIT
"$PROGRAM" "$(dirname "$0")/../recipes/carnelian.json" "$folder" --slices 400 \
  --sheet 1000x1000 --dpi 254 --grid 20x20 --repeat half-drop --spin 7
head -n 2 "$folder/sheet-transmitted.ppm" | grep -q '^10000 10000$'
