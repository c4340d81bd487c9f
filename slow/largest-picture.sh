#!/bin/sh
# Draws the largest picture that's allowed. Set PROGRAM to the built program.
set -eu

folder=$(mktemp -d)
trap 'rm -r "$folder"' EXIT
"$PROGRAM" "$(dirname "$0")/../recipes/carnelian.json" "$folder" --slices 1 --size 10000
head -n 2 "$folder/slice-001-transmitted.ppm" | grep -q '^10000 '
