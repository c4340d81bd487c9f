#!/bin/sh
# Grows a stone on the finest grid that's allowed, and cuts it into the most slices. Set PROGRAM to
# the built program.
set -eu

folder=$(mktemp -d)
trap 'rm -r "$folder"' EXIT
"$PROGRAM" "$(dirname "$0")/../recipes/carnelian.json" "$folder" --cells 400 --slices 999 --size 20 > /dev/null
[ "$(ls "$folder" | wc -l)" -eq 1998 ]
