#!/bin/sh
# Grows a stone on the finest grid that's allowed, and cuts it into the most slices.
set -eu

"$PROGRAM" "$(dirname "$0")/../recipes/carnelian.json" slices --cells 400 --slices 999 --size 20 > out
[ "$(ls slices | wc -l)" -eq 1998 ]
