#!/bin/sh
# Tests the output and exit codes of the built program, $PROGRAM. It runs in an empty folder.
set -eu

# Runs a command, saves what it prints in the files out and err, and checks its exit code.
expect_exit() {
  expected_code=$1
  shift
  code=0
  "$@" > out 2> err || code=$?
  if [ "$code" != "$expected_code" ]; then
    echo "$*: expected exit code $expected_code, but got $code: $(cat err)"
    exit 1
  fi
}

expect_text() {
  grep -qF -- "$2" "$1" || { echo "expected '$2' in $1, but got: $(cat "$1")"; exit 1; }
}

recipes=$(dirname "$0")/../recipes

for recipe in "$recipes"/*.json; do
  expect_exit 0 "$PROGRAM" "$recipe" first --slices 2 --size 200 --tilt 20
  expect_text out slice-002-transmitted.ppm

  # Each sample has a crystal hollow: some episode cuts off 0.4% of it or more.
  awk '$3 ~ /^[0-9.]+%$/ && $3 + 0 >= 0.4 { found = 1 } END { exit !found }' out

  # A picture holds as many pixels as its header says.
  for picture in first/*.ppm; do
    set -- $(head -n 3 "$picture")
    [ "$1 $4" = "P6 255" ]
    [ "$(tail -n +4 "$picture" | wc -c)" -eq $(($2 * $3 * 3)) ]
  done

  # The work is shared among the cores, and still gives the same bytes each time.
  expect_exit 0 "$PROGRAM" "$recipe" second --slices 2 --size 200 --tilt 20
  diff -r first second
done

# The first example in README.md prints this table.
expect_exit 0 "$PROGRAM" "$recipes/simple.json" simple --slices 3 --size 20
head -n 5 out > table
diff - table <<'END'
episode   bands  cut off
      1   42.9%     none
      2    5.4%     none
      3   44.7%     7.0%
still open: none, never reached: none
END

# An inlet of 1 mm leaves about 13% of a 25 mm lobe, whether or not cells are centered on its axis.
cat > lobe.json <<'END'
{
  "lobes": [{ "center": [0, 0, 0], "radius": 25 }],
  "lumpiness": 0,
  "inlets": [{ "from": [0, 0, 25], "to": [0, 0, 12], "radius": 1 }],
  "history": [{ "thickness": 20, "color": "firebrick" }]
}
END
expect_exit 0 "$PROGRAM" lobe.json lobe --slices 1 --size 20
expect_text out '87.0%    13.0%'
expect_exit 0 "$PROGRAM" lobe.json lobe --slices 1 --size 20 --cells 161
expect_text out '87.1%    12.9%'

expect_exit 2 "$PROGRAM" missing slices
expect_text err 'no such file or folder'

expect_exit 0 "$PROGRAM" --help
expect_text out usage
