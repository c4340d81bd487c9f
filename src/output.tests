// Runs of the real main into a folder that already holds something.
import server/scenarios { CommandResult, run_command, write_file }
import ./main { pebble, round_stone, saved, small, with_tool, write_stone }
import ./samples { top_inlet }

fn leftover_warning(name: Str) -> Text {
  "agate: the folder has slices that are left from an earlier run, starting with {name}\n"
}

test "a shorter series warns of the slices that are left from a longer one" with scenarios {
  with_tool(() => {
    write_stone(round_stone([top_inlet(0.0)]))
    expect run_command("pebble.json out --slices 5 {small}").stderr == ""
    options = "--cells 52 --slices 3 --size 16"
    expect run_command("stone.json out {options}") == CommandResult {
      stdout: run_command("stone.json fresh {options}").stdout,
      stderr: leftover_warning("slice-004-reflected.ppm"),
    }
  })
}

// What a folder might hold, in name order, each with the number of the slice that it's named as.
const entries: List<(Text, Int?)> = [
  ("notes.txt", none),
  ("old-slice-009-reflected.ppm", none),
  ("sheet-old.ppm", none),
  ("slice-+09-reflected.ppm", none),
  ("slice-000-reflected.ppm", none),
  ("slice-001-transmitted.ppm", 1),
  ("slice-002-transmitted.ppm", 2),
  ("slice-003-reflected.ppm", 3),
  ("slice-003-transmitted.ppm", 3),
  ("slice-004-cropped.ppm", none),
  ("slice-004-reflected.png", none),
  ("slice-004-reflected.ppm.saving~", none),
  ("slice-005-reflected.ppm/inside.txt", none),
  ("slice-010-transmitted.ppm", 10),
  ("slice-1000-reflected.ppm", none),
  ("slice-4-reflected.ppm", none),
  ("slice-999-reflected.ppm", 999),
]

type EntryIndex = Int where 0 <= it < 17
type FewSlices = Int where 1 <= it <= 3

test "whatever a folder holds, a series names the first slice that it didn't write, and removes nothing" (
  chosen: [EntryIndex; 6],
  count: FewSlices,
) with scenarios {
  held = chosen.sorted().map(index => entries[index])
  left = held.first_where(((_, number)) => number is some(slice) and slice > count)
  with_tool(() => {
    for (name, _) in held { write_file("out/{name}", "old") }
    page = run_command("pebble.json out --cells 12 --slices 1 --sheet 30x30 --dpi 10 --grid 1x1")
    expect page.exit_code == 0 and page.stderr == ""

    series = run_command("pebble.json out --slices {count} --cells 12 --size 2")
    expect series.exit_code == 0
    expect series.stderr == (left.map(((name, _)) => leftover_warning(name)) else "")
    for (name, number) in held {
      expect (saved("out/{name}") != "old".bytes) == (number is some(slice) and slice <= count)
    }
  })
}
