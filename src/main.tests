// These tests run the real main on a simulated machine.
import colors
import json
import vectors { vec2 }
import server/scenarios { CommandResult, read_file_bytes, run_command, write_file }
import ./layout { Layout }
import ./point { Point }
import ./recipe { Inlet, Lobe }
import ./samples { flowing, quiet, slices_of, top_inlet, wide_ball, with_lobe }

const pebble = `
  {
    "seed": 3,
    "lobes": [{"center": [0, 0, 0], "radius": 10}],
    "inlets": [{"from": [0, 0, 10], "to": [0, 0, 2], "radius": 2.5}],
    "history": [
      {"thickness": 2, "color": "red"},
      {"water": "quiet", "thickness": 4, "color": "#36c", "cloudiness": 0.5}
    ]
  }
  `
const small = "--cells 12 --size 16"

fn with_tool(scene: fn()) {
  scenarios.run(main, autostart: false, files: [("pebble.json", pebble)], scene)
}

fn saved(path: Str) -> List<u8> { read_file_bytes(path) else [] }

test "each slice is saved in both lights" with scenarios {
  with_tool(() => {
    names = [
      "slice-001-reflected.ppm", "slice-001-transmitted.ppm", "slice-002-reflected.ppm",
      "slice-002-transmitted.ppm",
    ]
    grown = stone.grow(Cavity(recipe.parse(pebble), 12))
    printed = "{summary.describe(grown.cells.contents, 2)}\n{names.join("\n")}\n"
    expect run_command("pebble.json out --slices 2 {small}") == CommandResult { stdout: printed }
    for name in names {
      file = saved("out/{name}")
      expect file.starts_with("P6\n")

      // The last pixel is backdrop, which is only bright on the light table.
      expect file.last() is some(blue) and (blue > 128) == name.contains("transmitted")
    }
  })
}

test "the middle slice is the same in every series, and another seed changes it" with scenarios {
  with_tool(() => {
    write_file("other.json", pebble.replace(`"seed": 3`, `"seed": 4`))
    expect run_command("pebble.json one --slices 1 {small}").exit_code == 0
    expect run_command("pebble.json three --slices 3 {small}").exit_code == 0
    expect run_command("other.json other --slices 1 {small}").exit_code == 0
    middle = saved("one/slice-001-reflected.ppm")
    expect middle == saved("three/slice-002-reflected.ppm")
    expect middle != saved("three/slice-001-reflected.ppm")
    expect middle != saved("other/slice-001-reflected.ppm")
  })
}

test "at any angle, every picture of a series is of the recipe's one stone" with scenarios {
  (turn, tilt) = each((0.0, 0.0), (37.0, 25.0), (200.0, 90.0), (-75.0, -130.0))
  grown = stone.grow(Cavity(recipe.parse(pebble), 12))
  slices = slices_of(grown, 4, turn, tilt, spacing: 2.5, thickness: 0.7, size: 16)
  with_tool(() => {
    options = "--slices 4 --turn {turn} --tilt {tilt} --spacing 2.5 --thickness 0.7"
    expect run_command("pebble.json out {options} {small}").exit_code == 0
    for index, slice in slices {
      photos = light.photograph(grown, slice)
      expect saved("out/slice-00{index + 1}-reflected.ppm") == photos.reflected.ppm()
      expect saved("out/slice-00{index + 1}-transmitted.ppm") == photos.transmitted.ppm()
    }
  })
}

test "two series show the same pictures wherever their slices coincide" with scenarios {
  angles = each("--turn 0", "--turn 37 --tilt 25", "--tilt 90")
  with_tool(() => {
    expect run_command("pebble.json wide --slices 3 --spacing 4 {angles} {small}").exit_code == 0
    expect run_command("pebble.json close --slices 5 --spacing 2 {angles} {small}").exit_code == 0
    for kind in ["reflected", "transmitted"] {
      wide = [1, 2, 3].map(number => saved("wide/slice-00{number}-{kind}.ppm"))
      expect wide == [1, 3, 5].map(number => saved("close/slice-00{number}-{kind}.ppm"))
      expect Set.of(wide).size == 3
    }
  })
}

fn refusal(exit_code: u8, message: Str) -> CommandResult {
  CommandResult { exit_code, stderr: "agate: {message}\n" }
}

test "each failure has a message and an exit code" with scenarios {
  with_tool(() => {
    write_file("bad.json", pebble.replace("red", "rde"))
    expect run_command("missing out") == refusal(2, `"missing": no such file or folder`)
    expect run_command("bad.json out")
      == refusal(2, `bad.json: "history[0].color": must be a color, such as #3366cc`)
    expect run_command("pebble.json out --cells 8") == refusal(
      2,
      "inlets[0] has a radius of less than one cell (3.04 mm): widen it, or raise --cells",
    )
    expect run_command("pebble.json out --spacing 9 {small}")
      == refusal(2, "the stone is only 18.2 mm deep: lower --slices or --spacing")
    expect run_command("pebble.json out --tilt 400").exit_code == 2
    expect run_command("pebble.json bad.json {small}").exit_code == 3
  })
}

fn write_stone(design: Recipe) { write_file("stone.json", json.encode(design)) }

// The wide ball, with a coat and a floor.
fn round_stone(
  inlets: [Inlet] = [Inlet { from: [0.0, 0.0, 23.0], to: [0.0, 0.0, 0.0], radius: 2.0 }],
) -> Recipe {
  wide_ball(inlets, [flowing(6.0), quiet(5.0)])
}

fn lopsided_stone() -> Recipe { with_lobe(round_stone(), [32.0, 0.0, 14.0], 16.0) }

// Its middle slice falls between the lobes.
fn separate_lobes() -> Recipe {
  sides = [-25.0, 25.0]
  Recipe {
    ..round_stone(),
    lobes: sides.map(y => Lobe { center: [0.0, y, 0.0], radius: 15.0 }),
    inlets: sides.map(y => Inlet { from: [0.0, y, 13.0], to: [0.0, y, 0.0], radius: 2.0 }),
  }
}

// What a sheet's run prints, given the shares of the coat, the floor and what's still open.
fn sheet_printed(shares: [Str; 3], line: Str) -> CommandResult {
  CommandResult {
    stdout: "episode   bands  cut off\n      1   {shares[0]}     none\n      2    {shares[1]}     none\n"
      + "still open: {shares[2]}, never reached: none\n{line}\n"
      + "sheet-reflected.ppm\nsheet-transmitted.ppm\n",
  }
}

fn run_sheet(options: Str) -> CommandResult { run_command("stone.json out --cells 50 {options}") }

test "round slices are as large as fits, or as --scale asks" with scenarios {
  set_time_limit(120s)
  (options, line) = each(
    ("--sheet 55x90", "pixels: 650x1063, places: 24, slices: 3, scale: 20%"),
    ("--sheet 55x90 --dpi 10 --scale 20", "pixels: 22x35, places: 24, slices: 3, scale: 20%"),
    ("--sheet 55x90 --dpi 10.5", "pixels: 23x37, places: 24, slices: 3, scale: 20%"),
    (
      "--sheet 215.9x279.4 --dpi 30 --grid 3x4 --scale 100",
      "pixels: 255x330, places: 12, slices: 3, scale: 100%",
    ),
  )

  with_tool(() => {
    write_stone(round_stone())
    expect run_sheet("--slices 3 {options}") == sheet_printed(["54.7%", "2.2%", "43.1%"], line)
  })
}

test "lopsided slices nest in a half-drop, turn, and keep clear of their own repeats"
    with scenarios {
  (options, line) = each(
    (
      "--slices 3 --sheet 60x60 --dpi 100 --grid 4x3 --repeat half-drop --gap 2 --paper midnightblue",
      "pixels: 236x236, places: 12, slices: 3, scale: 20%",
    ),
    (
      "--slices 1 --sheet 30x60 --dpi 20 --grid 2x1 --gap 2 --spin 120",
      "pixels: 24x47, places: 2, slices: 1, scale: 19%",
    ),
    (
      "--slices 1 --sheet 18x40 --dpi 150 --grid 1x1 --gap 5",
      "pixels: 106x236, places: 1, slices: 1, scale: 17%",
    ),
  )

  with_tool(() => {
    write_stone(lopsided_stone())
    expect run_sheet(options) == sheet_printed(["57.6%", "2.1%", "40.3%"], line)
  })
}

test "a slice with no outline is left out, and a sheet needs one that has" with scenarios {
  with_tool(() => {
    write_stone(separate_lobes())
    expect run_sheet("--slices 1 --sheet 17x30")
      == refusal(2, "no slice has an outline: change --slices or --spacing")
    expect run_sheet("--slices 3 --sheet 17x30 --grid 2x1") == sheet_printed(
      ["73.1%", "5.1%", "21.8%"],
      "pixels: 201x354, places: 2, slices: 2, scale: 18%",
    )
  })
}

test "a --scale that's too large is refused with the default one" with scenarios {
  with_tool(() => {
    write_stone(round_stone())
    expect run_sheet("--slices 3 --sheet 55x90 --scale 21")
      == refusal(2, "--scale can be 20% at most on this sheet")
  })
}

test "a sheet's run saves just the two sheets, as its options say" with scenarios {
  grown = stone.grow(Cavity(recipe.parse(pebble), 12))
  slices = slices_of(grown, 3, turn: 30.0, size: 1200)
  (nudging, nudges) = each(
    ("", Map<Int, Point>()),
    (
      " --nudge 5:4,-2.5 --nudge 0:-49,0",
      Map.of_pairs([(0, vec2(-49.0, 0.0)), (5, vec2(4.0, -2.5))]),
    ),
  )

  plan = Layout {
    size: vec2(50.0, 70.0),
    columns: 2,
    rows: 3,
    repeat: :half_drop,
    spin: -37.5,
    gap: 0.5,
    nudges,
  }

  request = sheet.Request { plan, width: 39, height: 55, paper: colors.rgb(1, 2, 3), scale: 60 }
  photos = sheet.arrange(grown, slices, request).photograph()
  with_tool(() => {
    options = "--sheet 50x70 --dpi 20 --grid 2x3 --repeat half-drop --spin -37.5 --gap 0.5 "
      + "--paper #010203 --scale 60{nudging}"
    expect run_command("pebble.json out --cells 12 --slices 3 --turn 30 {options}").exit_code == 0
    expect saved("out/sheet-reflected.ppm") == photos.reflected.ppm()
    expect saved("out/sheet-transmitted.ppm") == photos.transmitted.ppm()
    expect saved("out/sheet-transmitted.ppm").starts_with("P6\n39 55\n255\n".bytes + [1, 2, 3])
    expect saved("out/slice-001-reflected.ppm").is_empty()
  })
}

test "a bad sheet is refused by its option's name, with nothing printed or saved" with scenarios {
  (options, name) = each(
    ("--sheet 60", "--sheet"),
    ("--sheet 60x60x60", "--sheet"),
    ("--sheet 0x60", "--sheet"),
    ("--sheet 60x-60", "--sheet"),
    ("--sheet nanx60", "--sheet"),
    ("--sheet 60x847", "--sheet"),
    ("--sheet 60x60 --dpi 9", "--dpi"),
    ("--sheet 60x60 --dpi 2401", "--dpi"),
    ("--sheet 60x60 --grid 0x6", "--grid"),
    ("--sheet 60x60 --grid 4x21", "--grid"),
    ("--sheet 60x60 --grid 2x2", "--grid"),
    ("--sheet 60x60 --slices 3 --grid 3x3 --repeat half-drop", "--grid"),
    ("--sheet 60x60 --repeat brick", "--repeat"),
    ("--sheet 60x60 --spin -361", "--spin"),
    ("--sheet 60x60 --gap -1", "--gap"),
    ("--sheet 600x900 --dpi 10 --gap 101", "--gap"),
    ("--sheet 60x60 --gap 10", "--gap"),
    ("--sheet 60x60 --paper rde", "--paper"),
    ("--sheet 60x60 --paper #fff8", "--paper"),
    ("--sheet 60x60 --scale 0", "--scale"),
    ("--sheet 60x60 --scale 2.5", "--scale"),
    ("--sheet 60x60 --scale 10001", "--scale"),
    ("--sheet 60x60 --size 1200", "--size"),
    ("--dpi 300", "--dpi"),
    ("--grid 4x6", "--grid"),
    ("--repeat straight", "--repeat"),
    ("--spin 0", "--spin"),
    ("--gap 3", "--gap"),
    ("--paper white", "--paper"),
    ("--scale 1", "--scale"),
    ("--nudge 0:0,0", "--nudge"),
    ("--sheet 60x-60 --nudge 0:1,1", "--sheet"),
    ("--sheet 60x60 --nudge", "--nudge"),
    ("--sheet 60x60 --nudge 5", "--nudge"),
    ("--sheet 60x60 --nudge 5:0", "--nudge"),
    ("--sheet 60x60 --nudge 5:0,", "--nudge"),
    ("--sheet 60x60 --nudge :0,0", "--nudge"),
    ("--sheet 60x60 --nudge 5:0,0,0", "--nudge"),
    ("--sheet 60x60 --nudge 5:nan,0", "--nudge"),
    ("--sheet 60x60 --nudge 1.5:0,0", "--nudge"),
    ("--sheet 60x60 --nudge -1:0,0", "--nudge"),
  )

  with_tool(() => {
    refused = run_command("pebble.json out --cells 12 {options}")
    expect refused.exit_code == 2
      and refused.stdout == ""
      and refused.stderr.lines()[0].contains(name)
    expect saved("out/sheet-reflected.ppm").is_empty()
  })
}

test "a nudged sheet prints what it would without its nudges" with scenarios {
  round = (round_stone(), ["54.7%", "2.2%", "43.1%"])
  lopsided = (lopsided_stone(), ["57.6%", "2.1%", "40.3%"])
  ((design, shares), options, nudges, line) = each(
    (
      round,
      "--slices 3 --sheet 55x90 --grid 4x3",
      "--nudge 5:0,6",
      "pixels: 108x177, places: 12, slices: 3, scale: 20%",
    ),
    (
      lopsided,
      "--slices 3 --sheet 120x120 --grid 2x2 --repeat half-drop --spin 90 --scale 25",
      "--nudge 0:-24.5,-3 --nudge 3:-12,8.25",
      "pixels: 236x236, places: 4, slices: 3, scale: 25%",
    ),
    (
      lopsided,
      "--slices 1 --sheet 30x60 --grid 2x1 --spin 120 --gap 2",
      "--nudge 1:0,30",
      "pixels: 59x118, places: 2, slices: 1, scale: 19%",
    ),
    (
      round,
      "--slices 1 --sheet 18.3x40 --grid 1x1 --gap 5",
      "--nudge 0:-18.3,40",
      "pixels: 36x79, places: 1, slices: 1, scale: 25%",
    ),
  )

  with_tool(() => {
    write_stone(design)
    expect run_sheet("--dpi 50 {options} {nudges}") == sheet_printed(shares, line)
    expect run_sheet("--dpi 50 {options}") == sheet_printed(shares, line)
  })
}

test "a nudge that can't be used is refused with the reason, and nothing is saved" with scenarios {
  too_far = "--nudge can move place 5 by 55 mm across and 90 mm up or down at most"
  (options, message) = each(
    ("--sheet 55x90 --nudge 24:0,0", "--nudge names place 24, but the places are 0 to 23"),
    ("--sheet 55x90 --grid 4x3 --nudge 5:0,1 --nudge 5:0,2", "--nudge names place 5 twice"),
    ("--sheet 55x90 --nudge 5:0,0 --nudge 6:0,0 --nudge 5:0,0", "--nudge names place 5 twice"),
    ("--sheet 55x90 --grid 4x3 --nudge 5:0,90.5", too_far),
    ("--sheet 55x90 --grid 4x3 --nudge 5:-55.01,0", too_far),
    ("--nudge 0:1,1", "--nudge needs --sheet"),
    (
      "--sheet 55x90 --grid 4x3 --nudge 5:-3,0",
      "--nudge brings places 4 and 5 within the gap at 20%: move them apart, or lower --scale",
    ),
  )

  with_tool(() => {
    write_stone(round_stone())
    expect run_sheet("--slices 3 {options}") == refusal(2, message)
    expect saved("out/sheet-reflected.ppm").is_empty()
  })
}

// Both pictures of a small sheet, whose run has to succeed.
fn pebble_sheets(options: Str) -> List<u8> {
  expect run_command(
    "pebble.json out --cells 12 --sheet 90x120 --dpi 15 --grid 3x2 {options}"
  ).exit_code == 0
  saved("out/sheet-reflected.ppm") + saved("out/sheet-transmitted.ppm")
}

test "nudges of zero change nothing, and nor does the order of others" with scenarios {
  with_tool(() => {
    plain = pebble_sheets("--spin 20")
    expect pebble_sheets("--spin 20 --nudge 4:0,0 --nudge 0:-0,0.0") == plain

    nudged = pebble_sheets("--spin 20 --nudge 0:60,0 --nudge 2:-60,9")
    expect nudged != plain
    expect pebble_sheets("--spin 20 --nudge 2:-60,9 --nudge 0:60,0") == nudged
  })
}

test "a smaller --scale or --gap makes room for a nudge, but no nudge allows a larger --scale"
    with scenarios {
  with_tool(() => {
    write_stone(round_stone())
    options = "--slices 1 --sheet 27.5x60 --dpi 10 --grid 2x1"
    expect run_sheet("{options} --nudge 1:2,0 --scale 20").stderr.contains("--nudge brings")
    expect run_sheet("{options} --nudge 1:2,0 --scale 16").exit_code == 0
    expect run_sheet("{options} --nudge 1:2,0 --scale 20 --gap 1").exit_code == 0
    expect run_sheet("{options} --nudge 1:0,30 --scale 21")
      == refusal(2, "--scale can be 20% at most on this sheet")
  })
}

fn leftover_warning(name: Str) -> Text {
  "agate: the folder has slices that are left from an earlier run, starting with {name}\n"
}

test "a shorter series warns of the slices that are left from a longer one" with scenarios {
  with_tool(() => {
    write_stone(round_stone([top_inlet(0.0)]))
    expect run_command("pebble.json out --slices 5 {small}").stderr == ""
    options = "--cells 52 --slices 3 --size 16"
    expect run_command("stone.json out {options}") == CommandResult {
      stdout: run_command("stone.json fresh {options}").stdout,
      stderr: leftover_warning("slice-004-reflected.ppm"),
    }
  })
}

// What a folder might hold, in name order, each with the number of the slice that it's named as.
const entries: List<(Text, Int?)> = [
  ("notes.txt", none),
  ("old-slice-009-reflected.ppm", none),
  ("sheet-old.ppm", none),
  ("slice-+09-reflected.ppm", none),
  ("slice-000-reflected.ppm", none),
  ("slice-001-transmitted.ppm", 1),
  ("slice-002-transmitted.ppm", 2),
  ("slice-003-reflected.ppm", 3),
  ("slice-003-transmitted.ppm", 3),
  ("slice-004-cropped.ppm", none),
  ("slice-004-reflected.png", none),
  ("slice-004-reflected.ppm.saving~", none),
  ("slice-005-reflected.ppm/inside.txt", none),
  ("slice-010-transmitted.ppm", 10),
  ("slice-1000-reflected.ppm", none),
  ("slice-4-reflected.ppm", none),
  ("slice-999-reflected.ppm", 999),
]

type EntryIndex = Int where 0 <= it < 17
type FewSlices = Int where 1 <= it <= 3

test "whatever a folder holds, a series names the first slice that it didn't write, and removes nothing" (
  chosen: [EntryIndex; 6],
  count: FewSlices,
) with scenarios {
  held = chosen.sorted().map(index => entries[index])
  left = held.first_where(((_, number)) => number is some(slice) and slice > count)
  with_tool(() => {
    for (name, _) in held { write_file("out/{name}", "old") }
    page = run_command("pebble.json out --cells 12 --slices 1 --sheet 30x30 --dpi 10 --grid 1x1")
    expect page.exit_code == 0 and page.stderr == ""

    series = run_command("pebble.json out --slices {count} --cells 12 --size 2")
    expect series.exit_code == 0
    expect series.stderr == (left.map(((name, _)) => leftover_warning(name)) else "")
    for (name, number) in held {
      expect (saved("out/{name}") != "old".bytes) == (number is some(slice) and slice <= count)
    }
  })
}

fn dead_end_refusal(index: Int) -> CommandResult {
  refusal(2, "water from inlets[{index}] reaches no lobe: run it farther into one")
}

test "an inlet that misses every lobe is refused" with scenarios {
  with_tool(() => {
    write_stone(round_stone([Inlet { from: [0.0, 0.0, 45.0], to: [0.0, 0.0, 32.0], radius: 2.0 }]))
    expect run_command("stone.json out --cells 60 --slices 1 --size 100") == dead_end_refusal(0)
    expect saved("out/slice-001-reflected.ppm").is_empty()
  })
}

// An upright channel, in steps of 4 mm from a lobe's center.
type Step = Int where 0 <= it <= 4
data Rod { x: Step, from: Step, to: Step }

// At 2.6 mm in radius, channels a step apart overlap well. Diagonal ones have a thin wall between.
fn Rod.inlet(self) -> Inlet {
  x = 4.0 * F64(@x)
  Inlet { from: [x, 0.0, 4.0 * F64(@from)], to: [x, 0.0, 4.0 * F64(@to)], radius: 2.6 }
}

fn Rod.steps_squared_to(self, other: Rod) -> Int {
  above = min(@from, @to) - max(other.from, other.to)
  below = min(other.from, other.to) - max(@from, @to)
  (@x - other.x).pow(2) + max(0, max(above, below)).pow(2)
}

test "a recipe is refused just if an inlet leads to no lobe, by its end, its side or other channels" (
  rods: [Rod; 3],
) with scenarios {
  // The first lobe overlaps channels up to two steps away, and the second meets nothing.
  lobes: List<Lobe> = [
    Lobe { center: [0.0, 0.0, 0.0], radius: 6.3 },
    Lobe { center: [9.0, 8.0, 9.0], radius: 4.0 },
  ]
  var joined = rods.filter(rod => rod.steps_squared_to(Rod { x: 0, from: 0, to: 0 }) <= 4)
  for _ in rods {
    joined = rods.filter(rod => joined.any(other => rod.steps_squared_to(other) <= 1))
  }

  inlets = rods.map(rod => rod.inlet())
  with_tool(() => {
    write_file("rods.json", json.encode(Recipe {
      lobes,
      lumpiness: 0.0,
      inlets,
      history: [flowing(1.0)],
    }))

    ended = run_command("rods.json out --cells 24 --slices 1 --size 2")
    match rods.find_where(rod => not joined.has(rod)) {
      some(first) => expect ended == dead_end_refusal(first)
      none => expect ended.exit_code == 0 and not ended.stdout.contains("never reached: none")
    }
  })
}

test "an unknown name in a recipe is named" with scenarios {
  with_tool(() => {
    write_file("bad.json", pebble.trim().replace(`"red"`, `"red", "opacity": 0.5`))
    expect run_command("bad.json out")
      == refusal(2, `bad.json: "history[0]": line 6: opacity isn't allowed here`)
  })
}
