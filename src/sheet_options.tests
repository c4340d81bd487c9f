// Runs of the real main that ask for a sheet: what they print and save, and which are refused.
import server/scenarios { CommandResult, run_command }
import ./cavity { Cavity }
import ./main { pebble, refusal, round_stone, saved, with_tool, write_stone }
import ./recipe { Inlet, Lobe, Recipe }
import ./samples { slices_of, with_lobe }

fn lopsided_stone() -> Recipe { with_lobe(round_stone(), [32.0, 0.0, 14.0], 16.0) }

// Its middle slice falls between the lobes.
fn separate_lobes() -> Recipe {
  sides = [-25.0, 25.0]
  Recipe {
    ..round_stone(),
    lobes: sides.map(y => Lobe { center: [0.0, y, 0.0], radius: 15.0 }),
    inlets: sides.map(y => Inlet { from: [0.0, y, 13.0], to: [0.0, y, 0.0], radius: 2.0 }),
  }
}

// What a sheet's run prints, given the shares of the coat, the floor and what's still open.
fn sheet_printed(shares: [Str; 3], line: Str) -> CommandResult {
  CommandResult {
    stdout: "episode   bands  cut off\n      1   {shares[0]}     none\n      2    {shares[1]}     none\n"
      + "still open: {shares[2]}, never reached: none\n{line}\n"
      + "sheet-reflected.ppm\nsheet-transmitted.ppm\n",
  }
}

fn run_sheet(options: Str) -> CommandResult { run_command("stone.json out --cells 50 {options}") }

test "round slices are as large as fits, or as --scale asks" with scenarios {
  set_time_limit(120s)
  (options, line) = each(
    ("--sheet 55x90", "pixels: 650x1063, places: 24, slices: 3, scale: 20%"),
    ("--sheet 55x90 --dpi 10 --scale 20", "pixels: 22x35, places: 24, slices: 3, scale: 20%"),
    ("--sheet 55x90 --dpi 10.5", "pixels: 23x37, places: 24, slices: 3, scale: 20%"),
    (
      "--sheet 215.9x279.4 --dpi 30 --grid 3x4 --scale 100",
      "pixels: 255x330, places: 12, slices: 3, scale: 100%",
    ),
  )

  with_tool(() => {
    write_stone(round_stone())
    expect run_sheet("--slices 3 {options}") == sheet_printed(["54.7%", "2.2%", "43.1%"], line)
  })
}

test "lopsided slices nest in a half-drop, turn, and keep clear of their own repeats"
    with scenarios {
  (options, line) = each(
    (
      "--slices 3 --sheet 60x60 --dpi 100 --grid 4x3 --repeat half-drop --gap 2 --paper midnightblue",
      "pixels: 236x236, places: 12, slices: 3, scale: 20%",
    ),
    (
      "--slices 1 --sheet 30x60 --dpi 20 --grid 2x1 --gap 2 --spin 120",
      "pixels: 24x47, places: 2, slices: 1, scale: 19%",
    ),
    (
      "--slices 1 --sheet 18x40 --dpi 150 --grid 1x1 --gap 5",
      "pixels: 106x236, places: 1, slices: 1, scale: 17%",
    ),
  )

  with_tool(() => {
    write_stone(lopsided_stone())
    expect run_sheet(options) == sheet_printed(["57.6%", "2.1%", "40.3%"], line)
  })
}

test "a slice with no outline is left out, and a sheet needs one that has" with scenarios {
  with_tool(() => {
    write_stone(separate_lobes())
    expect run_sheet("--slices 1 --sheet 17x30")
      == refusal(2, "no slice has an outline: change --slices or --spacing")
    expect run_sheet("--slices 3 --sheet 17x30 --grid 2x1") == sheet_printed(
      ["73.1%", "5.1%", "21.8%"],
      "pixels: 201x354, places: 2, slices: 2, scale: 18%",
    )
  })
}

test "a --scale that's too large is refused with the default one" with scenarios {
  with_tool(() => {
    write_stone(round_stone())
    expect run_sheet("--slices 3 --sheet 55x90 --scale 21")
      == refusal(2, "--scale can be 20% at most on this sheet")
  })
}

test "a sheet's run saves just the two sheets, as its options say" with scenarios {
  grown = stone.grow(Cavity(recipe.parse(pebble), 12))
  slices = slices_of(grown, 3, turn: 30.0, size: 1200)
  (nudging, nudges) = each(
    ("", Map<Int, Point>()),
    (
      " --nudge 5:4,-2.5 --nudge 0:-49,0",
      Map.of_pairs([(0, vec2(-49.0, 0.0)), (5, vec2(4.0, -2.5))]),
    ),
  )

  plan = Layout {
    size: vec2(50.0, 70.0),
    columns: 2,
    rows: 3,
    repeat: :half_drop,
    spin: -37.5,
    gap: 0.5,
    nudges,
  }

  request = sheet.Request { plan, width: 39, height: 55, paper: colors.rgb(1, 2, 3), scale: 60 }
  photos = sheet.arrange(grown, slices, request).photograph()
  with_tool(() => {
    options = "--sheet 50x70 --dpi 20 --grid 2x3 --repeat half-drop --spin -37.5 --gap 0.5 "
      + "--paper #010203 --scale 60{nudging}"
    expect run_command("pebble.json out --cells 12 --slices 3 --turn 30 {options}").exit_code == 0
    expect saved("out/sheet-reflected.ppm") == photos.reflected.ppm()
    expect saved("out/sheet-transmitted.ppm") == photos.transmitted.ppm()
    expect saved("out/sheet-transmitted.ppm").starts_with("P6\n39 55\n255\n".bytes + [1, 2, 3])
    expect saved("out/slice-001-reflected.ppm").is_empty()
  })
}

test "a bad sheet is refused by its option's name, with nothing printed or saved" with scenarios {
  (options, name) = each(
    ("--sheet 60", "--sheet"),
    ("--sheet 60x60x60", "--sheet"),
    ("--sheet 0x60", "--sheet"),
    ("--sheet 60x-60", "--sheet"),
    ("--sheet nanx60", "--sheet"),
    ("--sheet 60x847", "--sheet"),
    ("--sheet 60x60 --dpi 9", "--dpi"),
    ("--sheet 60x60 --dpi 2401", "--dpi"),
    ("--sheet 60x60 --grid 0x6", "--grid"),
    ("--sheet 60x60 --grid 4x21", "--grid"),
    ("--sheet 60x60 --grid 2x2", "--grid"),
    ("--sheet 60x60 --slices 3 --grid 3x3 --repeat half-drop", "--grid"),
    ("--sheet 60x60 --repeat brick", "--repeat"),
    ("--sheet 60x60 --spin -361", "--spin"),
    ("--sheet 60x60 --gap -1", "--gap"),
    ("--sheet 600x900 --dpi 10 --gap 101", "--gap"),
    ("--sheet 60x60 --gap 10", "--gap"),
    ("--sheet 60x60 --paper rde", "--paper"),
    ("--sheet 60x60 --paper #fff8", "--paper"),
    ("--sheet 60x60 --scale 0", "--scale"),
    ("--sheet 60x60 --scale 2.5", "--scale"),
    ("--sheet 60x60 --scale 10001", "--scale"),
    ("--sheet 60x60 --size 1200", "--size"),
    ("--dpi 300", "--dpi"),
    ("--grid 4x6", "--grid"),
    ("--repeat straight", "--repeat"),
    ("--spin 0", "--spin"),
    ("--gap 3", "--gap"),
    ("--paper white", "--paper"),
    ("--scale 1", "--scale"),
    ("--nudge 0:0,0", "--nudge"),
    ("--sheet 60x-60 --nudge 0:1,1", "--sheet"),
    ("--sheet 60x60 --nudge", "--nudge"),
    ("--sheet 60x60 --nudge 5", "--nudge"),
    ("--sheet 60x60 --nudge 5:0", "--nudge"),
    ("--sheet 60x60 --nudge 5:0,", "--nudge"),
    ("--sheet 60x60 --nudge :0,0", "--nudge"),
    ("--sheet 60x60 --nudge 5:0,0,0", "--nudge"),
    ("--sheet 60x60 --nudge 5:nan,0", "--nudge"),
    ("--sheet 60x60 --nudge 1.5:0,0", "--nudge"),
    ("--sheet 60x60 --nudge -1:0,0", "--nudge"),
  )

  with_tool(() => {
    refused = run_command("pebble.json out --cells 12 {options}")
    expect refused.exit_code == 2
      and refused.stdout == ""
      and refused.stderr.lines()[0].contains(name)
    expect saved("out/sheet-reflected.ppm").is_empty()
  })
}

test "a nudged sheet prints what it would without its nudges" with scenarios {
  round = (round_stone(), ["54.7%", "2.2%", "43.1%"])
  lopsided = (lopsided_stone(), ["57.6%", "2.1%", "40.3%"])
  ((design, shares), options, nudges, line) = each(
    (
      round,
      "--slices 3 --sheet 55x90 --grid 4x3",
      "--nudge 5:0,6",
      "pixels: 108x177, places: 12, slices: 3, scale: 20%",
    ),
    (
      lopsided,
      "--slices 3 --sheet 120x120 --grid 2x2 --repeat half-drop --spin 90 --scale 25",
      "--nudge 0:-24.5,-3 --nudge 3:-12,8.25",
      "pixels: 236x236, places: 4, slices: 3, scale: 25%",
    ),
    (
      lopsided,
      "--slices 1 --sheet 30x60 --grid 2x1 --spin 120 --gap 2",
      "--nudge 1:0,30",
      "pixels: 59x118, places: 2, slices: 1, scale: 19%",
    ),
    (
      round,
      "--slices 1 --sheet 18.3x40 --grid 1x1 --gap 5",
      "--nudge 0:-18.3,40",
      "pixels: 36x79, places: 1, slices: 1, scale: 25%",
    ),
  )

  with_tool(() => {
    write_stone(design)
    expect run_sheet("--dpi 50 {options} {nudges}") == sheet_printed(shares, line)
    expect run_sheet("--dpi 50 {options}") == sheet_printed(shares, line)
  })
}

test "a nudge that can't be used is refused with the reason, and nothing is saved" with scenarios {
  too_far = "--nudge can move place 5 by 55 mm across and 90 mm up or down at most"
  (options, message) = each(
    ("--sheet 55x90 --nudge 24:0,0", "--nudge names place 24, but the places are 0 to 23"),
    ("--sheet 55x90 --grid 4x3 --nudge 5:0,1 --nudge 5:0,2", "--nudge names place 5 twice"),
    ("--sheet 55x90 --nudge 5:0,0 --nudge 6:0,0 --nudge 5:0,0", "--nudge names place 5 twice"),
    ("--sheet 55x90 --grid 4x3 --nudge 5:0,90.5", too_far),
    ("--sheet 55x90 --grid 4x3 --nudge 5:-55.01,0", too_far),
    ("--nudge 0:1,1", "--nudge needs --sheet"),
    (
      "--sheet 55x90 --grid 4x3 --nudge 5:-3,0",
      "--nudge brings places 4 and 5 within the gap at 20%: move them apart, or lower --scale",
    ),
  )

  with_tool(() => {
    write_stone(round_stone())
    expect run_sheet("--slices 3 {options}") == refusal(2, message)
    expect saved("out/sheet-reflected.ppm").is_empty()
  })
}

// Both pictures of a small sheet, whose run has to succeed.
fn pebble_sheets(options: Str) -> List<u8> {
  expect run_command(
    "pebble.json out --cells 12 --sheet 90x120 --dpi 15 --grid 3x2 {options}"
  ).exit_code == 0
  saved("out/sheet-reflected.ppm") + saved("out/sheet-transmitted.ppm")
}

test "nudges of zero change nothing, and nor does the order of others" with scenarios {
  with_tool(() => {
    plain = pebble_sheets("--spin 20")
    expect pebble_sheets("--spin 20 --nudge 4:0,0 --nudge 0:-0,0.0") == plain

    nudged = pebble_sheets("--spin 20 --nudge 0:60,0 --nudge 2:-60,9")
    expect nudged != plain
    expect pebble_sheets("--spin 20 --nudge 2:-60,9 --nudge 0:60,0") == nudged
  })
}

test "a smaller --scale or --gap makes room for a nudge, but no nudge allows a larger --scale"
    with scenarios {
  with_tool(() => {
    write_stone(round_stone())
    options = "--slices 1 --sheet 27.5x60 --dpi 10 --grid 2x1"
    expect run_sheet("{options} --nudge 1:2,0 --scale 20").stderr.contains("--nudge brings")
    expect run_sheet("{options} --nudge 1:2,0 --scale 16").exit_code == 0
    expect run_sheet("{options} --nudge 1:2,0 --scale 20 --gap 1").exit_code == 0
    expect run_sheet("{options} --nudge 1:0,30 --scale 21")
      == refusal(2, "--scale can be 20% at most on this sheet")
  })
}
