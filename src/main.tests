// These tests run the real main on a simulated machine, for a series of slices and for recipes that
// are refused. sheet_options.tests and output.tests use the same helpers.
import json
import server/scenarios { CommandResult, read_file_bytes, run_command, write_file }
import ./recipe { Inlet, Lobe }
import ./samples { flowing, quiet, slices_of, top_inlet, wide_ball, with_lobe }

pub const pebble = `
  {
    "seed": 3,
    "lobes": [{"center": [0, 0, 0], "radius": 10}],
    "inlets": [{"from": [0, 0, 10], "to": [0, 0, 2], "radius": 2.5}],
    "history": [
      {"thickness": 2, "color": "red"},
      {"water": "quiet", "thickness": 4, "color": "#36c", "cloudiness": 0.5}
    ]
  }
  `
pub const small = "--cells 12 --size 16"

pub fn with_tool(scene: fn()) {
  scenarios.run(main, autostart: false, files: [("pebble.json", pebble)], scene)
}

pub fn saved(path: Str) -> List<u8> { read_file_bytes(path) else [] }

pub fn refusal(exit_code: u8, message: Str) -> CommandResult {
  CommandResult { exit_code, stderr: "agate: {message}\n" }
}

pub fn write_stone(design: Recipe) { write_file("stone.json", json.encode(design)) }

// The wide ball, with a coat and a floor.
pub fn round_stone(
  inlets: [Inlet] = [Inlet { from: [0.0, 0.0, 23.0], to: [0.0, 0.0, 0.0], radius: 2.0 }],
) -> Recipe {
  wide_ball(inlets, [flowing(6.0), quiet(5.0)])
}

test "each slice is saved in both lights" with scenarios {
  with_tool(() => {
    names = [
      "slice-001-reflected.ppm", "slice-001-transmitted.ppm", "slice-002-reflected.ppm",
      "slice-002-transmitted.ppm",
    ]
    grown = stone.grow(Cavity(recipe.parse(pebble), 12))
    printed = "{summary.describe(grown.cells.contents, 2)}\n{names.join("\n")}\n"
    expect run_command("pebble.json out --slices 2 {small}") == CommandResult { stdout: printed }
    for name in names {
      file = saved("out/{name}")
      expect file.starts_with("P6\n")

      // The last pixel is backdrop, which is only bright on the light table.
      expect file.last() is some(blue) and (blue > 128) == name.contains("transmitted")
    }
  })
}

test "the middle slice is the same in every series, and another seed changes it" with scenarios {
  with_tool(() => {
    write_file("other.json", pebble.replace(`"seed": 3`, `"seed": 4`))
    expect run_command("pebble.json one --slices 1 {small}").exit_code == 0
    expect run_command("pebble.json three --slices 3 {small}").exit_code == 0
    expect run_command("other.json other --slices 1 {small}").exit_code == 0
    middle = saved("one/slice-001-reflected.ppm")
    expect middle == saved("three/slice-002-reflected.ppm")
    expect middle != saved("three/slice-001-reflected.ppm")
    expect middle != saved("other/slice-001-reflected.ppm")
  })
}

test "at any angle, every picture of a series is of the recipe's one stone" with scenarios {
  (turn, tilt) = each((0.0, 0.0), (37.0, 25.0), (200.0, 90.0), (-75.0, -130.0))
  grown = stone.grow(Cavity(recipe.parse(pebble), 12))
  slices = slices_of(grown, 4, turn, tilt, spacing: 2.5, thickness: 0.7, size: 16)
  with_tool(() => {
    options = "--slices 4 --turn {turn} --tilt {tilt} --spacing 2.5 --thickness 0.7"
    expect run_command("pebble.json out {options} {small}").exit_code == 0
    for index, slice in slices {
      photos = light.photograph(grown, slice)
      expect saved("out/slice-00{index + 1}-reflected.ppm") == photos.reflected.ppm()
      expect saved("out/slice-00{index + 1}-transmitted.ppm") == photos.transmitted.ppm()
    }
  })
}

test "two series show the same pictures wherever their slices coincide" with scenarios {
  angles = each("--turn 0", "--turn 37 --tilt 25", "--tilt 90")
  with_tool(() => {
    expect run_command("pebble.json wide --slices 3 --spacing 4 {angles} {small}").exit_code == 0
    expect run_command("pebble.json close --slices 5 --spacing 2 {angles} {small}").exit_code == 0
    for kind in ["reflected", "transmitted"] {
      wide = [1, 2, 3].map(number => saved("wide/slice-00{number}-{kind}.ppm"))
      expect wide == [1, 3, 5].map(number => saved("close/slice-00{number}-{kind}.ppm"))
      expect Set.of(wide).size == 3
    }
  })
}

// What a series prints, given the lines of its table and how many slices it saves.
fn printed_series(rows: [Str], slice_count: Size) -> Text {
  var printed = "episode   bands  cut off\n{rows.join("\n")}\n"
  for number in 1..=slice_count {
    printed.add("slice-00{number}-reflected.ppm\nslice-00{number}-transmitted.ppm\n")
  }

  printed
}

test "the table shows what was cut off, and what water never reached" with scenarios {
  unreached = with_lobe(round_stone([top_inlet(0.0)]), [40.3, 0.0, 0.0], 15.0)
  necked = Recipe {
    lobes: [
      Lobe { center: [0.0, 0.0, 0.0], radius: 20.0 },
      Lobe { center: [33.0, 0.0, 0.0], radius: 15.0 },
    ],
    lumpiness: 0.0,
    inlets: [Inlet { from: [0.0, 0.0, 20.0], to: [0.0, 0.0, 0.0], radius: 2.0 }],
    history: [flowing(4.0), flowing(4.0), quiet(4.2)],
  }

  with_tool(() => {
    write_stone(unreached)
    options = "--slices 2 --spacing 8 --turn 20 --tilt 30 --thickness 0.5"
    expect run_command("stone.json out --cells 64 --size 16 {options}") == CommandResult {
      stdout: printed_series(
        [
          "      1   44.9%     none",
          "      2    1.3%     none",
          "still open: 36.0%, never reached: 17.8%",
        ],
        2,
      ),
    }

    write_stone(necked)
    expect run_command("stone.json necked --cells 60 --size 16 --slices 1") == CommandResult {
      stdout: printed_series(
        [
          "      1   50.6%     none",
          "      2   25.3%     6.5%",
          "      3    1.0%     none",
          "still open: 16.5%, never reached: none",
        ],
        1,
      ),
    }
  })
}

test "too few cells and too wide a spacing are refused, and a file can't be the folder"
    with scenarios {
  with_tool(() => {
    write_stone(round_stone([top_inlet(0.0)]))
    expect run_command("stone.json out --cells 25") == refusal(
      2,
      "inlets[0] has a radius of less than one cell (2.08 mm): widen it, or raise --cells",
    )
    expect run_command("stone.json out --cells 52 --slices 3 --spacing 26")
      == refusal(2, "the stone is only 50.0 mm deep: lower --slices or --spacing")

    // The table is printed before anything is saved.
    unsaved = run_command("stone.json stone.json --cells 52 --slices 1 --size 16")
    expect unsaved.exit_code == 3 and unsaved.stderr.contains("stone.json")
    expect unsaved.stdout == printed_series(
      [
        "      1   54.7%     none",
        "      2    2.2%     none",
        "still open: 43.1%, never reached: none",
      ],
      0,
    )
  })
}

test "each failure has a message and an exit code" with scenarios {
  with_tool(() => {
    write_file("bad.json", pebble.replace("red", "rde"))
    expect run_command("missing out") == refusal(2, `"missing": no such file or folder`)
    expect run_command("bad.json out")
      == refusal(2, `bad.json: "history[0].color": must be a color, such as #3366cc`)
    expect run_command("pebble.json out --cells 8") == refusal(
      2,
      "inlets[0] has a radius of less than one cell (3.04 mm): widen it, or raise --cells",
    )
    expect run_command("pebble.json out --spacing 9 {small}")
      == refusal(2, "the stone is only 18.2 mm deep: lower --slices or --spacing")
    expect run_command("pebble.json out --tilt 400").exit_code == 2
    expect run_command("pebble.json bad.json {small}").exit_code == 3
  })
}

fn dead_end_refusal(index: Int) -> CommandResult {
  refusal(2, "water from inlets[{index}] reaches no lobe: run it farther into one")
}

test "an inlet that misses every lobe is refused, even beside one that doesn't" with scenarios {
  missing = Inlet { from: [0.0, 0.0, 45.0], to: [0.0, 0.0, 32.0], radius: 2.0 }
  inlets = [top_inlet(0.0), missing].last_items(each(1, 2))
  with_tool(() => {
    write_stone(round_stone(inlets))
    expect run_command("stone.json out --cells 60 --slices 1 --size 100")
      == dead_end_refusal(inlets.size - 1)
    expect saved("out/slice-001-reflected.ppm").is_empty()
  })
}

test "an inlet may reach its lobe through another's channel" with scenarios {
  branch = Inlet { from: [18.0, 0.0, 33.0], to: [0.0, 0.0, 33.0], radius: 3.0 }
  trunk = Inlet { from: [0.0, 0.0, 36.0], to: [0.0, 0.0, 10.0], radius: 3.0 }
  with_tool(() => {
    write_stone(wide_ball([branch, trunk], [flowing(5.0)]))
    expect run_command("stone.json out --cells 50 --slices 1 --size 16") == CommandResult {
      stdout: printed_series(
        ["      1   46.9%     none", "still open: 53.1%, never reached: none"],
        1,
      ),
    }
  })
}

// An upright channel, in steps of 4 mm from a lobe's center.
type Step = Int where 0 <= it <= 4
data Rod { x: Step, from: Step, to: Step }

// At 2.6 mm in radius, channels a step apart overlap well. Diagonal ones have a thin wall between.
fn Rod.inlet(self) -> Inlet {
  x = 4.0 * F64(@x)
  Inlet { from: [x, 0.0, 4.0 * F64(@from)], to: [x, 0.0, 4.0 * F64(@to)], radius: 2.6 }
}

fn Rod.steps_squared_to(self, other: Rod) -> Int {
  above = min(@from, @to) - max(other.from, other.to)
  below = min(other.from, other.to) - max(@from, @to)
  (@x - other.x).pow(2) + max(0, max(above, below)).pow(2)
}

test "a recipe is refused just if an inlet leads to no lobe, by its end, its side or other channels" (
  rods: [Rod; 3],
) with scenarios {
  // The first lobe overlaps channels up to two steps away, and the second meets nothing.
  lobes: List<Lobe> = [
    Lobe { center: [0.0, 0.0, 0.0], radius: 6.3 },
    Lobe { center: [9.0, 8.0, 9.0], radius: 4.0 },
  ]
  var joined = rods.filter(rod => rod.steps_squared_to(Rod { x: 0, from: 0, to: 0 }) <= 4)
  for _ in rods {
    joined = rods.filter(rod => joined.any(other => rod.steps_squared_to(other) <= 1))
  }

  inlets = rods.map(rod => rod.inlet())
  with_tool(() => {
    write_file("rods.json", json.encode(Recipe {
      lobes,
      lumpiness: 0.0,
      inlets,
      history: [flowing(1.0)],
    }))

    ended = run_command("rods.json out --cells 24 --slices 1 --size 2")
    match rods.find_where(rod => not joined.has(rod)) {
      some(first) => expect ended == dead_end_refusal(first)
      none => expect ended.exit_code == 0 and not ended.stdout.contains("never reached: none")
    }
  })
}

test "an unknown name in a recipe is named" with scenarios {
  with_tool(() => {
    write_file("bad.json", pebble.trim().replace(`"red"`, `"red", "opacity": 0.5`))
    expect run_command("bad.json out")
      == refusal(2, `bad.json: "history[0]": line 6: opacity isn't allowed here`)
  })
}
