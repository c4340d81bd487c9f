// These tests run the real main on a simulated machine.
import server/scenarios { CommandResult, read_file_bytes, run_command, write_file }

const pebble = `
  {
    "seed": 3,
    "lobes": [{"center": [0, 0, 0], "radius": 10}],
    "inlets": [{"from": [0, 0, 10], "to": [0, 0, 2], "radius": 2.5}],
    "history": [
      {"thickness": 2, "color": "red"},
      {"water": "quiet", "thickness": 4, "color": "#36c", "cloudiness": 0.5}
    ]
  }
  `
const small = "--cells 12 --size 16"

fn with_tool(scene: fn()) {
  scenarios.run(main, autostart: false, files: [("pebble.json", pebble)], scene)
}

fn saved(path: Str) -> List<u8> { read_file_bytes(path) else [] }

test "each slice is saved in both lights" with scenarios {
  with_tool(() => {
    names = [
      "slice-001-reflected.ppm", "slice-001-transmitted.ppm", "slice-002-reflected.ppm",
      "slice-002-transmitted.ppm",
    ]
    grown = stone.grow(Cavity(recipe.parse(pebble), 12))
    printed = "{summary.describe(grown.cells.contents, 2)}\n{names.join("\n")}\n"
    expect run_command("pebble.json out --slices 2 {small}") == CommandResult { stdout: printed }
    for name in names {
      file = saved("out/{name}")
      expect file.starts_with("P6\n")

      // The last pixel is backdrop, which is only bright on the light table.
      expect file.last() is some(blue) and (blue > 128) == name.contains("transmitted")
    }
  })
}

test "the middle slice is the same in every series, and another seed changes it" with scenarios {
  with_tool(() => {
    write_file("other.json", pebble.replace(`"seed": 3`, `"seed": 4`))
    expect run_command("pebble.json one --slices 1 {small}").exit_code == 0
    expect run_command("pebble.json three --slices 3 {small}").exit_code == 0
    expect run_command("other.json other --slices 1 {small}").exit_code == 0
    middle = saved("one/slice-001-reflected.ppm")
    expect middle == saved("three/slice-002-reflected.ppm")
    expect middle != saved("three/slice-001-reflected.ppm")
    expect middle != saved("other/slice-001-reflected.ppm")
  })
}

fn refusal(exit_code: u8, message: Str) -> CommandResult {
  CommandResult { exit_code, stderr: "agate: {message}\n" }
}

test "each failure has a message and an exit code" with scenarios {
  with_tool(() => {
    write_file("bad.json", pebble.replace("red", "rde"))
    expect run_command("missing out") == refusal(2, `"missing": no such file or folder`)
    expect run_command("bad.json out")
      == refusal(2, `bad.json: "history[0].color": must be a color, such as #3366cc`)
    expect run_command("pebble.json out --cells 8") == refusal(
      2,
      "inlets[0] has a radius of less than one cell (3.04 mm): widen it, or raise --cells",
    )
    expect run_command("pebble.json out --spacing 9 {small}")
      == refusal(2, "the stone is only 18.2 mm deep: lower --slices or --spacing")
    expect run_command("pebble.json out --tilt 400").exit_code == 2
    expect run_command("pebble.json bad.json {small}").exit_code == 3
  })
}
