const carnelian: [u8] = embed "../recipes/carnelian.json"
const lobes = `"lobes":[{"center":[1,2,3],"radius":10}]`
const inlets = `"inlets":[{"from":[0,0,14],"to":[0,0,0],"radius":2}]`
const history = `"history":[{"thickness":4,"color":"red"}]`
const smallest: Text = "\{{lobes},{inlets},{history}}"

fn complaint(before: Str, after: Str) -> Text {
  _ = parse(smallest.replace(before, after)) catch e { return "{e}" }
  "accepted"
}

test "what a recipe leaves out has a default" {
  expect parse(smallest) == Recipe {
    seed: 1,
    lobes: [Lobe { center: [1.0, 2.0, 3.0], radius: 10.0 }],
    lumpiness: 0.6,
    inlets: [Inlet { from: [0.0, 0.0, 14.0], to: [0.0, 0.0, 0.0], radius: 2.0 }],
    history: [
      Episode { water: :flowing, thickness: 4.0, color: colors.rgb(255, 0, 0), cloudiness: 0.3 },
    ],
    crystal_size: 3.0,
  }
}

test "the sample recipe is read" { expect parse(carnelian).history[8].water == :quiet }

test complaint {
  `"radius":10`, `"radius":0` => `"lobes[0].radius": must be from 0.01 to 10000 mm`
  "[1,2,3]", "[1,2]"          => `"lobes[0].center": has the wrong number of items`
  "[1,2,3]", `[1,2,"NaN"]`    => `"lobes[0].center[2]": must be from -10000 to 10000 mm`
  "red", "reddish"            => `"history[0].color": must be a color, such as #3366cc`
  "red", "#ff000080"          => `"history[0]": can't have a transparent color: lower its cloudiness instead`
  "color", "colour"           => `"history[0]": line 1: colour isn't allowed here. Did you mean color?`
  lobes, `"lobes":[]`         => `"lobes": must have a lobe`
  inlets, `"inlets":[]`       => `"inlets": must have an inlet`
  history, `"history":[]`     => `"history": must have an episode`
}

test "an unknown name is given with its line, at any level and however it's spelled" {
  (known, place) = each(
    (`"lobes"`, ""),
    (`"center"`, `"lobes[0]": `),
    (`"to"`, `"inlets[0]": `),
    (`"color"`, `"history[0]": `),
  )
  (written, shown) = each(
    (`"opacity"`, "opacity"),
    (`"opa\u0063ity"`, "opacity"),
    (`".my.notes"`, ".my.notes"),
    (`"the name at column 9"`, `"the name at column 9"`),
    (`"opacité"`, `"opacité"`),
    (`"a \"b\"\nc"`, `"a \x22b\x22\x0ac"`),
    (`""`, `""`),
  )
  expect complaint(known, "\n{written}:\n[1],{known}")
    == "{place}line 2: {shown} isn't allowed here"
}

test "a near miss keeps its suggestion, however it's spelled" {
  expect complaint("color", each("colour", `colo\u0075r`))
    == `"history[0]": line 1: colour isn't allowed here. Did you mean color?`
}
