# Slices of Agate

This command makes pictures of agate slices that look as though they came from one stone, for use on
decorative papers. You describe a lumpy cavity, its inlets and a history of waters, and it grows the
stone in three dimensions. Flowing water coats the walls that it can reach, quiet water lays level
floors, and a chamber that gets cut off is lined with crystals. It then saves a series of slices, or
a sheet of them that's ready to print and to tile.

## A first stone

Run these from the project's folder. The first builds the program, and the second takes about ten
seconds on four cores.

    stet build -o tmp/agate
    tmp/agate recipes/simple.json tmp/simple --slices 3

The second prints this:

    episode   bands  cut off
          1   42.9%     none
          2    5.4%     none
          3   44.7%     7.0%
    still open: none, never reached: none
    slice-001-reflected.ppm
    slice-001-transmitted.ppm
    slice-002-reflected.ppm
    slice-002-transmitted.ppm
    slice-003-reflected.ppm
    slice-003-transmitted.ppm

The table has a row for each episode of the stone's history. Its numbers are shares of the whole
cavity, so together they make 100%, apart from rounding.

- `bands` is what the episode filled. Here a red coat filled 42.9%, an ivory floor 5.4%, and a blue
  coat 44.7%.
- `cut off` is what lost its connection to an inlet in that episode. Those chambers get crystals,
  and no more bands. Here the blue coat closed 7.0% of the cavity.
- `still open` had water when the history ended, so it has no crystals.
- `never reached` had no connection to an inlet from the start, and stays bare.

The table counts the small cubes, or cells, in which the stone is grown. So a band that's much
thinner than a cell may be listed as `none` and still be drawn.

The names that follow are the pictures in tmp/simple, in the PPM format. Each slice is saved twice:
`reflected` shows it polished on dark cloth, and `transmitted` shows it backlit on a light table.
All the slices share one frame and one scale.

## Writing a recipe

A recipe is a JSON file that describes a stone. This is recipes/simple.json, which made the stone
above. recipes/carnelian.json and recipes/blue-lace.json have longer histories.

    {
      "lobes": [
        { "center": [0, 0, 0], "radius": 25 },
        { "center": [32, 0, 8], "radius": 16 }
      ],
      "inlets": [{ "from": [0, 0, 30], "to": [0, 0, 0], "radius": 1 }],
      "history": [
        { "thickness": 4, "color": "#b33a17" },
        { "water": "quiet", "thickness": 9, "color": "ivory", "cloudiness": 0.8 },
        { "thickness": 20, "color": "steelblue" }
      ]
    }

Lengths are in millimeters, from 0.01 to 10000, and z points up.

- `lobes` are overlapping balls that make up the cavity. A narrow neck between two closes early.
- `lumpiness` (0 to 1, default 0.6) dents their walls, and `seed` (default 1) chooses the dents,
  the fine stripes and the crystals.
- `inlets` are channels. Water enters at `from`, which belongs at or beyond the wall, and runs to
  `to`, inside a lobe. Their radius chooses the size of the hollow, as described below. An inlet is
  refused if its water can reach no lobe, by its end, by its side or through another channel.
- `history` lists the episodes in order. `water` is `flowing` (the default) or `quiet`, `thickness`
  is that of the coat or the floor, `color` is as in CSS, and `cloudiness` (0 to 1, default 0.3)
  makes a band milky and dims it when backlit. A floor rises by its thickness from the lowest point
  that's still open in its chamber, and ends early only where it cuts the chamber off.
- `crystal_size` (default 3) is the height of the tallest crystals.

### Choosing an inlet's radius

**An inlet seals when the coats add up to 12.5 times its radius.** Floors don't count toward that.
So divide the depth of bands that you want by 12.5. In a smooth 25 mm lobe, a radius of 1 gives
12.5 mm of bands and cuts off 13% of the lobe, and a radius of 1.2 gives 15 mm and 7%.

That's when the coats reach the inlet's axis, the line from `from` to `to`, provided that `from` is
at or beyond the wall and no floor has come into the channel.

- Where the axis is farther from the wall than its radius, the coats need 12.5 times that distance.
  Lumps can move a wall outward by 0.3 × `lumpiness` of the lobe's radius, so put `from` beyond
  that. The wall of the 25 mm lobe above may be at 29.5 mm, which is why `from` is at 30.
- Past `to` there's no channel, and the passage closes as any neck does. So a short inlet's chamber
  may be cut off while the inlet is still open. To avoid that, run `to` into the hollow.
- A floor buries an inlet once it covers `from`, even if the channel's upper half still looks open.
  It fills a channel's cells by their centers, so it's the cell nearest to `from` that decides.
- A floor that stays below a channel's water doesn't change when the inlet seals, even if it's
  nearer to `from` than the wall is. One that comes into the channel can seal it sooner. A channel
  runs as far as `to`, so a floor that enters it only inside a lobe has come into it.
- Coats stay thinner along a channel that's buried or sealed. So bands still funnel toward it, and
  a neck that it runs through stays open for longer.

## Cutting slices

Options say how the stone is cut. This cuts four slices of blue lace, 3 mm apart and at a slant:

    tmp/agate recipes/blue-lace.json tmp/blue --slices 4 --spacing 3 --turn 20 --tilt 30

| Option | Default | Meaning |
|-|-|-|
| `--slices N` | 5 | How many slices to cut, up to 999 |
| `--spacing MM` | through the whole stone | The distance from one slice to the next, around the stone's middle |
| `--turn DEGREES` | 0 | Turns the saw about the vertical. At 0 you look along y |
| `--tilt DEGREES` | 0 | 0 cuts upright slices, and 90 flat ones |
| `--thickness MM` | 2 | A thicker slice is darker when backlit |
| `--size PIXELS` | 1200 | A picture's longer side, up to 10000. Bands stay sharp at any size |
| `--cells N` | 160 | How many cells span the cavity's longest side, from 8 to 400 |

An inlet seals after the same coats at any `--cells`, to within a layer (half a cell), so a run with
few cells is a fair trial of its radius. The cells decide when any other passage has closed, so keep
`--cells` the same for slices of one stone.

A run replaces pictures of the same name, and deletes nothing. If the folder also holds slices that
are left from an earlier run, a line on standard error names the first of them.

The exit code is 2 for a bad recipe or option, and 3 if a picture can't be saved. A closed pipe, as
with `| head`, ends the run with 141 before the series is done.

## Making a seamless sheet

With `--sheet`, the slices are laid out on a sheet that's ready to print and to tile, and the run
saves just `sheet-reflected.ppm` and `sheet-transmitted.ppm`. This one is A4, with red slices on
navy and every second column upside down.

    tmp/agate recipes/carnelian.json tmp/paper --sheet 210x297 --spacing 5 \
      --grid 4x8 --repeat half-drop --spin 180 --paper '#14213d'

After the table it prints `pixels: 2480x3508, places: 32, slices: 5, scale: 50%`.

| Option | Default | Meaning |
|-|-|-|
| `--sheet WxH` | | Its sides in millimeters. Each may have 1 to 10000 pixels |
| `--dpi N` | 300 | From 10 to 2400. It doesn't affect the scale, so a low one gives a quick trial |
| `--grid CxR` | 4x6 | Columns and rows of places, each from 1 to 20. Every slice needs a place |
| `--repeat NAME` | `straight` | `half-drop` lowers columns 2, 4 and so on by half a row, and needs an even number |
| `--spin DEGREES` | 0 | Turns each place this much farther clockwise than the one before, from -360 to 360 |
| `--gap MM` | 3 | The least paper between two outlines, from 0 to 100 |
| `--paper COLOR` | `white` | As in a recipe. It shows around the slices and through their holes, in both lights |
| `--scale PERCENT` | see below | A whole percent, where 100 is life size. It can't be more than the default |
| `--nudge PLACE:RIGHT,DOWN` | | Moves one place's slice by so many millimeters. Give it once for each place to move |

These options need `--sheet`, and `--size` can't be used with it.

A slice's outline is the rock, bands, crystals and hollows of its polished face, and a slice with
none is left out. The others fill the places in reading order, and start over after the last. Each
is centered by the box around its outline. What runs off one edge comes back at the opposite one.

The default scale rises from 1%, to 10000% at most, until the next percent would bring two outlines
within the gap, on one sheet or across tiled ones. It goes by their real shapes, so they can nest.

### Nudging a slice

Small slices leave bare patches, which can line up in stripes. This moves the slice in place 0 by
9 mm to the left and 1.5 mm up, and the one in place 6 by 12 mm to the right:

    tmp/agate recipes/carnelian.json tmp/nudged --sheet 150x100 --slices 7 \
      --grid 3x3 --nudge 0:-9,-1.5 --nudge 6:12,0

Places are numbered from 0 in reading order. The distances are on the paper, whatever the scale and
the spin, and count from where the slice would have been, after any half-drop. They may be as much
as the sheet's width and height, either way. The scale stays as it is without nudges, here 47%.

**The gap still holds.** If the nudges would leave two outlines within it, on one sheet or across
tiled ones, the run is refused, and the message names the two places. Move them apart, or lower
`--scale`. To let them come closer, lower `--gap`, and give `--scale` so that the slices don't grow.

## How long it takes

These were measured on four cores of an AMD EPYC that had nothing else to do. The stone is
recipes/carnelian.json, unless the row names another.

| Run | Seconds | Memory |
|-|-|-|
| The first stone above | 11 | 0.2 GB |
| Five slices, with every option at its default | 14 | 0.1 GB |
| The same on one core | 51 | 0.1 GB |
| The A4 sheet above | 21 | 0.5 GB |
| `--cells 400`, with 999 tiny slices | 37 | 1.7 GB |
| `--cells 400` for one smooth 25 mm lobe, with one tiny slice | 79 | 3.6 GB |
| The largest picture: one slice at `--size 10000` | 201 | 3.3 GB |
| The largest sheet: 10000x10000 pixels, with 400 slices | 108 | 4.9 GB |

Your times may be much longer. The largest picture has taken over eight minutes on another machine
with four cores. They depend on these things:

- **The machine.** Drawing uses every core, so it goes by how many are free and how fast they are.
- **The pixels.** Twice the `--size` or the `--dpi` takes about four times as long to draw, and each
  slice of a series is drawn in turn.
- **The cells.** Twice the `--cells` makes eight times as many, and a round cavity has more of them
  than a long one. They decide how long the stone takes to grow.
- **The stone and the cut.** A slice that's over ten cells thick takes longer, and one through many
  channels that overlap can take several times as long. A picture of one smooth lobe took twice as
  long as one of carnelian.

## What's proved, and what's tested

A rule that's *proved* holds for every recipe and option, as `stet prove` checks. One that's *only
tested* has been tried on chosen and random inputs by `stet test`. The proofs don't rule out a
crash.

The maker asks for three rules. Each is proved of the cells in which the stone is grown
(src/stone.stet and src/cells.stet). Pictures are finer than cells, and have their own section.

1. **"A chamber receives no new bands once it loses its connection to an inlet."** A cell gets a
   band only while it has an open path to an inlet, and nothing is cut off while water still touches
   it. Water passes only between cells that share a face, and never leaves the grid or crosses a
   thin wall that was found between two cells. Finding those walls is only tested.
2. **"Each filled cell records exactly one episode and is never overwritten."** That episode is one
   of the recipe's history.
3. **"Level bands lie square to gravity, whichever way the stone is sliced."** Whenever a floor
   filled a cell, it had filled all the water that's no higher in that chamber, even if the chamber
   split as the floor rose. The way of slicing can't change the stone. That floors also look level
   in the lit pictures, at any angle, is only tested.

### The rest of the stone

These are proved too:

- Crystals grow only in chambers that were cut off, and record the episode that closed them.
- The stone's list of episodes has the recipe's order, kinds and thicknesses, and ends early only if
  no water is left. That each one then lays its coat or its floor is only tested.
- A coat doesn't fill a cell on an inlet's axis until it's thick enough to reach the axis there
  (src/channel.stet). Finding those cells and that thickness is only tested, so when an inlet seals
  isn't proved.

These are only tested:

- The cavity has the shape that the recipe gives, and fits inside the grid. Each cell lies where it
  should, and the right ones are found around a point and nearest to it.
- The distance to the nearest rock is right wherever lobes and channels meet, and a lobe that adds
  nothing to a smooth cavity changes no cell.
- A floor starts from the right height and reaches the right one, and a coat or a lining of crystals
  has its thickness. Among lumps, a coat's thickness is only approximate (see NOTES.md).
- A channel closes in the layer in which the coats reach its axis, at any `--cells`, which gives the
  rule of 12.5. A floor outside the channel doesn't change this.

### The pictures

Each point of a picture is judged by its neighbors. Those are the eight cells around it, less any
that are across a wall. In a narrow corner, where they're all rock or bands, a cell that their water
drew back into counts too, up to eight cells away.

These are proved of each point (src/matter.stet):

- It's rock exactly when it's outside the cavity, or all its neighbors are rock.
- It's a band only if a neighbor still had water in that band's episode, and a crystal only if a
  neighbor was cut off. If the nearest cell is a neighbor, and is open or holds a crystal, that cell
  alone counts.
- In a floor, its stripe goes by its height above one of that episode's starting levels. That height
  is never more than the floor's thickness.

These are only tested:

- Each cell's center is drawn as what the cell records, or where a channel closes as NOTES.md says.
- Coats leave no holes, and a floor is drawn from its own chamber's level.
- The slices lie where the options put them, are lit as described, and repeat from run to run and
  from series to series.

### A run

These are proved (src/main.stet):

- It grows one stone, from the recipe and `--cells` alone, and every picture and sheet is of that
  stone.
- If it's refused (exit code 2) once its options are read, it saves nothing, and prints nothing on
  standard output.

The ranges of a recipe and of the options are checked as they're read. These are only tested:

- An inlet is refused for missing the lobes just if its water reaches none, and an unknown name in a
  recipe is named.
- The table and the files are right, and so is the warning of slices from an earlier run.

### A sheet

These are proved of its layout (src/sheet.stet, src/layout.stet, src/nudge.stet and src/fit.stet):

- It has at least as many places as slices.
- Its scale is the one that `--scale` asks for, or else the default, and is never above the default.
  Nudges don't change the default.
- Its places, half-drops and nudges repeat from tile to tile.
- It has just the nudges that were given, in whatever order. Each slice's position is its place's
  center, plus that place's own nudge if it has one.
- Nudges that are all zero are never refused for the gap. Others are checked against the gap on
  every run.

The work around that layout is only tested: reading the options' numbers, keeping every slice that
has an outline, finding the default scale and the places' centers, measuring the gap, and drawing
each slice at its position and scale. So these are only tested too:

- The outlines keep their gap, nudged or not, and nudges that clear it are accepted. Measuring the
  outlines costs under a fiftieth of the scale.
- The sheet has no seam. Its slices are whole, unmirrored and to scale, and look as they do in their
  own pictures.
- Nudges of zero leave the pictures as they are.
