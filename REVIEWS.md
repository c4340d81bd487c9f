# Reviews

## 2027-01-08, at 33029a8

One bug, in when an inlet seals. None in sheets or nudges.

### Bug: a floor that never enters an inlet's channel makes it seal early

    {
      "lobes": [{ "center": [0, 0, 0], "radius": 60 }],
      "lumpiness": 0,
      "inlets": [{ "from": [-70, 0, -25], "to": [0, 0, 15], "radius": 2 }],
      "history": [
        { "thickness": 5, "color": "firebrick" },
        { "water": "quiet", "thickness": 28.8, "color": "lime" },
        { "thickness": 17, "color": "steelblue" }
      ]
    }

Run it with `--slices 1 --size 20` for the table, or `--slices 1 --size 3500 --thickness 0.01` to
see the channel.

**The right answer:** nothing is cut off, and there are no crystals. README.md says that the inlet
seals when the coats add up to 12.5 times its radius, or 25 mm, and that floors don't count unless
one has come into the channel. These coats add up to 22 mm. The floor's level is z = -26.2. That's
within the channel's first radius of `from`, but the first coat has already filled it up to about
-26.05. The large picture has no floor in the channel, or in the funnel where it meets the lobe.

**What it did:** the third episode cuts off 20.7% of the cavity, and lines it with crystals. With
that episode split into 1 mm coats, the inlet seals in the 21st millimeter of coats, not the 25th.
With a floor of 28.6 it seals in the 23rd, and with 28.3 or 27 in the 25th. That's the same at
`--cells` 100, 160 and 240. With a floor of 28, the recipe above leaves 18.2% open, as it should.
Only a narrow range of levels does this, here about half a millimeter.

### For the owner to decide

NOTES.md allows each of these, but they could spoil a paper.

- **A speck of rind shrinks and shifts a slice, with no warning.** Take smooth lobes of radius 25 at
  [0, 0, 0], 12 at [22, 12, 0] and 10 at [38, 11, 0], and an inlet of radius 2 from [0, 0, 25] to
  [0, 0, 12]. With `--cells 80 --slices 1 --sheet 100x100 --grid 1x1`, the saw grazes the third
  lobe's rind, and leaves a speck of about 1 mm that prints like dirt. The scale is 152%, and the
  slice is 8 mm off center. With that lobe at y = 11.1 there's no speck, and the scale is 180%.
- **A folder can end up with slices of two stones.** Save five slices of carnelian, and then three
  of blue lace in the same folder. Slices 4 and 5 are still carnelian, and nothing says so.
- **A small nudge may be refused at the default scale,** where the tightest slices have no room to
  spare. On README.md's 150x100 sheet, `--nudge 3:2,0` is. This is the open question in NOTES.md.

### What else was tried, with no fault found

- 622 random sheets, with half-drops, spins and gaps from 0. Nudging every place alike moved both
  pictures by exactly that, byte for byte. In 1135 accepted single nudges, wherever the gap was 2 mm
  or more, no pixel was lost or moved by any other distance.
- 25 nudges, each taken to the edge of refusal, some across the sheet's edge. The gap in the picture
  was the one asked for, to a pixel.
- 157 stones with one to three slanting inlets and no floor. Each sealed in the right 0.25 mm coat.
- 5300 extreme recipes and options, of which 2338 were accepted. None crashed or took over 8 s.
  Nor were 300 episodes, a 10000 mm coat, or 400 slices in 400 places unduly slow.
- By eye: repeated and nested lobes and inlets, inlets from below, of no length and right through,
  and floors that split a chamber. A neck and a floor just below `from` gave much the same table at
  `--cells` from 50 to 160. A pillar's hole and a thin floor's "none" are as NOTES.md says.
- Odd numbers and forms in the options, recipes that are cut short, doubled or piped in, links,
  folders that can't be used, and four runs at once into one folder.

Not rerun: the largest picture, the largest sheet and `--cells 400`.

## 2027-01-08, a second review, at a9e916d

One more bug, where a channel's side opens into a lobe or another channel. The code hasn't changed
since the review above, so its bug is still open too.

### Bug: a coat grows across an opening in a channel's side, and cuts a chamber off early

    {
      "lobes": [{ "center": [0, 0, 0], "radius": 25 }, { "center": [22, 0, 45], "radius": 15 }],
      "lumpiness": 0,
      "inlets": [{ "from": [0, 0, 65], "to": [0, 0, 10], "radius": 8 }],
      "history": [{ "thickness": 3, "color": "firebrick" }]
    }

Run it with `--slices 1 --thickness 0.01`. On its way to the first lobe, the channel breaks into the
second, through an opening that's 6.4 mm wide and 10.8 mm tall. A coat of 0.01 shows it bare.

**The right answer:** nothing is cut off, and there are no crystals. The opening's middle is 3.18 mm
from the nearest rock, so even a full 3 mm coat wouldn't reach it. And NOTES.md says that coats are
thinner near a channel, which here makes this one about 1.1 mm. Rule 2 says that a chamber that's
still connected is never cut off.

**What it did:** the coat spans the opening, where there's no wall for it to grow on. The second
lobe, 10.7% of the cavity, is cut off and lined with crystals. It's cut off at `--cells` 100, 160
and 240.

- **The same cavity gives two stones.** Add a lobe of radius 8 at [0, 0, 45], which lies wholly
  within the channel. The bare cavity's picture is the same, but now nothing is cut off. In coats of
  0.25 mm, the opening closes after 7.5 mm with that lobe, and after 2.25 mm without it.
- **An inlet of the usual width does it too.** Move the second lobe to [16, 0, 42], and give the
  inlet a radius of 2 and a `from` of [0, 0, 55]. The lobe is cut off after 2 mm of coats, or after
  4.25 mm with a lobe of radius 2 within the channel at [0, 0, 42]. A 2.5 mm coat cuts off 11.8% or
  nothing, even at `--cells 400`.
- **So do two channels that overlap.** With the first lobe alone, run inlets of radius 3 from z = 45
  down to z = 10, at x = -2.9 and x = 2.9. A 0.5 mm coat puts a partition right across the slot
  between them, which is 1.5 mm wide.

### For the owner to decide

- **A buried inlet goes on thinning the coats, and can keep a chamber from getting crystals.**
  NOTES.md allows this, since it doesn't say that the channel has to be running. Take smooth lobes
  of radius 25 at [0, 0, 0] and 15 at [0, 0, -38], and an inlet of radius 2 from [0, 0, 27] to
  [0, 0, 10]. After a 4 mm floor, a 14 mm coat closes the neck in its 6th millimeter, and the lower
  lobe gets crystals. Now add an inlet of radius 2 from [0, 0, -55] to [0, 0, -10], and make the
  floor 8 mm, which gives the same level and buries that inlet before any coat. The bands still
  funnel toward it, the neck stays open, and there are no crystals.

### What else was tried, with no fault found

- 200 random smooth stones at `--cells 64`, with two to five lobes, one to three inlets, and floors
  among the coats. Each episode's shares were the same with the lobes or the inlets in reverse
  order, with the stone mirrored, given a quarter turn, moved 9000 mm or made ten times as large,
  and with the last two episodes left off. Splitting each episode in two moved no share by over 1.7%
  of the cavity.
- By eye: rings, rows, slabs and heaps of 12 to 100 lobes, smooth and lumpy, none of which took over
  21 s for a small slice. Small lobes among a large one's knobs, floors and coats by turns in two
  basins, crystals of 0.01 and 14 mm, and 40 mm slices of a bare lobe and of one with only crystals.
- 24 forms of a CSS color, in a recipe and for `--paper`. Recipes with a byte order mark, in UTF-16,
  or with a repeated, misspelled or null key. Options before and between the two names.
- The widest `--spacing` that's accepted left no slice blank, in both samples at three angles.
- 40 runs that were killed on the way left no picture cut short, though six left a hidden
  `.saving~` file. A save that failed partway exited with 3, and kept the earlier picture.
- The largest inputs, which the review above left out, on four cores:

  | Run | Seconds | GB |
  |-|-|-|
  | Carnelian at `--size 10000`, one slice | 280 | 3.0 |
  | Carnelian on a sheet of 10000x10000 pixels, 400 slices in 400 places | 158 | 4.5 |
  | Carnelian at `--cells 400`, 999 small slices | 63 | 1.8 |
  | One round lobe at `--cells 400`, a little over README.md's "a minute or two" | 153 | 3.6 |
