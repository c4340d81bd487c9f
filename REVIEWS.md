# Reviews

## 2027-01-08, at 33029a8

One bug, in when an inlet seals. None in sheets or nudges.

### Bug: a floor that never enters an inlet's channel makes it seal early

    {
      "lobes": [{ "center": [0, 0, 0], "radius": 60 }],
      "lumpiness": 0,
      "inlets": [{ "from": [-70, 0, -25], "to": [0, 0, 15], "radius": 2 }],
      "history": [
        { "thickness": 5, "color": "firebrick" },
        { "water": "quiet", "thickness": 28.8, "color": "lime" },
        { "thickness": 17, "color": "steelblue" }
      ]
    }

Run it with `--slices 1 --size 20` for the table, or `--slices 1 --size 3500 --thickness 0.01` to
see the channel.

**The right answer:** nothing is cut off, and there are no crystals. README.md says that the inlet
seals when the coats add up to 12.5 times its radius, or 25 mm, and that floors don't count unless
one has come into the channel. These coats add up to 22 mm. The floor's level is z = -26.2. That's
within the channel's first radius of `from`, but the first coat has already filled it up to about
-26.05. The large picture has no floor in the channel, or in the funnel where it meets the lobe.

**What it did:** the third episode cuts off 20.7% of the cavity, and lines it with crystals. With
that episode split into 1 mm coats, the inlet seals in the 21st millimeter of coats, not the 25th.
With a floor of 28.6 it seals in the 23rd, and with 28.3 or 27 in the 25th. That's the same at
`--cells` 100, 160 and 240. With a floor of 28, the recipe above leaves 18.2% open, as it should.
Only a narrow range of levels does this, here about half a millimeter.

### For the owner to decide

NOTES.md allows each of these, but they could spoil a paper.

- **A speck of rind shrinks and shifts a slice, with no warning.** Take smooth lobes of radius 25 at
  [0, 0, 0], 12 at [22, 12, 0] and 10 at [38, 11, 0], and an inlet of radius 2 from [0, 0, 25] to
  [0, 0, 12]. With `--cells 80 --slices 1 --sheet 100x100 --grid 1x1`, the saw grazes the third
  lobe's rind, and leaves a speck of about 1 mm that prints like dirt. The scale is 152%, and the
  slice is 8 mm off center. With that lobe at y = 11.1 there's no speck, and the scale is 180%.
- **A folder can end up with slices of two stones.** Save five slices of carnelian, and then three
  of blue lace in the same folder. Slices 4 and 5 are still carnelian, and nothing says so.
- **A small nudge may be refused at the default scale,** where the tightest slices have no room to
  spare. On README.md's 150x100 sheet, `--nudge 3:2,0` is. This is the open question in NOTES.md.

### What else was tried, with no fault found

- 622 random sheets, with half-drops, spins and gaps from 0. Nudging every place alike moved both
  pictures by exactly that, byte for byte. In 1135 accepted single nudges, wherever the gap was 2 mm
  or more, no pixel was lost or moved by any other distance.
- 25 nudges, each taken to the edge of refusal, some across the sheet's edge. The gap in the picture
  was the one asked for, to a pixel.
- 157 stones with one to three slanting inlets and no floor. Each sealed in the right 0.25 mm coat.
- 5300 extreme recipes and options, of which 2338 were accepted. None crashed or took over 8 s.
  Nor were 300 episodes, a 10000 mm coat, or 400 slices in 400 places unduly slow.
- By eye: repeated and nested lobes and inlets, inlets from below, of no length and right through,
  and floors that split a chamber. A neck and a floor just below `from` gave much the same table at
  `--cells` from 50 to 160. A pillar's hole and a thin floor's "none" are as NOTES.md says.
- Odd numbers and forms in the options, recipes that are cut short, doubled or piped in, links,
  folders that can't be used, and four runs at once into one folder.

Not rerun: the largest picture, the largest sheet and `--cells 400`.
