# Notes

## Rules that must always hold
1. A chamber gets no new bands once it has lost its connection to an inlet, and it's never cut off
   while it still has one.
2. Each filled cell records exactly one episode, and is never overwritten.
3. Level bands lie square to gravity, whichever way the stone is sliced.
4. Crystals grow only in chambers that were cut off.
5. All the slices come from one stone: the same recipe and `--cells` give the same stone, however
   it's cut.
6. While its chamber stays connected, a floor is as deep as its episode says, measured from the
   chamber's lowest open point, wherever the inlets run and whatever came before. On a smooth, wide
   bottom its level is right to a third of a cell. Among lumps and in crevices it starts no higher
   than the center of the chamber's lowest open cell, and at most one cell lower.
7. A coat grows only from rock, bands or floors that are really there. So a lobe that adds nothing
   to a smooth cavity doesn't change the table.
8. Water runs along an inlet's channel until the layer in which the coats reach its axis, and that
   layer closes it, at every `--cells` that's accepted. With `from` at or beyond the wall, and no
   floor in the channel, that's when the coats add up to 12.5 times its radius.
9. No two outlines on a sheet overlap or come closer than the gap, even when sheets are tiled. A
   slice's own repeats count too.
10. Tiled sheets have no seam, and each slice is whole, unmirrored and at the printed scale.
11. A nudge moves its own slice exactly as far as was asked, and changes nothing else: no other
    slice, and not the scale. So nudges of zero give the same pictures as none.

## Other rules

### Water and coats
- A wall between lobes or inlets stops water however thin it is, so lobes that only touch aren't
  joined. A knob that holds no cell's center doesn't stop it.
- A layer is at most half a cell thick, is laid everywhere at once, and connections are found again
  after each one.
- A coat has its exact thickness on smooth walls, knobs and floors. Among lumps it's approximate,
  which gives the scallops: between knobs it's divided by about 1 + `lumpiness`. On the lumpiest
  walls it falls to a quarter in places, and a rare spot is up to about 40% too thick.
- A small closed chamber may fill with crystals completely. A pocket of a cell or two is such a
  chamber, once no face joins it to water, and can show as a square-edged speck in a large picture.

### Floors
- A floor that follows a floor starts at exactly that one's level, so thin floors add up.
- A chamber has one floor level, so a higher dip gets no floor until the level reaches it. Separate
  chambers each get a floor at their own level.
- A floor that has come into a channel counts by its level all along it. Coats grow from that level
  too, so they reach the axis sooner. At `from` that seals the inlet, even if the floor laid nothing
  there. Farther on, rule 1 comes first: water passes over them until the gap above closes.

### Channels
- Coats are thinner near a channel, and grow at 0.08 of their usual pace on its axis.
- The wall is where the rock is. A `from` that another channel surrounds is inside the wall, so its
  inlet goes by its distance from rock.
- A channel closes at the place where the coats reach its axis, all the way across. What lies
  between there and `from` keeps its water. A cell that two axes pass through stays open until the
  coats have reached both.
- An opening in a channel's side, into a lobe or another channel, closes from its rim as any neck
  does. Among lumps, a coat on a thin rim can be two or three times too thick in a rare spot.

### Pictures
- A gap that's narrower than a cell, and opens into no chamber, is sealed by the coat that closed
  it, or is left empty above a floor.
- A cell along an axis may count as open though its center is drawn as a band. One at the place
  where a channel closes may count as a band though the coat is just short of its center. That
  center is drawn as any point between cells is: as the later band, the crystal or the hollow of a
  chamber beside it.
- Slices may be thicker than their spacing, since the saw removes nothing. A `--thickness` that's
  more than the stone's depth and its margins counts as just that.
- The front eighth of a backlit slice counts for half. That keeps bands crisp, and lets rock at the
  back pass more light than it would.
- Only a thin rind of rock is kept, so a pillar of rock between lobes can have a hole in it.

### Sheets
- A sheet's sides, `--dpi`, `--spin` and `--gap` may have fractions. Half a pixel is rounded up.
- An outline includes every speck of rind on the face, even one beyond the frame of the slice's own
  picture. So a speck can move a slice's middle, lower the scale, or take a place by itself. Only
  one under about a millionth of the stone's length may be missed.
- A slice may be larger than its place, or than the sheet, if its pieces pass between the others.
  The gap doesn't apply between its own pieces.
- The lamp turns with a slice, so its hollows are shaded as in its own picture. The paper doesn't
  tint a backlit slice.
- A pixel that an outline's edge crosses is a blend of the slice and the paper. The gap is between
  the outlines themselves, so such a pixel may reach into it.
- Nudges are judged all together, by where the slices end up, and only at the sheet's own scale. So
  two slices may swap places.

### Refusals and files
- An inlet whose radius is less than one cell is refused, and so is a spacing that would put a slice
  outside the stone, and a color with transparency.
- An inlet reaches a lobe if its water gets to a cell whose center is in one. So one that barely
  grazes a lobe may be refused at some `--cells`, and accepted at others.
- An unknown name in a recipe is refused, and named with its line. A very long one is cut short.
- Only a file or a link with a name that a run could write, from `slice-001` to `slice-999`, counts
  as left from an earlier run. If the folder can't be listed, a line says so, with exit code 0.
