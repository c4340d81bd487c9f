# Notes

## Open questions
- Has a floor "come into a channel" if it's only in the part that's inside a lobe? It's taken to
  have: a channel is all that's within the radius of the axis, as far as `to`. Such a floor counts
  by its level all along the channel, as the ticket asks. So it can seal a level or falling inlet
  early, though it lays nothing at `from`.

## Rules that must always hold
1. A chamber gets no new bands once it has lost its connection to an inlet.
2. A chamber that still has such a connection is never cut off.
3. Each filled cell records exactly one episode, and is never overwritten.
4. Level bands lie square to gravity, whichever way the stone is sliced.
5. Crystals grow only in chambers that were cut off.
6. All the slices come from one stone: the same recipe and `--cells` give the same stone, however
   it's cut.
7. While its chamber stays connected, a floor is as deep as its episode says, measured from the
   chamber's lowest open point, wherever the inlets run and whatever came before. On a smooth, wide
   bottom its level is right to a third of a cell. Among lumps and in crevices it starts no higher
   than the center of the chamber's lowest open cell, and at most one cell lower.
8. Coats close an inlet's channel in the layer in which they reach its axis, at every `--cells`
   that's accepted. Until then, water runs along it.
9. No two outlines on a sheet overlap or come closer than the gap, even when sheets are tiled. A
   slice's own repeats count too.
10. Tiled sheets have no seam.
11. Every slice on a sheet comes from the one stone, whole, unmirrored and at the printed scale.
12. On a saved sheet, each nudged slice is exactly where it was asked to be, and no other has moved.
13. A run whose nudges are all zero gives the same pictures as one without `--nudge`.
14. Nudging never changes the scale. The default is the one that the sheet has without nudges.
15. A coat grows only from rock, bands or floors that are really there. So a lobe that adds nothing
    to a smooth cavity doesn't change the table.
16. With `from` at or beyond the wall, and no floor in its channel, an inlet seals when the coats
    add up to 12.5 times its radius.

## Other rules
- Water passes only between cells that share a face. A wall between lobes or inlets stops it however
  thin it is, so lobes that only touch aren't joined. A knob that holds no cell's center doesn't.
- A layer is at most half a cell thick, is laid everywhere at once, and connections are found again
  after each one.
- In a picture, a corner that's narrower than a cell is part of the chamber that it opens into,
  within eight cells. A gap that opens into none is sealed by the coat that closed it, or is left
  empty above a floor. A crevice with only rock in the cells around it is drawn as rock.
- A pocket of a cell or two is a chamber, once no face joins it to water. It fills with crystal,
  which can show as a square-edged speck in a large picture.
- A coat has its exact thickness on smooth walls, knobs and floors. Among lumps it's approximate,
  which gives the scallops: between knobs it's divided by about 1 + `lumpiness`. On the lumpiest
  walls it falls to a quarter in places, and a rare spot is up to about 40% too thick.
- An opening in a channel's side, into a lobe or another channel, closes from its rim as any neck
  does. Among lumps, a coat on a thin rim can be two or three times too thick in a rare spot.
- Coats are thinner near an inlet's channel, and grow at 0.08 of their usual pace on its axis.
- The wall is where the rock is. A `from` that another channel surrounds is inside the wall, so its
  inlet lasts until the coats add up to 12.5 times its distance from rock.
- A channel closes at the place where the coats reach its axis, all the way across. What lies
  between there and `from` keeps its water.
- A cell along an axis may count as open though its center is drawn as a band. One at the place
  where a channel closes may count as a band though the coat is just short of its center. That
  center is drawn as any point between cells is: as the later band, the crystal or the hollow of a
  chamber beside it.
- A cell that two axes pass through stays open until the coats have reached both.
- A floor buries an inlet once it covers `from`, which it judges by the center of the nearest cell.
  It fills the other cells of a channel by their centers too.
- A floor that lays nothing in a channel doesn't change when that inlet seals. That goes for a
  `from` inside a lobe too, even if the floor is nearer to it than the wall is.
- Coats also grow from a floor that has come into a channel, so they reach the axis sooner. At
  `from` that seals the inlet. Farther on, rule 2 comes first: water passes over them until the gap
  above closes, as any neck does.
- A floor that follows a floor starts at exactly that one's level, so thin floors add up.
- A chamber has one floor level, so a higher dip gets no floor until the level reaches it. Separate
  chambers each get a floor at their own level. One that splits during a floor keeps one level.
- A lobe that water never reached stays bare, and a chamber that's still open when the history ends
  has no crystals. A small closed chamber may fill with crystals completely.
- An inlet whose radius is less than one cell is refused, and so is a spacing that would put a slice
  outside the stone, and a color with transparency.
- An inlet reaches a lobe if its water gets to a cell whose center is in one. So one that barely
  grazes a lobe may be refused at some `--cells`, and accepted at others.
- An unknown name in a recipe is refused, and named with its line. A very long one is cut short.
- Slices may be thicker than their spacing, since the saw removes nothing. A `--thickness` that's
  more than the stone's depth and its margins counts as just that.
- The front eighth of a backlit slice counts for half. That keeps bands crisp, and lets rock at the
  back pass more light than it would.
- Only a thin rind of rock is kept, so a pillar of rock between lobes can have a hole in it.
- A run replaces pictures of the same name, and leaves any others in the folder.
- Only a file or a link with a name that a run could write, from `slice-001` to `slice-999`, counts
  as left from an earlier run. If the folder can't be listed, a line says so, with exit code 0.
- The summary counts cells, so a band that's much thinner than a cell may be listed as "none" and
  still be drawn.
- A sheet's sides, `--dpi`, `--spin` and `--gap` may have fractions. Half a pixel is rounded up.
- An outline includes every speck of rind on the face, even one beyond the frame of the slice's own
  picture. So a speck can move a slice's middle, lower the scale, or take a place by itself. Only
  one under about a millionth of the stone's length may be missed.
- A slice may be larger than its place, or than the sheet, if its pieces pass between the others.
  The gap doesn't apply between its own pieces.
- The lamp turns with a slice, so its hollows are shaded as in its own picture. The paper doesn't
  tint a backlit slice.
- A pixel that an outline's edge crosses is a blend of the slice and the paper. The gap is between
  the outlines themselves, so such a pixel may reach into it.
- Nudges are judged all together, by where the slices end up, and only at the sheet's own scale. So
  two slices may swap places, and a smaller `--scale` usually leaves more room to nudge.
- `--scale` can't be more than the default, even if the nudges would make room for it.
