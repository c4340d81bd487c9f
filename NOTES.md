# Notes

## Open questions
- Should a coat have its exact thickness among lumps? It has on smooth walls, knobs and floors.
  Between knobs it's divided by about 1 + `lumpiness`, and in places, as where lobes meet, it falls
  to about a third. On the lumpiest walls a rare spot is up to about 40% too thick. It's left so,
  since an exact coat would change every lumpy stone.
- Should a pocket of a cell or two count as a chamber? It does now, once no face joins it to water.
  So it fills with crystal, which can show as a square-edged speck in a large picture.

## Rules that must always hold
1. A chamber gets no new bands once it has lost its connection to an inlet.
2. A chamber that still has such a connection is never cut off.
3. Each filled cell records exactly one episode, and is never overwritten.
4. Level bands lie square to gravity, whichever way the stone is sliced.
5. Crystals grow only in chambers that were cut off.
6. All the slices come from one stone: the same recipe and `--cells` give the same stone, however
   it's cut.
7. While its chamber stays connected, a floor is as deep as its episode says, measured from the
   chamber's lowest open point, wherever the inlets run and whatever came before. On a smooth, wide
   bottom its level is right to a third of a cell. Among lumps and in crevices it starts no higher
   than the center of the chamber's lowest open cell, and at most one cell lower.

## Other rules
- Water passes only between cells that share a face. A layer is at most half a cell thick, is laid
  everywhere at once, and connections are found again after each one.
- In a picture, a corner that's narrower than a cell is part of the chamber that it opens into,
  within eight cells. A gap that opens into none is sealed by the coat that closed it, or is left
  empty above a floor. A crevice with only rock in the cells around it is drawn as rock.
- Coats are thinner near an inlet's channel, and a floor can bury an inlet.
- A floor that follows a floor starts at exactly that one's level, so thin floors add up.
- A chamber has one floor level, so a higher dip gets no floor until the level reaches it. Separate
  chambers each get a floor at their own level. One that splits during a floor keeps one level.
- A lobe that water never reached stays bare, and a chamber that's still open when the history ends
  has no crystals. A small closed chamber may fill with crystals completely.
- An inlet whose radius is less than one cell is refused, and so is a spacing that would put a slice
  outside the stone, and a color with transparency.
- Slices may be thicker than their spacing, since the saw removes nothing.
- A run replaces pictures of the same name, and leaves any others in the folder.
- The summary counts cells, so a band that's much thinner than a cell may be listed as "none" and
  still be drawn.
