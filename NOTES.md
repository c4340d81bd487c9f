# Notes

## Open questions
- The spec doesn't say how a cavity, its inlets or a history are given. They're one JSON file.
- Does each dip in a chamber get a floor of its own? Here a chamber has one level, which rises from
  its lowest point, so a higher dip gets no floor until the level reaches it.
- Which episode does a crystal belong to? Here it's the one during which its chamber was cut off.

## Rules that must always hold
1. A chamber gets no new bands once it has lost its connection to an inlet.
2. A chamber that still has such a connection is never cut off.
3. Each filled cell records exactly one episode, and is never overwritten.
4. Level bands lie square to gravity, whichever way the stone is sliced.
5. Crystals grow only in chambers that were cut off.
6. All the slices come from one stone: the same recipe gives the same stone, however it's cut.
