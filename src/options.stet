// The command line. The comments on Options and its fields are what --help prints.
import cli
import colors { Color }
import ./cavity { Detail }
import ./dimensions { Dpi, GridSize, SheetSize }
import ./fit { Percent }
import ./layout { Gap, Repeat }
import ./nudge { Nudge }
import ./recipe { Length }
import ./saw { Cuts, Degrees, Pixels, SliceCount }

// Grows the agate that a JSON recipe describes, and saves pictures of its slices in a folder.
pub data Options {
  recipe: cli.File,
  folder: cli.File,
  slices: SliceCount = 5,  // how many slices to cut
  turn: Degrees = 0.0,  // turn the saw about the vertical
  tilt: Degrees = 0.0,  // 0 cuts upright slices, and 90 flat ones
  spacing: Length?,  // from one slice to the next (default: spread through the stone)
  thickness: Length = 2.0,  // of each slice
  size: Pixels?,  // of a picture's longer side (default: 1200)
  cells: Detail = 160,  // how many cells span the cavity's longest side
  sheet: SheetSize?,  // lay the slices out on a seamless sheet of this many millimeters
  dpi: Dpi?,  // of the sheet (default: 300)
  grid: GridSize?,  // of places on the sheet (default: 4x6)
  repeat: Repeat?,  // a half-drop lowers every second column (default: straight)
  spin: Degrees?,  // turn each place this much farther clockwise than the last (default: 0)
  gap: Gap?,  // the least paper between slices (default: 3)
  paper: Color?,  // the sheet's color (default: white)
  scale: Percent?,  // of life size (default: the largest that fits)
  nudges: List<Nudge>,  // move the slice in a place, counted from 0, by so many millimeters
}

pub Options is cli.Cli {
  recipe as "RECIPE"
  folder as "FOLDER"
  turn as "--turn DEGREES"
  tilt as "--tilt DEGREES"
  spacing as "--spacing MM"
  thickness as "--thickness MM"
  size as "--size PIXELS"
  sheet as "--sheet WxH"
  dpi as "--dpi N"
  grid as "--grid CxR"
  repeat as "--repeat"
  spin as "--spin DEGREES"
  gap as "--gap MM"
  paper as "--paper COLOR"
  scale as "--scale PERCENT"
  nudges as "--nudge PLACE:RIGHT,DOWN"
}

pub fn Options.cuts(self) -> Cuts {
  Options { turn, tilt, spacing, thickness, .. } = self
  Cuts { count: @slices, turn, tilt, spacing, thickness, size: @size else 1200 }
}
