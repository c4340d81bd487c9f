// Where slices go on a sheet. The sheet is one tile of an endless pattern, so columns and rows go
// on past its edges in every direction, and no edge needs any special treatment.
import vectors { vec2 }
import extra/space
import ./point { Point }
import ./saw { Degrees }

pub type Count = Int where 1 <= it <= 20
pub type Gap = F64 where 0.0 <= it <= 100.0, "must be from 0 to 100 mm"
pub type Repeat = straight | half_drop

pub data Layout {
  size: Point,
  columns: Count,
  rows: Count,
  repeat: Repeat,
  spin: Degrees,
  gap: Gap,
  nudges: Map<Int, Point> = Map(),  // how far the slice in a place is moved across the paper
} where repeat is :straight or columns % 2 == 0

// A place of the endless pattern. The sheet itself has those from column 0 and row 0.
pub data Site { column: Int, row: Int }

pub fn Layout.place_count(self) -> Size { @columns * @rows }

// The number of the sheet's place that a site repeats.
pub fn Layout.place_at(self, site: Site) -> Size {
  claim result < @columns * @rows

  site.column.floor_mod(@columns) + @columns * site.row.floor_mod(@rows)
}

// Places are numbered in reading order.
pub fn Layout.site_of(self, place: Int) -> Site {
  require 0 <= place < @place_count()
  claim 0 <= result.column < @columns and 0 <= result.row < @rows
  claim result.row * @columns + result.column == place and @place_at(result) == place

  Site { column: place % @columns, row: place / @columns }
}

// How many half rows a site's center is below the top of the sheet.
fn Layout.half_rows(self, site: Site) -> Int {
  is_dropped = @repeat is :half_drop and site.column.floor_mod(2) == 1
  2 * site.row + if is_dropped { 2 } else { 1 }
}

// On any other tile, a site has the same place, at the same height on that tile, and the same
// nudge.
pub proof fn tiles_are_alike(layout: Layout, site: Site, other: Site, right: Int, down: Int) {
  require other.column == site.column + right * layout.columns
  require other.row == site.row + down * layout.rows
  claim layout.place_at(other) == layout.place_at(site)
  claim layout.half_rows(other) == layout.half_rows(site) + 2 * down * layout.rows
  claim identical(layout.nudge_at(other), layout.nudge_at(site))

  // The place goes by these two remainders alone.
  tiles_keep_remainder(site.column, other.column, right, layout.columns)
  tiles_keep_remainder(site.row, other.row, down, layout.rows)
}

proof fn tiles_keep_remainder(from: Int, to: Int, tiles: Int, count: Count) {
  require to == from + tiles * count
  claim to.floor_mod(count) == from.floor_mod(count)
}

pub fn Layout.place_size(self) -> Point { @size / vec2(F64(@columns), F64(@rows)) }

pub fn Layout.center(self, site: Site) -> Point {
  vec2(F64(site.column) + 0.5, F64(@half_rows(site)) / 2.0) * @place_size()
}

pub fn Layout.nudge_at(self, site: Site) -> Point { @nudges.get(@place_at(site)) else Point.zero() }

// Where the middle of a site's slice goes.
pub fn Layout.middle(self, site: Site) -> Point {
  // A slice moves by its own place's nudge, and by no other's.
  claim if @nudges.get(@place_at(site)) is some(offset) {
    identical(result, @without_nudges().center(site) + offset)
  } else {
    identical(result, @without_nudges().center(site) + Point.zero())
  }

  @center(site) + @nudge_at(site)
}

// The farthest that any slice is nudged up or down.
pub fn Layout.largest_vertical_nudge(self) -> F64 {
  @nudges.map((_, offset) => offset.y.abs()).max() else 0.0
}

pub fn Layout.without_nudges(self) -> Layout { Layout { ..self, nudges: Map() } }

// Which way the right of a site's slice points. As y points down, a positive spin is clockwise.
pub fn Layout.heading(self, site: Site) -> Point {
  space.direction_from_degrees<F64>(F64(@place_at(site)) * @spin)
}

// Which of so many slices is at a site. They fill the places in order, and then start over.
pub fn Layout.slice_at(self, site: Site, slice_count: Size) -> Size {
  require slice_count > 0
  claim result < slice_count
  claim if @place_at(site) < slice_count { result == @place_at(site) }

  @place_at(site) % slice_count
}

// Rounds a count of pixels, rows or tiles, which may be negative.
pub fn round_down(count: F64) -> Int { count.floor().to_int() else panic("lengths are bounded") }
