// How large the slices on a sheet can be, and whether they still fit once they're nudged.
//
// A scale may fit though a smaller one doesn't, once one piece has passed another. So this looks
// for the first percent at which two outlines clash, which means that they aren't over a gap apart.
import parallel
import vectors { vec2 }
import ./layout { Layout, Site, round_down }
import ./outline { Outline, Patch }
import ./point { Point }

const most_percent = 10_000

pub type Percent = Int where 1 <= it <= most_percent

// The places are searched in this many batches at once.
const batch_count = 8

// An outline, as it's turned on the sheet.
data Turned { shape: read Outline, heading: Point }

// Two outlines, and the way across the paper from the first one's middle to the second's.
data Pair { first: Turned, second: Turned, apart: Point, gap: F64 }

// What a search has found out about part of an outline. Most patches that may hold some of it turn
// out not to, and without this record each would be searched again for every patch that it faces.
data Cover {
  patch: Patch?,            // around all the parts, or none once it's known to be empty
  parts: List<Cover> = [],  // It has none until it's divided.
}

// The scale that's reached by rising from 1% until the next would clash, or none if 1% does.
pub fn largest_scale(plan: Layout, shapes: [Outline]) -> Percent? {
  require plan.nudges.is_empty()  // The search finds a slice's neighbors by the grid.

  widest = outline.largest_radius(shapes)
  clash = parallel.fold(
    plan.place_count(),
    batch_count,
    most_percent + 1,
    (edit limit, place) => {
      limit = first_clash_at(plan, shapes, plan.site_of(place), widest, limit)
    },
    (edit limit, take other) => { limit = min(limit, other) },
  )

  Percent.of(clash - 1)
}

fn Turned.new(plan: Layout, shapes: [Outline], site: Site) -> Turned {
  Turned { shape: shapes[plan.slice_at(site, shapes.size)], heading: plan.heading(site) }
}

// The first percent at which a site's slice clashes with one below it or in a later column, on any
// tile, or `limit` if that's less. The nearest come first, as each clash puts others out of reach.
fn first_clash_at(plan: Layout, shapes: [Outline], site: Site, widest: F64, limit: Int) -> Int {
  Point { x: width, y: height } = plan.place_size()
  growth = (Turned(plan, shapes, site).shape.box.radius() + widest) / 100.0
  var clash = limit, columns = 0
  while clash > 1 and F64(columns) * width <= plan.gap + growth * F64(clash) {
    var rows = if columns == 0 { 1 } else { 0 }
    while clash > 1 and (F64(rows.abs()) - 0.5) * height <= plan.gap + growth * F64(clash) {
      other = Site { column: site.column + columns, row: site.row + rows }
      clash = Pair(plan, shapes, site, other).first_clash(1, clash)

      // In a later column, the rows go 0, 1, -1, 2, -2 and so on.
      rows = if columns > 0 and rows > 0 { -rows } else { rows.abs() + 1 }
    }

    columns += 1
  }

  clash
}

// The first two places whose slices the nudges make clash, at a scale that fits without them.
pub fn crowded_places(plan: Layout, shapes: [Outline], scale: Percent) -> (Int, Int)? {
  // Nudges of zero never spoil a sheet, however tight it is.
  claim if (every _, offset in plan.nudges { offset == Point.zero() }) { result is none }

  for first in 0..plan.place_count() {
    for second in first + 1..plan.place_count() {
      (site, other) = (plan.site_of(first), plan.site_of(second))

      // Slices that move alike stay as far apart as they were, as a slice and its own repeats do.
      if plan.nudge_at(site) == plan.nudge_at(other) { continue }
      if clashes_on_any_tile(plan, shapes, site, other, scale) { return (first, second) }
    }
  }

  none
}

// Whether a site's slice clashes with another's, or with any repeat of it, at just this scale.
fn clashes_on_any_tile(
  plan: Layout,
  shapes: [Outline],
  site: Site,
  other: Site,
  scale: Percent,
) -> Bool {
  pair = Pair(plan, shapes, site, other)
  radii = pair.first.shape.box.radius() + pair.second.shape.box.radius()
  reach = vec2(1.0, 1.0) * (radii * F64(scale) / 100.0 + plan.gap)
  (low, high) = ((-reach - pair.apart) / plan.size, (reach - pair.apart) / plan.size)
  for right in round_down(low.x)..=round_down(high.x) {
    for down in round_down(low.y)..=round_down(high.y) {
      repeat = Site {
        column: other.column + right * plan.columns,
        row: other.row + down * plan.rows,
      }

      if Pair(plan, shapes, site, repeat).first_clash(scale, scale + 1) == scale { return true }
    }
  }

  false
}

fn Pair.new(plan: Layout, shapes: [Outline], first: Site, second: Site) -> Pair {
  Pair {
    first: Turned(plan, shapes, first),
    second: Turned(plan, shapes, second),
    apart: plan.middle(second) - plan.middle(first),
    gap: plan.gap,
  }
}

fn Pair.swapped(self) -> Pair {
  Pair { first: @second, second: @first, apart: -@apart, gap: @gap }
}

// The first percent from `lowest` on at which the two clash, or `limit` if that's less.
fn Pair.first_clash(self, lowest: Int, limit: Int) -> Int {
  var first = Cover { patch: @first.shape.box }, second = Cover { patch: @second.shape.box }
  @search(edit first, edit second, lowest, limit)
}

// The same for a part of each. Patches that are too small to divide are taken to clash, so no error
// comes out of the gap.
fn Pair.search(self, edit first: Cover, edit second: Cover, lowest: Int, limit: Int) -> Int {
  (some(own), some(facing)) = (first.patch, second.patch) else return limit
  if own.radius() < facing.radius() {
    return @swapped().search(edit second, edit first, lowest, limit)
  }

  percent = @first_approach(own, facing, lowest, limit) else return limit
  if not @first.shape.can_divide(own) { return percent }
  if first.parts.is_empty() {
    @first.shape.divide(own, half => first.parts.push(Cover { patch: half }))
  }

  var clash = limit
  first.parts.sort_by(
    part => @between(part.patch else panic("empty parts are dropped"), facing, percent).length()
  )
  for edit part in first.parts { clash = @search(edit part, edit second, percent, clash) }
  first.shrink()
  clash
}

fn Cover.shrink(edit self) {
  @parts.retain(part => part.patch is not none)
  @patch = none
  for part in @parts {
    @patch = part.patch.map(patch => patch.union(@patch else patch))
  }
}

// How far the second patch moves on the paper with each percent, as seen from the first.
fn Pair.drift(self, first: Patch, second: Patch) -> Point {
  (second.center.rotate(@second.heading) - first.center.rotate(@first.heading)) / 100.0
}

// The way across the paper from the first patch's center to the second's.
fn Pair.between(self, first: Patch, second: Patch, percent: Int) -> Point {
  @apart + @drift(first, second) * F64(percent)
}

// The first percent in `lowest..limit` at which the circles around two patches clash.
fn Pair.first_approach(self, first: Patch, second: Patch, lowest: Int, limit: Int) -> Int? {
  growth = (first.radius() + second.radius()) / 100.0
  var percent = lowest
  while percent < limit {
    between = @between(first, second, percent)
    room = between.length() - growth * F64(percent) - @gap
    if room <= 0.0 { return percent }

    // The room is a convex function of the scale, so it will never shrink faster than it does here.
    shrinking = growth - @drift(first, second).dot(between) / between.length()
    if shrinking * F64(limit - percent) < room { break }
    percent += (room / shrinking).ceil().to_int() else panic("that's within the limit")
  }

  none
}
