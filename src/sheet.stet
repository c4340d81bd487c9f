// Lays a stone's slices out on a sheet that tiles, and draws it in both lights.
import colors { Color }
import parallel
import shading
import vectors { vec2 }
import ./fit { Percent }
import ./layout { Layout, Site, round_down }
import ./light { Exposure, Photos, Scene }
import ./outline { Outline }
import ./point { Point }
import ./saw { Pixels, Slice }
import ./stone { Stone }

pub data Request {
  plan: Layout,
  width: Pixels,
  height: Pixels,
  paper: Color,
  scale: Percent?,  // Without one, the slices are as large as they can be.
}

pub type Refusal =
  | no_outlines
  | too_few_places(slice_count: Int)
  | nothing_fits
  | too_large(largest: Percent)
  | crowded(places: (Int, Int), scale: Percent)

pub type Sheet {
  pub readonly stone: read Stone,
  pub readonly request: Request,
  shapes: List<Outline>,
  scale: Percent,
}
  // Every slice has a place.
  claim 1 <= @shapes.size <= @request.plan.columns * @request.plan.rows

pub fn arrange(stone: Stone, slices: [Slice], request: Request) -> Sheet {
  from stone
  claim if succeeds {
    identical(result.stone, stone) and identical(result.request, request)
  }

  // The scale is the one that was asked for, or else the default, and is never above the default.
  // That's the default of the sheet without its nudges.
  claim if succeeds {
    fit.largest_scale(request.plan.without_nudges(), result.shapes) is some(largest)
      and result.scale == (request.scale else largest)
      and result.scale <= largest
  }

  // The nudges have passed the check of the gap, at the scale that's drawn.
  claim if succeeds {
    fit.crowded_places(request.plan, result.shapes, result.scale) is none
  }

  claim if fails :crowded(_, _) {
    any _, offset in request.plan.nudges { offset != Point.zero() }
  }

  shapes = parallel.map(slices, slice => outline.measure(stone, slice)).filter_map(shape => shape)
  if shapes.is_empty() { fail Refusal.no_outlines }
  if shapes.size > request.plan.place_count() { fail Refusal.too_few_places(shapes.size) }

  largest = fit.largest_scale(request.plan.without_nudges(), shapes) else fail Refusal.nothing_fits
  scale = request.scale else largest
  if scale > largest { fail Refusal.too_large(largest) }

  // Neither a nudge nor the scale may give way to keep the gap.
  if fit.crowded_places(request.plan, shapes, scale) is some(places) {
    fail Refusal.crowded(places, scale)
  }

  Sheet { stone, request, shapes, scale }
}

pub fn Sheet.describe(self) -> Text {
  "pixels: {@request.width}x{@request.height}, places: {@request.plan.place_count()}, "
    + "slices: {@shapes.size}, scale: {@scale}%"
}

// A pixel's sides on the paper. They may differ a little, since the pixels span the sheet exactly.
fn Sheet.pixel_size(self) -> Point {
  @request.plan.size / vec2(F64(@request.width), F64(@request.height))
}

fn Sheet.magnification(self) -> F64 { F64(@scale) / 100.0 }

// Each pixel's rays go to the stone itself, so no picture is ever scaled or turned.
pub fn Sheet.photograph(self) -> Photos {
  claim before light.Scene.new(shown, _) { identical(shown, @stone) }

  Request { width, height, .. } = @request
  pixel_size = @pixel_size().max_abs_component() / @magnification()
  scenes = @shapes.map(shape => Scene(@stone, Slice { ..shape.slice, pixel_size }))
  paper = shading.srgb(@request.paper.rgba >> 8)
  var pixels = List.filled(width * height, Exposure {}.on_paper(paper))
  pixels.parallel_chunks(width, (first, edit row) => {
    for x, exposure in @expose_row(scenes, first / width) { row[x] = exposure.on_paper(paper) }
  })

  Photos(width, height, pixels)
}

// A row of pixels shows every slice that reaches it, from this tile or from one above or below.
fn Sheet.expose_row(self, scenes: [Scene], y: Int) -> List<Exposure> {
  plan = @request.plan
  reach = outline.largest_radius(@shapes) * @magnification()
  (top, bottom) = (F64(y) * @pixel_size().y - reach, F64(y + 1) * @pixel_size().y + reach)
  (largest_nudge, row_height) = (plan.largest_vertical_nudge(), plan.place_size().y)
  first_row = round_down((top - largest_nudge) / row_height)
  last_row = round_down((bottom + largest_nudge) / row_height)
  var exposures = List.filled(@request.width, Exposure {})
  for row in first_row..=last_row {
    for column in 0..plan.columns {
      site = Site { column, row }
      if top <= plan.middle(site).y <= bottom { @expose_site(edit exposures, scenes, site, y) }
    }
  }

  exposures
}

// Follows a row of pixels across one slice. What runs off either side comes back at the other.
fn Sheet.expose_site(self, edit exposures: [Exposure], scenes: [Scene], site: Site, y: Int) {
  (plan, pixel_size, magnification) = (@request.plan, @pixel_size(), @magnification())
  slice = plan.slice_at(site, @shapes.size)
  (shape, center) = (@shapes[slice], plan.middle(site))

  // Rotating by this undoes the slice's turn and its scale.
  to_face = plan.heading(site) * vec2(1.0, -1.0) / magnification
  reach = shape.box.radius() * magnification
  var x = round_down((center.x - reach) / pixel_size.x)
  while F64(x) * pixel_size.x <= center.x + reach {
    corner = vec2(F64(x), F64(y)) * pixel_size - center
    middle = (corner + pixel_size / 2.0).rotate(to_face)
    bare_paper = shape.least_distance(middle) * magnification - pixel_size.length() / 2.0
    if bare_paper > 0.0 {
      x += 1 + round_down(bare_paper / pixel_size.x)
      continue
    }

    scenes[slice].expose(
      edit exposures[x.floor_mod(exposures.size)],
      shape.in_stone(middle),
      (right, down) => {
        at = (corner + vec2(right, down) * pixel_size).rotate(to_face)
        if shape.holds(at) { shape.in_stone(at) } else { none }
      },
    )

    x += 1
  }
}
