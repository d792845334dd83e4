// An object's drawing, measured and redrawn at a standard size.
import ./bounds { Bounds, least_side }
import ./curves { Curve, Point }
import ./dots
import ./path_data { Subpath }

// The length of every outline's longest side, once it's redrawn.
pub const standard_size = 10_000.0

// The paths fill a box that reaches from 0,0 to `width`,`height`, with y pointing down. They're
// written from the curves that were measured, so a viewer can't read them as some other shape.
pub type Outline {
  pub readonly width: F64,
  pub readonly height: F64,
  pub readonly closed_paths: Text,
  pub readonly open_paths: Text,
} where width > 0.0 and height > 0.0 and max(width, height).is_near(standard_size, 1e-6)

pub table OutlineError | message: Str {
  flat                 | "an outline has to be at least 1e-9 wide and high"
  out_of_range         | "an outline has to stay within 1e9 of the origin"
}

// The position is in the curator's coordinates.
pub data StrayPoint { position: Point }

pub fn Outline.parse(text: Str) -> Outline {
  subpaths = path_data.parse(text)
  (corner, extent) = bounding_box(subpaths)
  scale = standard_size / max(extent.x, extent.y)

  var closed_paths = "", open_paths = ""
  for subpath in subpaths {
    redrawn = subpath.map(curve => curve.map(point => (point - corner).scale(scale)))
    edit paths = if is_closed(redrawn) { closed_paths } else { open_paths }
    paths.add(subpath_text(redrawn))
  }

  Outline { width: extent.x * scale, height: extent.y * scale, closed_paths, open_paths }
}

// Returns the top left corner, and the width and height.
fn bounding_box(subpaths: [Subpath]) -> (Point, Point) {
  if not subpaths.all(subpath => subpath.all(is_in_range)) { fail OutlineError.out_of_range }

  parts = subpaths.map(subpath => Bounds.of_curves(subpath))
  steps = subpaths.sum(subpath => 1 + subpath.size)
  if dots.first_stray(parts, steps) is some(position) { fail StrayPoint { position } }

  whole = Bounds.around(parts) else fail OutlineError.flat
  extent = whole.extent()
  if min(extent.x, extent.y) < least_side { fail OutlineError.flat }
  (whole.low, extent)
}

fn is_in_range(curve: Curve) -> Bool {
  [curve.start, curve.first_control, curve.second_control, curve.end].all(
    point => point.x.abs() <= 1e9 and point.y.abs() <= 1e9
  )
}

// Exporters round their numbers, so a subpath with no Z may only come close to its start.
fn is_closed(subpath: Subpath) -> Bool {
  (subpath[subpath.size - 1].end - subpath[0].start).length() < standard_size / 2000.0
}

fn subpath_text(subpath: Subpath) -> Text {
  "M{point_text(subpath[0].start)}{subpath.map(curve_text).join("")}"
}

fn curve_text(curve: Curve) -> Text {
  if curve.is_line() { return "L{point_text(curve.end)}" }
  "C{[curve.first_control, curve.second_control, curve.end].map(point_text).join(" ")}"
}

// Viewers draw in single precision. Rounding any further would distort a thin outline's short side.
fn point_text(point: Point) -> Text { "{F32(point.x)} {F32(point.y)}" }
