// Finds a dot that lies away from the rest of an outline, and so would count toward its size.
import ./bounds { Bounds, least_side }
import ./curves { Point }
import ./units

// `parts` has the box around each subpath, in the order that they're drawn. `steps` counts the
// moves and curves that draw them.
pub fn first_stray(parts: [Bounds], steps: Int) -> Point? {
  whole = try Bounds.around(parts)
  body = try Bounds.around(parts.filter(part => not is_dot(part, whole, steps)))
  stray = try parts.first_where(part => is_away_from(part.low, body, steps))
  stray.low.map(coordinate => as_written(coordinate, rounding(body.joined(stray), steps)))
}

// A part that's long enough to be an outline goes by its own coordinates, so that a very distant
// dot can't make it pass for another.
fn is_dot(part: Bounds, whole: Bounds, steps: Int) -> Bool {
  length = part.extent().max_abs_component()
  length <= rounding(if length < least_side { whole } else { part }, steps)
}

fn is_away_from(point: Point, body: Bounds, steps: Int) -> Bool {
  distance = (body.low - point).max(point - body.high)
  limit = body.extent().map(side => side / 100.0 + rounding(body, steps))
  distance.x > limit.x or distance.y > limit.y
}

// How far floats may have moved a point in this box from where the curator put it. Without this,
// `M0.1 0 m0.2 0 H0.3` would have a length, and a dot that's just at the limit could be beyond it.
fn rounding(bounds: Bounds, steps: Int) -> F64 {
  share = 1e-14 + F64(steps) * F64.epsilon()  // Each relative step can add to it.
  share * max(bounds.low.max_abs_component(), bounds.high.max_abs_component())
}

// Drops the digits that only come from rounding, as in 0.30000000000000004.
fn as_written(coordinate: F64, error: F64) -> F64 {
  if coordinate.abs() <= error { return 0.0 }
  for digits in 1..17 {
    shorter = units.rounded(coordinate.abs(), digits).copysign(coordinate)
    if shorter.is_near(coordinate, error) { return shorter }
  }

  coordinate
}
