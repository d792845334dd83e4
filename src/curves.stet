// Lines, curves and arcs, which are all kept as cubic Bézier curves.
import math { pi, tau }
import vectors { Vec2, vec2 }

pub type Point = Vec2<F64>

pub data Curve { start: Point, first_control: Point, second_control: Point, end: Point }

pub fn Curve.line(start: Point, end: Point) -> Curve {
  Curve { start, first_control: start, second_control: end, end }
}

pub fn Curve.quadratic(start: Point, control: Point, end: Point) -> Curve {
  first_control = start.mix(control, 2.0 / 3.0)
  Curve { start, first_control, second_control: end.mix(control, 2.0 / 3.0), end }
}

pub fn Curve.is_line(self) -> Bool { @first_control == @start and @second_control == @end }

// `t` goes from 0 at the start to 1 at the end.
pub fn Curve.point_at(self, t: F64) -> Point {
  middle = @first_control.mix(@second_control, t)
  early = @start.mix(@first_control, t).mix(middle, t)
  late = middle.mix(@second_control.mix(@end, t), t)
  early.mix(late, t)
}

// Returns the ends, and the points where the curve turns back in x or y. The box around these is
// the box around the curve, whereas a control point may be far outside it.
pub fn Curve.extremes(self) -> List<Point> {
  // The curve's derivative is a multiple of a t² + b t + c.
  a = @end - @start + (@first_control - @second_control).scale(3.0)
  b = (@start - @first_control.scale(2.0) + @second_control).scale(2.0)
  c = @first_control - @start
  turns = roots(a.x, b.x, c.x) + roots(a.y, b.y, c.y)
  turns.filter(t => 0.0 < t < 1.0).map(t => @point_at(t)) + [@start, @end]
}

// This form of the quadratic formula stays accurate when `a` is nearly zero.
fn roots(a: F64, b: F64, c: F64) -> List<F64> {
  discriminant = b * b - 4.0 * a * c
  if discriminant < 0.0 { return [] }
  q = -(b + discriminant.sqrt().copysign(b)) / 2.0
  [q / a, c / q].filter(root => root.is_finite())
}

// Part of an ellipse, as SVG describes it.
pub data Arc { radii: Point, degrees: F64, is_large: Bool, is_clockwise: Bool }

// This works where the ellipse is a circle of radius 1. It measures from the arc's start, since a
// nearly straight arc's center is so far away that rounding there would lose the whole arc.
pub fn Arc.curves(self, start: Point, end: Point) -> List<Curve> {
  // path_data.stet has already left out an arc whose ends are written the same. Ends that differ
  // only after about 15 digits can still be one float, which leaves no chord to measure from.
  if start == end { return [] }
  if @radii.x == 0.0 or @radii.y == 0.0 { return [Curve.line(start, end)] }

  tilt = @degrees.to_radians()
  chord = (end - start).rotate(heading(-tilt)).over(@radii.abs())
  half_chord = chord.x.hypot(chord.y) / 2.0
  growth = max(half_chord, 1.0)  // An ellipse that can't reach both ends is enlarged.

  short_sweep = 2.0 * (half_chord / growth).asin()
  sweep = if @is_large { tau - short_sweep } else { short_sweep }
  turn = if @is_clockwise { sweep } else { -sweep }
  bearing = chord.y.atan2(chord.x) - turn / 2.0
  count = (sweep / (pi / 4.0)).ceil().to_int_clamped(1, 8)
  step = turn / F64(count)

  radii = @radii.abs().scale(growth)
  List.filled_by(count, index => {
    unit_arc(bearing, step * F64(index), step * F64(index + 1))
      .map(point => start + point.times(radii).rotate(heading(tilt)))
  })
}

pub fn Curve.map(self, move: fn(Point) -> Point) -> Curve {
  Curve {
    start: move(@start),
    first_control: move(@first_control),
    second_control: move(@second_control),
    end: move(@end),
  }
}

// A pen leaves the origin on a bearing, and goes around a circle of radius 1. This is its path
// between two amounts of turning, within five millionths if they're up to an eighth of a turn
// apart.
fn unit_arc(bearing: F64, from: F64, to: F64) -> Curve {
  (start, end) = (unit_chord(bearing, from), unit_chord(bearing, to))
  handle = ((to - from).abs() / 4.0).tan() * 4.0 / 3.0
  first_control = start + heading(bearing + from).scale(handle)
  Curve { start, first_control, second_control: end - heading(bearing + to).scale(handle), end }
}

fn unit_chord(bearing: F64, turn: F64) -> Point {
  heading(bearing + turn / 2.0).scale(2.0 * (turn.abs() / 2.0).sin())
}

fn heading(angle: F64) -> Point { vec2(angle.cos(), angle.sin()) }
