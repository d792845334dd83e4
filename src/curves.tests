fn point(pair: (i8, i8)) -> Point { vec2(F64(pair.0), F64(pair.1)) }

test "a curve stays within the box around its extremes" (pairs: [(i8, i8); 4]) {
  [start, first_control, second_control, end] = pairs.map(point) else panic("there are four")
  curve = Curve { start, first_control, second_control, end }
  extremes = curve.extremes()
  for step in 0..=100 {
    for axis in 0..2 {
      reached = curve.point_at(F64(step) / 100.0).component(axis)
      expect extremes.any(extreme => extreme.component(axis) <= reached + 1e-9)
      expect extremes.any(extreme => extreme.component(axis) >= reached - 1e-9)
    }
  }
}

test "an arc's flags choose among the four ways to join two points" {
  // Each row has the two flags, the circle's center, and how many quarter turns the arc makes.
  (is_large, is_clockwise, center, quarters) = each(
    (false, true, vec2(0.0, 1.0), 1.0),
    (false, false, vec2(1.0, 0.0), -1.0),
    (true, true, vec2(1.0, 0.0), 3.0),
    (true, false, vec2(0.0, 1.0), -3.0),
  )
  arc = Arc { radii: vec2(1.0, 1.0), degrees: 0.0, is_large, is_clockwise }
  var turned = 0.0
  for curve in arc.curves(vec2(0.0, 0.0), vec2(1.0, 1.0)) {
    expect (curve.point_at(0.3) - center).length().is_near(1.0, 1e-5)
    turned += (curve.start - center).cross(curve.end - center).asin()
  }

  expect turned.is_near(quarters * pi / 2.0, 1e-9)
}

test "a tilted ellipse that's too small grows until it reaches both ends" {
  arc = Arc { radii: vec2(2.0, 1.0), degrees: 90.0, is_large: false, is_clockwise: true }
  points = arc.curves(vec2(0.0, 0.0), vec2(0.0, 40.0)).flat_map(curve => curve.extremes())
  for expected in [vec2(0.0, 0.0), vec2(10.0, 20.0), vec2(0.0, 40.0)] {
    expect points.any(found => (found - expected).length() < 1e-6)
  }
}

test "an arc of an enormous circle is a straight line between its ends" {
  radius = each(1e12, 1e16, 1e22, 1e200)
  (start, end) = (vec2(1.0, 2.0), each(vec2(11.0, 2.0), vec2(-5.0, 10.0)))
  is_clockwise = each(false, true)
  arc = Arc { radii: vec2(radius, radius), degrees: each(0.0, 30.0), is_large: false, is_clockwise }
  [curve] = arc.curves(start, end) else panic("it hardly turns")
  for t in [0.0, 0.5, 1.0] {
    expect (curve.point_at(t) - start.mix(end, t)).length() < 1e-9
  }
}

type Radius = Int where 1 <= it <= 100
type Sweep = Int where 1 <= it <= 359

test "an arc between two points of an ellipse follows that ellipse" (
  radii: (Radius, Radius),
  tilt: i8,
  first: i16,
  sweep: Sweep,
  is_clockwise: Bool,
) {
  size = vec2(F64(radii.0), F64(radii.1))
  arc = Arc { radii: size, degrees: F64(tilt), is_large: sweep > 180, is_clockwise }
  turn = F64(if is_clockwise { sweep } else { -sweep })
  found = arc.curves(on_ellipse(arc, F64(first)), on_ellipse(arc, F64(first) + turn))
  expect not found.is_empty()
  for index, curve in found {
    for t in [0.0, 0.5, 1.0] {
      expected = on_ellipse(arc, F64(first) + turn * (F64(index) + t) / F64(found.size))
      expect (curve.point_at(t) - expected).length() < 1e-4
    }
  }
}

fn on_ellipse(arc: Arc, degrees: F64) -> Point {
  (angle, tilt) = (degrees.to_radians(), arc.degrees.to_radians())
  (x, y) = (arc.radii.x * angle.cos(), arc.radii.y * angle.sin())
  vec2(7.0 + x * tilt.cos() - y * tilt.sin(), -3.0 + x * tilt.sin() + y * tilt.cos())
}
