// The box around part of a drawing.
import ./curves { Curve, Point }

// The least width and height of an outline, in the curator's coordinates.
pub const least_side = 1e-9

// The top left and bottom right corners.
pub data Bounds { low: Point, high: Point }

pub fn Bounds.of_curves(drawn: [Curve]) -> Bounds {
  require drawn.size > 0

  var bounds = Bounds { low: drawn[0].start, high: drawn[0].start }
  for curve in drawn {
    for point in curve.extremes() { bounds = bounds.joined(Bounds { low: point, high: point }) }
  }

  bounds
}

pub fn Bounds.around(parts: [Bounds]) -> Bounds? {
  var whole = try parts.first()
  for part in parts { whole = whole.joined(part) }
  whole
}

pub fn Bounds.joined(self, other: Bounds) -> Bounds {
  Bounds { low: @low.min(other.low), high: @high.max(other.high) }
}

// Returns the width and the height.
pub fn Bounds.extent(self) -> Point { @high - @low }
