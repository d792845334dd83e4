// What true proportion means. This is only for proofs, and shares no arithmetic with the drawing.
import ./camera { View }
import ./exhibit { Object }
import ./layout { Place, is_place_for }

// `scale` is the pixels to each unit of the object's outline. A meter along the side that the
// curator measured has to take up as much of the screen's 1,280 pixels as it does of the view.
pub spec fn is_to_scale(object: Object, scale: F64, view: View) -> Bool {
  if is_ordinary(object) and is_natural(view.width) {
    (scale * measured_side(object) * view.width / object.size.meters - 1280.0).abs() <= 1e-9
  }
}

spec fn measured_side(object: Object) -> F64 {
  (width, height) = (object.outline.width, object.outline.height)
  match object.size.side {
    :width => width
    :height => height
    :longest => if width > height { width } else { height }
  }
}

// The prover only follows rounding in numbers under 1e60, so it can't cover every size that's
// accepted. This reaches from a thousandth of a proton to more than the observable universe.
spec fn is_natural(meters: F64) -> Bool { 1e-18 <= meters <= 1e28 }

spec fn is_ordinary(object: Object) -> Bool {
  (width, height) = (object.outline.width, object.outline.height)
  is_natural(object.size.meters) and width <= 1e6 * height and height <= 1e6 * width
}

// An outline that's scaled to the width of its place is to scale.
pub proof fn fitting_is_to_scale(object: Object, place: Place, view: View) {
  require is_place_for(place, object)
  claim is_to_scale(object, view.pixels(place.width) / object.outline.width, view)

  if is_ordinary(object) and is_natural(view.width) {
    sides_are_in_range(object.outline.width, object.outline.height)
    rounding_is_slight(object.size.meters, object.outline.width, measured_side(object), view.width)
  }
}

proof fn sides_are_in_range(width: F64, height: F64) {
  require width > 0.0 and height > 0.0 and max(width, height).is_near(10_000.0, 1e-6)
  require width <= 1e6 * height and height <= 1e6 * width
  claim 0.009 <= width <= 10_001.0 and 0.009 <= height <= 10_001.0
}

proof fn rounding_is_slight(meters: F64, width: F64, side: F64, span: F64) {
  require is_natural(meters),
    is_natural(span),
    0.009 <= width <= 10_001.0,
    0.009 <= side <= 10_001.0
  claim (meters * width / side / span * 1280.0 / width * side * span / meters - 1280.0).abs()
    <= 1e-9
}
