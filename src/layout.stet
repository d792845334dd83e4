// Chooses where each object stands, and where the camera stops to look at it.
//
// The objects stand in a row, from the smallest on the left. The smallest is at the origin, so a
// position is never much larger than the objects there, and floats stay precise at every scale.
import ./camera { View }
import ./exhibit { Object }
import ./real_size { Side }

// The box that an object fills, in meters. It stands on the floor.
pub data Place { left: F64, width: F64, height: F64 }

pub fn Place.right(self) -> F64 { @left + @width }

pub fn Place.middle(self) -> F64 { @left + @width / 2.0 }

pub fn Place.longest_side(self) -> F64 { max(@width, @height) }

// Whether the side that was measured is the height.
pub fn Place.is_measured_upright(self, side: Side) -> Bool {
  match side {
    :width => false
    :height => true
    :longest => @height > @width
  }
}

// While the caption is up, the camera drifts from `arrival` to `departure`.
pub data Stop { place: Place, arrival: View, departure: View }

// The least space before an object, as a share of its longest side.
const spacing = 0.12

// How much the view widens during a stop, so that the zoom doesn't freeze.
const drift = 1.06

pub spec fn is_place_for(place: Place, object: Object) -> Bool {
  identical((place.width, place.height), real_extent(object))
}

// This and `follows` say "not less" because nothing proves that a position is never NaN.
pub spec fn drifts_outward(stop: Stop) -> Bool {
  not (stop.departure.width < 0.0 or stop.departure.width < stop.arrival.width)
}

// An object stands clear of the one before it and of that one's view, and is shown no closer up.
pub spec fn follows(stop: Stop, previous: Stop) -> Bool {
  not (stop.place.left < previous.place.left + previous.place.width)
    and not (stop.place.left < previous.departure.left + previous.departure.width)
    and not (stop.arrival.width < previous.departure.width)
}

// The objects are in order of size.
pub fn arrange(objects: [Object]) -> List<Stop> {
  claim result.size == objects.size
  claim every i, stop in result { is_place_for(stop.place, objects[i]) }
  claim every stop in result { drifts_outward(stop) }
  claim every i in 1..result.size { follows(result[i], result[i - 1]) }

  var stops = List<Stop>()
  for object in objects {
    (width, height) = real_extent(object)
    stop = if stops.last() is some(previous) {
      stop_after(previous, width, height)
    } else {
      place = Place { left: 0.0, width, height }
      stop_showing(place, place, 0.0)
    }

    stops.push(stop)
  }

  stops
}

// Returns an object's width and height in meters.
fn real_extent(object: Object) -> (F64, F64) {
  claim result.0 >= 0.0

  (width, height) = (object.outline.width, object.outline.height)
  measured = match object.size.side {
    :width => width
    :height => height
    :longest => max(width, height)
  }

  (object.size.meters * width / measured, object.size.meters * height / measured)
}

fn stop_after(previous: Stop, width: F64, height: F64) -> Stop {
  proved require width >= 0.0 and drifts_outward(previous)
  claim follows(result, previous) and drifts_outward(result)

  // An object waits beyond the last stop's view, so that it isn't seen before its turn.
  after_neighbor = previous.place.right() + spacing * max(width, height)
  out_of_view = previous.departure.right() + previous.departure.width / 100.0
  place = Place { left: max(after_neighbor, out_of_view), width, height }
  stop_showing(place, previous.place, previous.departure.width)
}

// `least_width` keeps the camera from zooming back in, as it would for a flat pair after a tall
// one.
fn stop_showing(place: Place, neighbor: Place, least_width: F64) -> Stop {
  claim least_width < 0.0 or drifts_outward(result)

  middle = (neighbor.left + place.right()) / 2.0
  fit = camera.width_to_fit(place.right() - neighbor.left, max(place.height, neighbor.height))
  Stop {
    place,
    arrival: View.centered(middle, max(fit, least_width)),
    departure: View.centered(middle, max(fit * drift, least_width)),
  }
}
