import ./samples { Sketches, exhibit_of, object }

test "a size measures the side that the curator names" {
  expect real_extent(object(each("8 m", "8 m long", "8 m across"), 1, 4)) == (2.0, 8.0)
  expect real_extent(object(each("8 m", "8 m long", "8 m across"), 4, 1)) == (8.0, 2.0)
  expect real_extent(object("8 m wide", 1, 4)) == (8.0, 32.0)
  expect real_extent(object(each("8 m tall", "8 m high", "8 m deep"), 4, 1)) == (32.0, 8.0)
}

test "each stop shows an object beside its neighbor, and hides the next" (sketches: Sketches) {
  stops = arrange(exhibit_of(sketches).objects)
  for i in 1..stops.size {
    (previous, stop) = (stops[i - 1], stops[i])
    expect previous.place.right() < previous.departure.right() < stop.place.left
    expect previous.departure.width <= stop.arrival.width <= stop.departure.width
    for view in [stop.arrival, stop.departure] {
      expect view.left < previous.place.left and stop.place.right() < view.right()
      expect view.pixels(max(previous.place.height, stop.place.height)) <= 360.001
    }
  }
}

test "a long run of equal objects doesn't dwindle away" {
  (width, height) = each((1, 1), (1, 50), (50, 1))
  for stop in arrange(List.filled(500, object("1 m", width, height))) {
    expect stop.departure.pixels(1.0) > 300.0
  }
}
