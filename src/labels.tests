import ./exhibit { Exhibit }
import ./samples { Sketches, exhibit_of, object, sketch_of }
import ./screening { Frame, frames_of }
import ./viewer { Bounds }

// The line has to run the whole length of that side, just outside the object, and near its words.
fn expect_dimension(frame: Frame, box: Bounds, label: Str, is_height: Bool) {
  marks = frame.part("/caption")
  [path] = marks.filter(mark => mark.kind == :path) else panic("there's one dimension line")
  [_, _, from, to, _, _] = path.points else panic("it has a stop at each end")
  (line, with_stops) = (Bounds.around([from, to]), path.bounds())
  for drawn in [line, with_stops] {
    if is_height {
      expect drawn.top.is_near(box.top, 0.02) and drawn.bottom.is_near(box.bottom, 0.02)
      expect box.right < drawn.left and drawn.right < box.right + 30.0
    } else {
      expect drawn.left.is_near(box.left, 0.02) and drawn.right.is_near(box.right, 0.02)
      expect box.top - 30.0 < drawn.top and drawn.bottom < box.top
    }
  }

  words = marks.last_where(mark => mark.text == label) else panic("the size is shown")
  expect words.points[0].x.is_near((line.left + line.right) / 2.0, 150.0)
  expect line.top - 20.0 < words.points[0].y < line.top
}

test "the dimension line marks the side that the curator names" {
  (size, width, height, is_height) = each(
    ("5 m tall", 4, 1, true),
    ("5 m high", 1, 4, true),
    ("5 m deep", 4, 1, true),
    ("5 m wide", 1, 4, false),
    ("5 m long", 4, 1, false),
    ("5 m across", 1, 4, true),
    ("5 m", 1, 4, true),
  )
  frame = frames_of(Exhibit.new("", [object(size, width, height)]))[0]
  expect_dimension(frame, frame.objects[0].box, size, is_height)
}

test "every captioned object has its measured side marked" (sketches: Sketches) {
  exhibit = exhibit_of(sketches)
  for frame in frames_of(exhibit) {
    thing = exhibit.objects.first_where(each => frame.headline == each.name) else continue
    seen = frame.object(thing.name) else panic("it's visible during its caption")
    sketch = sketch_of(thing.name, sketches)
    if sketch.has_two_longest_sides() { continue }

    is_height = sketch.is_measured_upright()
    top = min(seen.box.top, frame.row()?.top else seen.box.top)
    expect_dimension(frame, Bounds { ..seen.box, top }, thing.size.label, is_height)
  }
}

test "the neighbor is pointed at, and gets a ring and a remark as it dwindles" {
  // These leave the neighbor about 70, 7, 2.3 and 1.7 pixels long.
  (size, has_ring, remark) = each(
    ("10 m", false, ""),
    ("100 m", true, ""),
    ("300 m", true, ""),
    ("400 m", true, " (too small to see)"),
  )
  frames = frames_of(Exhibit.new("", [Object { ..object("1 m"), name: "Cod" }, object(size)]))
  frame = frames[frames.size - 1]
  box = frame.object("Cod")?.box else panic("it's still drawn")
  marks = frame.part("/caption/neighbor")
  expect marks.any(mark => mark.text == "Cod, 1 m{remark}")
  expect marks.any(mark => mark.kind == :path)
  expect marks.any(mark => mark.kind == :circle and mark.bounds().overlaps(box)) == has_ring
  for mark in marks.filter(each => each.kind != :text) {
    expect (mark.bounds().left + mark.bounds().right).is_near(box.left + box.right, 0.02)
  }
}
