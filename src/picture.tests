// These tests measure what a viewer would show, and compare it with what the curator wrote.
import colors { Color }
import html
import ./exhibit { Comparison, Exhibit, Object }
import ./outline { Outline }
import ./real_size { Direction }
import ./report
import ./samples {
  Compared, Comparisons, Digit, Edge, Shape, Sketch, Sketches, as_typed, exhibit_of, object,
  plain_sketch, sketch_of,
}
import ./screening { Frame, Seen, Spare, brisk, frames_of }
import ./text/widths
import ./viewer { Bounds, Mark }

fn pixels_per_meter(seen: Seen, sketch: Sketch) -> F64 {
  measured = if sketch.is_measured_upright() { seen.box.height() } else { seen.box.width() }
  measured / sketch.meters()
}

fn expect_true_proportion(sketches: Sketches, spare: Spare?) {
  for frame in frames_of(exhibit_of(sketches), spare) {
    objects = frame.objects
    scales = objects.map(seen => pixels_per_meter(seen, sketch_of(seen.name, sketches)))
    for i, seen in objects {
      expect (scales[i] / scales[0]).is_near(1.0, 1e-6)
      sketch = sketch_of(seen.name, sketches)
      shape = seen.box.width() / seen.box.height()
      expect (shape * F64(sketch.height) / F64(sketch.width)).is_near(1.0, 1e-6)
      if i > 0 { expect objects[i - 1].box.right < seen.box.left }
    }
  }
}

test "objects in a frame share one scale, keep their shapes and don't overlap" (
  sketches: Sketches,
  spare: Spare?,
) {
  expect_true_proportion(sketches, spare)
}

test "every shape is in proportion in a stretched film, whichever side was measured" {
  direction = each(Direction.long, :wide, :tall)
  sketches =
    Shape.all.map(shape => Sketch { ..plain_sketch, digit: 2 + Int(shape), shape, direction })
  expect_true_proportion(sketches + [plain_sketch], 4)
}

test "an outline is drawn the right way round, and only its closed parts are filled" {
  sketch = Sketch { ..plain_sketch, shape: each(Shape.all), width: each(1, 7) }
  Seen { box, marks, .. } = frames_of(exhibit_of([sketch]))[0].objects[0]
  for landmark in sketch.shape.landmarks() {
    (x, y) = (box.left + landmark.x * box.width(), box.top + landmark.y * box.height())
    expect marks
      .filter(mark => mark.is_filled() == landmark.is_closed and mark.line_width() > 1.0)
      .any(mark => mark.points.any(point => point.x.is_near(x, 0.01) and point.y.is_near(y, 0.01)))
  }
}

test "all that's in the camera's view is drawn, standing in its place" (sketches: Sketches) {
  film = Film.shortest(exhibit_of(sketches), brisk)
  shots.each_shot(film, shot => {
    frame = Frame.read(draw(film, shot))
    scale = 1280.0 / shot.view.width
    for scene in film.scenes {
      place = scene.stop.place
      left = (place.left - shot.view.left) * scale
      longest = max(place.width, place.height) * scale
      if left > 1279.0 or left + place.width * scale < 1.0 or longest < 0.1 { continue }

      seen = frame.object(scene.object.name) else panic("it's in view, and has to be drawn")
      expect seen.box.left.is_near(left, 0.01)
        and seen.box.bottom.is_near(565.0, 0.01 + longest / 1e6)

      // A thick line would make a speck look larger than it is, and a thin one wouldn't show.
      (thinnest, thickest) = if longest < 2.0 {
        (0.0, longest / 40.0)
      } else {
        (0.69, max(longest / 40.0, 0.71))
      }

      expect seen.marks.all(
        mark => thinnest < mark.line_width() < thickest and mark.style.opacity == 1.0
      )
    }
  })
}

const unit_meters: List<(Text, F64)> = [
  ("fm", 1e-15),
  ("pm", 1e-12),
  ("nm", 1e-9),
  ("µm", 1e-6),
  ("mm", 1e-3),
  ("cm", 1e-2),
  ("m", 1.0),
  ("km", 1e3),
  ("au", 1.495979e11),
  ("ly", 9.46073e15),
]

// Reads a length such as "1,500 km" or "2×10⁻⁵ fm", in meters.
fn read_length(label: Str) -> F64 {
  plain = as_typed(label)
  (amount, symbol) = plain.cut(' ')
  unit = unit_meters.first_where(pair => symbol == pair.0) else panic("it's a unit")
  (amount.to_float() else panic("it's a number")) * unit.1
}

test "the ruler's numbers are true to the objects above it" (sketches: Sketches, spare: Spare?) {
  for frame in frames_of(exhibit_of(sketches), spare) {
    seen = frame.objects.last() else continue  // It's an empty stretch.
    scale = pixels_per_meter(seen, sketch_of(seen.name, sketches))
    ticks = frame.part("/ruler/tick")
    expect ticks.size >= 3
    for tick in ticks {
      expect tick.points[0].x.is_near(80.0 + scale * read_length(tick.text), 0.01)
    }
  }
}

test "objects come on screen and are named in order of size, each once" (
  sketches: Sketches,
  spare: Spare?,
) {
  frames = frames_of(exhibit_of(sketches), spare)
  expected = List
    .filled_by(sketches.size, index => "Thing {index}")
    .sorted_by(name => sketch_of(name, sketches).meters())

  var headlines = frames.map(frame => frame.headline)
  headlines.dedup()
  expect headlines.filter_map(name => name) == expected

  appearances = Set.of(frames.flat_map(frame => frame.objects.map(seen => seen.name)))
  expect appearances.keys() == expected
}

test "an object is wholly visible for its caption's reading time" (
  sketches: Sketches,
  spare: Spare?,
) {
  exhibit = exhibit_of(sketches)
  frames = frames_of(exhibit, spare)
  for thing in exhibit.objects {
    captioned = frames.filter(frame => frame.headline == thing.name)
    for frame in captioned { expect frame.shows_clearly(thing.name) }

    characters = "{thing.name}{thing.size.label}{thing.caption}".char_count()
    expect F64(captioned.size) / 3.0 >= 1.0 + F64(characters) / 200.0
  }
}

test "every word of a caption and its comparisons is drawn, for long enough to read its page" (
  sketches: Sketches,
  spare: Spare?,
) {
  exhibit = exhibit_of(sketches)
  frames = frames_of(exhibit, spare)
  for thing in exhibit.objects {
    drawn = frames
      .filter(frame => frame.headline == thing.name)
      .map(frame => frame.caption_lines().map(line => line.text).join(" "))
    pages = Set.of(drawn).keys()
    listed = sketch_of(thing.name, sketches).listed_comparisons(sketches)
    expect pages.join(" ") == ([copy thing.caption] + listed.map(each => copy each.text)).join(" ")
    for at in 0..listed.size { expect pages[1..].any(page => page.starts_with("c{at}w0")) }
    for page in pages {
      expect F64(drawn.count(each => each == page)) / 3.0 >= 1.0 + F64(page.size) / 200.0
    }
  }
}

test "a comparison reads in its own direction, whichever way the caption does" {
  (caption, words, drawn) = each<(Str, Str, List<Text>)>(
    ("Big.", "גדול.", ["Big.", "\u{2067}גדול.\u{2069}"]),
    ("גדול.", "Big.", ["\u{2067}גדול.\u{2069}", "Big."]),
  )
  larger = Object {
    ..object("2 m", caption: caption),
    comparisons: [Comparison { smaller: 0, words }],
  }

  frames = frames_of(Exhibit.new("", [object("1 m"), larger]))
  expect Set.of(frames.flat_map(frame => frame.caption_lines().map(line => line.text))).keys()
    == drawn
}

fn expect_true_row(frame: Frame, seen: Seen, larger: Sketch, smaller: Sketch) {
  row = frame.row() else panic("the copies are drawn")
  all = frame.copies()
  is_upright = if larger.has_two_longest_sides() {
    all[1].box.top < all[0].box.top - 1.0
  } else {
    larger.is_measured_upright()
  }

  expect row.bottom.is_near(565.0, 0.01)
  if is_upright {
    expect row.top.is_near(seen.box.top, 0.01)
    expect (row.left + row.right).is_near(seen.box.left + seen.box.right, 0.01)
  } else {
    expect row.left.is_near(seen.box.left, 0.01) and row.right.is_near(seen.box.right, 0.01)
  }

  length = pixels_per_meter(seen, larger) * smaller.meters()
  shape = F64(smaller.width) / F64(smaller.height)
  thickness = if smaller.is_measured_upright() { length * shape } else { length / shape }
  expect F64(all.size - 1) < larger.meters() / smaller.meters() - 1e-9 <= F64(all.size)
  for index, Seen { box, marks, .. } in all {
    (start, along, across) = if is_upright {
      (row.bottom - box.bottom, box.height(), box.width())
    } else {
      (box.left - row.left, box.width(), box.height())
    }

    expect min(along, across) > 1.9999
    expect start.is_near(F64(index) * length, 0.01)
    expect (along / length).is_near(1.0, 1e-6) and (across / thickness).is_near(1.0, 1e-6)
    expect across.is_near(if is_upright { row.width() } else { row.height() }, 0.01)
    if not smaller.has_two_longest_sides() {
      expect marks.all(
        mark => mark.style.is_turned == (is_upright != smaller.is_measured_upright())
      )
    }
  }
}

fn expect_row_is_clear(frame: Frame, neighbor: Str) {
  row = frame.row() else return
  expect 0.0 <= row.left and row.right <= 1280.01 and row.top >= 204.99
  if frame.object(neighbor) is some(seen) { expect seen.box.right <= row.left + 0.01 }
  for spans in frame.marks.filter(mark => mark.kind == :text).chunks_by(mark => mark.points[0]) {
    expect not line_bounds(spans).overlaps(row)
  }
}

// Returns how many frames had copies.
fn expect_true_comparisons(sketches: Sketches, spare: Spare?) -> Int {
  exhibit = exhibit_of(sketches)
  frames = frames_of(exhibit, spare)
  plan = report.plan(Film.shortest(exhibit, brisk), exhibit, 10.0)
  for at, thing in exhibit.objects {
    sketch = sketch_of(thing.name, sketches)
    for frame in frames.filter(each => each.headline == thing.name) {
      line = frame.caption_lines().first()?.text else ""
      listed = sketch.listed_comparisons(sketches)
        .first_where(each => line.starts_with("c") and each.text.contains(line))
      some(comparison) = listed else {
        expect frame.copies().is_empty()
        continue
      }

      is_promised = plan.lines().any(
        row => row.starts_with("{thing.name},") and row.ends_with("copies drawn: {comparison.text}")
      )
      expect frame.copies().is_empty() == not is_promised
      if is_promised {
        seen = frame.object(thing.name) else panic("the copies don't hide it")
        expect_true_row(frame, seen, sketch, sketch_of(comparison.smaller, sketches))
        expect_row_is_clear(frame, exhibit.objects[at - 1].name)
      }
    }
  }

  frames.count(frame => frame.row() is not none)
}

test "the copies that the plan promises are in proportion, span the side and hide nothing" (
  sketches: Sketches,
  spare: Spare?,
) {
  _ = expect_true_comparisons(sketches, spare)
}

test "every shape makes a true row, whichever sides were measured" {
  (shape, direction) = (each(Shape.all), each(Direction.long, :wide, :tall))
  smaller = Sketch { ..plain_sketch, digit: 2, shape, direction }

  // The row is thicker than two of these.
  (width, height, side) =
    each((5, 3, Direction.long), (40, 1, Direction.wide), (1, 6, Direction.tall))
  comparisons: Comparisons = [Compared { choice: 0, words: 1 }]
  larger = Sketch { ..plain_sketch, digit: 9, width, height, direction: side, comparisons }
  expect expect_true_comparisons([smaller, larger], none) > 0
}

// Few exhibits would have thin copies by chance.
test "no copy that's drawn is under 2 pixels long or thick" (
  shape: Shape,
  sides: (Edge, Edge),
  directions: (Direction, Direction),
  digit: Digit,
) {
  smaller = Sketch {
    ..plain_sketch,
    shape,
    width: sides.0,
    height: sides.1,
    direction: directions.0,
  }

  comparisons: Comparisons = [Compared { choice: 0, words: 1 }]
  larger = Sketch { ..plain_sketch, digit, exponent: 1, direction: directions.1, comparisons }
  _ = expect_true_comparisons([smaller, larger], none)
}

// The second object is compared with the first.
fn pair_compared(smaller: Object, larger: Object) -> List<Object> {
  [smaller, Object { ..larger, comparisons: [Comparison { smaller: 0, words: "Big." }] }]
}

test "copies look like their original, and fade out with their words" {
  smaller = Object { ..object("8 m"), name: "Orca", color: each(none, some(colors.rgb(0, 0, 64))) }
  exhibit = Exhibit.new("", pair_compared(smaller, object("30 m")) + [object("90 m")])
  frames = frames_of(exhibit)
  for frame in frames {
    words = frame.caption_lines().first_where(line => line.text == "Big.")
    expect frame.copies().size == if words is none { 0 } else { 4 }
    for mark in frame.part("/copies") {
      original = frame.object("Orca")?.marks[0] else panic("it's the neighbor")
      expect mark.style.opacity == words?.style.opacity
      expect (mark.style.fill, mark.style.stroke) == (original.style.fill, original.style.stroke)
      expect mark.line_width() == original.line_width()
    }
  }

  expect frames.any(frame => frame.part("/copies").any(mark => mark.style.opacity < 1.0))
}

test "hundreds of detailed copies don't even triple a frame's size" {
  outline = Outline.parse("M0 0{"q1 3 2 0".repeat(1000)}v1900z")
  exhibit =
    Exhibit.new("", pair_compared(Object { ..object("1 m"), outline }, object("400 m", 9, 1)))
  film = Film.shortest(exhibit, brisk)
  var last_page = "", first_page = ""
  shots.each_shot(film, shot => {
    if shot.caption.page == 0 {
      first_page = draw(film, shot)
    } else {
      last_page = draw(film, shot)
    }
  })

  expect last_page.count("<use ") == 400 and last_page.size < 3 * first_page.size
}

test "an object's smaller neighbor is beside it, or ringed if it's too small to see" (
  sketches: Sketches,
  spare: Spare?,
) {
  exhibit = exhibit_of(sketches)
  frames = frames_of(exhibit, spare)
  for i in 1..exhibit.objects.size {
    smaller = exhibit.objects[i - 1].name
    for frame in frames.filter(each => each.headline == exhibit.objects[i].name) {
      label = frame.part("/caption/neighbor")
      expect label.any(mark => mark.text.starts_with("{smaller}, "))
      is_called_too_small = label.any(mark => mark.text.contains("too small to see"))
      expect frame.shows_clearly(smaller)
        or (is_called_too_small and label.any(mark => mark.kind == :circle))
    }
  }
}

test "only a neighbor of under 2 pixels is called too small to see" {
  (size, is_too_small) = each(("10 m", false), ("10 km", true))
  frames = frames_of(Exhibit.new("", [object("1 m"), object(size)]))
  expect frames[frames.size - 1].marks.any(mark => mark.text == "Thing, 1 m (too small to see)")
    == is_too_small
}

test "however long they are, lines of text stay on screen, clear of objects and of each other" {
  words = List.filled(each(1, 6, 40), "Plankton").join(" ")
  caption = List.filled(60, "krill").join(" ")
  exhibit = Exhibit.new(words, [
    Object { ..object("1 m", caption: caption), name: "Small {words}" },
    Object { ..object(each("2 m", "9 km"), each(1, 9), 3, caption), name: "Large {words}" },
  ])

  for frame in frames_of(exhibit).filter(each => each.headline is not none) {
    var taken = frame.objects.map(seen => seen.box)
    for spans in frame.marks.filter(mark => mark.kind == :text).chunks_by(mark => mark.points[0]) {
      line = line_bounds(spans)
      expect 0.0 < line.left and line.right < 1280.0 and 0.0 < line.top and line.bottom < 720.0
      expect not taken.any(other => other.overlaps(line))
      taken.push(line)
    }
  }
}

// This goes by the program's own estimate of a text's width.
fn line_bounds(spans: [Mark]) -> Bounds {
  (anchor, style) = (spans[0].points[0], spans[0].style)
  width = spans.sum(span => widths.text_width(span.text, span.style.font_size))
  left = match style.text_anchor {
    "middle" => anchor.x - width / 2.0
    "end" => anchor.x - width
    else => anchor.x
  }

  top = anchor.y - 0.8 * style.font_size
  Bounds { left, top, right: left + width, bottom: top + style.font_size }
}

test "the headline gives the name and then the size" {
  marks = frames_of(Exhibit.new("", [object("6 cm long")]))[0].marks
  name = marks.find_where(mark => mark.style.part == "/caption/name") else panic("it's shown")
  expect (marks[name].text, marks[name + 1].text) == ("Thing", "6 cm long")
}

test "an object has the curator's color, or else one that its neighbor doesn't" {
  orange = Object { ..object("3 m"), color: colors.rgb(255, 128, 0) }
  frames = frames_of(Exhibit.new("", [object("1 m"), object("2 m"), orange]))
  marks = frames.flat_map(frame => frame.part("/object"))
  expect marks.all(mark => mark.style.fill == mark.style.stroke and mark.style.fill_opacity > 0.25)
  expect Set.of(marks.map(mark => mark.style.stroke)).keys() is [_, _, "#ff8000"]
}

test "a whale that's the color of the water can still be seen, and so can its name" {
  whale = Object { ..object("30 m"), color: colors.parse("#0b3a58") }
  frame = frames_of(Exhibit.new("", [whale]))[0]
  expect frame.objects[0].marks.all(mark => mark.style.stroke != "#0b3a58")
  expect frame.objects[0].marks.all(mark => mark.style.fill == "#0b3a58")
  expect frame.part("/caption/name")[0].style.fill != "#0b3a58"
}

// How much light a color gives off, from 0 to 1.
fn luminance(paint: Str) -> F64 {
  color = colors.parse(paint) else panic("it's a color")
  [red, green, blue] = [color.red(), color.green(), color.blue()].map(
    channel => colors.srgb_to_linear(F64(channel) / 255.0)
  ) else panic("there are three")
  0.2126 * red + 0.7152 * green + 0.0722 * blue
}

// Goes by WCAG's ratio of contrast, against each color that the water and the floor are made of.
fn expect_all_stands_out(color: Color?) {
  objects = [object("1 m"), object("900 m", caption: "Big.")].map(each => Object { ..each, color })
  film = Film.shortest(Exhibit.new("Sea", objects), brisk)
  var svg = ""
  shots.each_shot(film, shot => { svg = draw(film, shot) })

  var grounds = List<Text>()
  for token in html.tokens(svg) {
    :start(tag) = token else continue
    paint = (if tag.name == "rect" { tag.get("fill") } else { tag.get("stop-color") }) else continue
    if not paint.starts_with("url") { grounds.push(paint) }
  }

  expect grounds.size == 3
  for mark in Frame.read(svg).marks {
    if mark.kind != :text and mark.style.part == "" { continue }  // It's the backdrop.
    paint = if mark.kind == :text { mark.style.fill } else { mark.style.stroke }
    expect grounds.all(ground => (luminance(paint) + 0.05) / (luminance(ground) + 0.05) >= 2.5)
  }
}

test "lines and words stand out from the water, in any color" (red: u8, green: u8, blue: u8) {
  expect_all_stands_out(colors.rgb(red, green, blue))
}

test "lines and words stand out from the water in the purest colors" {
  expect_all_stands_out(colors.rgb(each(0, 128, 255), each(0, 128, 255), each(0, 128, 255)))
}

test "the curator's words can't become markup" {
  odd = Object { ..object("1 m", caption: "a < b & \u{1}"), name: "</title><script>" }
  film = Film.shortest(Exhibit.new("<script>Sea", [odd]), brisk)
  var frame = ""
  shots.each_shot(film, shot => { frame = draw(film, shot) })
  expect not frame.contains("<script") and frame.contains("&gt;Sea")
  expect frame.contains("a &lt; b &amp; \u{fffd}")
}
