// These tests measure the SVG text as a viewer would, and compare it with what the curator wrote.
import ./exhibit { Exhibit, Object }
import ./pace { Pace }
import ./samples { Sketch, Sketches, exhibit_of, object }

// The box around a drawn object, in pixels.
data Seen { name: Text, left: F64, top: F64, right: F64, bottom: F64 }

const brisk = Pace { frame_rate: 3, reading_speed: 200 }

fn frames_of(exhibit: Exhibit) -> List<Text> {
  film = Film.shortest(exhibit, brisk)
  var frames = List<Text>()
  shots.each_shot(film, shot => frames.push(draw(film, shot)))
  frames
}

// Returns each piece of text that comes after `start` and before the next `end`.
fn all_between(text: Str, start: Str, end: Str) -> List<Text> {
  text.split_text(start).list()[1..].map(piece => copy piece.cut_text(end).0)
}

fn numbers(text: Str) -> List<F64> {
  text.words().map(word => word.to_float() else panic("it's a number"))
}

// The generated outlines have only straight lines, so their corners give their boxes.
fn objects_in(frame: Str) -> List<Seen> {
  all_between(frame, `<g class="object"`, "</g>").map(group => {
    origin = numbers(all_between(group, "translate(", ")")[0])
    scale = numbers(all_between(group, "scale(", ")")[0])[0]
    path = all_between(group, ` d="`, `"`).join(" ")
    corners = numbers(path.replace("M", " ").replace("L", " "))
    xs = corners.chunks(2).map(corner => origin[0] + scale * corner[0]).sorted_by(x => x)
    ys = corners.chunks(2).map(corner => origin[1] + scale * corner[1]).sorted_by(y => y)
    name = all_between(group, "<title>", "<")[0]
    Seen { name, left: xs[0], top: ys[0], right: xs[xs.size - 1], bottom: ys[ys.size - 1] }
  })
}

// The name above the caption, if that's fully shown.
fn headline(frame: Str) -> Text? {
  if not frame.contains(`<g class="caption" opacity="1"`) { return none }
  all_between(frame, `<tspan class="name">`, "<")[0]
}

fn sketch_of(name: Str, sketches: [Sketch]) -> Sketch {
  sketches[name.trim_prefix("Thing ").to_int() else panic("the things are numbered")]
}

fn meters(sketch: Sketch) -> F64 {
  F64.from_decimal(sketch.digit, sketch.exponent + (sketch.outlier else 0))
}

fn pixels_per_meter(seen: Seen, sketch: Sketch) -> F64 {
  (width, height) = (seen.right - seen.left, seen.bottom - seen.top)
  measured = match sketch.direction {
    :long | :across => max(width, height)
    :wide => width
    :tall | :high | :deep => height
  }

  measured / meters(sketch)
}

// The caption ends above 150, and the ruler begins below 600.
fn is_in_clear_view(seen: Seen) -> Bool {
  0.0 < seen.left and seen.right < 1280.0 and 150.0 < seen.top and seen.bottom < 600.0
}

test "objects in a frame share one scale, keep their shapes and don't overlap" (
  sketches: Sketches,
) {
  for frame in frames_of(exhibit_of(sketches)) {
    objects = objects_in(frame)
    scales = objects.map(seen => pixels_per_meter(seen, sketch_of(seen.name, sketches)))
    for i, seen in objects {
      expect (scales[i] / scales[0]).is_near(1.0, 1e-6)
      sketch = sketch_of(seen.name, sketches)
      shape = (seen.right - seen.left) / (seen.bottom - seen.top)
      expect (shape * F64(sketch.height) / F64(sketch.width)).is_near(1.0, 1e-6)
      if i > 0 { expect objects[i - 1].right < seen.left }
    }
  }
}

const unit_meters: List<(Text, F64)> = [
  ("fm", 1e-15),
  ("pm", 1e-12),
  ("nm", 1e-9),
  ("µm", 1e-6),
  ("mm", 1e-3),
  ("cm", 1e-2),
  ("m", 1.0),
  ("km", 1e3),
  ("au", 1.495979e11),
  ("ly", 9.46073e15),
]

// Reads a length such as "1,500 km" or "2×10⁻⁵ fm", in meters.
fn read_length(label: Str) -> F64 {
  var plain = label.replace(",", "").replace("×10", "e").replace("⁻", "-")
  for digit, raised in "⁰¹²³⁴⁵⁶⁷⁸⁹".char_list() { plain = plain.replace("{raised}", "{digit}") }
  (amount, symbol) = plain.cut(' ')
  unit = unit_meters.first_where(pair => symbol == pair.0) else panic("it's a unit")
  numbers(amount)[0] * unit.1
}

test "the ruler's numbers are true to the objects above it" (sketches: Sketches) {
  for frame in frames_of(exhibit_of(sketches)) {
    seen = objects_in(frame).last() else continue  // It's an empty stretch.
    scale = pixels_per_meter(seen, sketch_of(seen.name, sketches))
    ticks = all_between(frame, `<text class="tick" x="`, "</text>")
    expect ticks.size >= 3
    for tick in ticks {
      (x, label) = (numbers(tick.cut('"').0)[0], all_between(tick, ">", "<")[0])
      expect x.is_near(80.0 + scale * read_length(label), 0.01)
    }
  }
}

test "objects come on screen and are named in order of size, each once" (sketches: Sketches) {
  frames = frames_of(exhibit_of(sketches))
  expected = List
    .filled_by(sketches.size, index => "Thing {index}")
    .sorted_by(name => meters(sketch_of(name, sketches)))

  var headlines = frames.map(frame => headline(frame))
  headlines.dedup()
  expect headlines.filter_map(name => name) == expected

  appearances = Set.of(frames.flat_map(frame => objects_in(frame).map(seen => seen.name)))
  expect appearances.keys() == expected
}

test "an object is wholly visible for its caption's reading time" (sketches: Sketches) {
  exhibit = exhibit_of(sketches)
  frames = frames_of(exhibit)
  for thing in exhibit.objects {
    captioned = frames.filter(frame => headline(frame) == thing.name)
    for frame in captioned {
      expect objects_in(frame).any(seen => seen.name == thing.name and is_in_clear_view(seen))
    }

    characters = "{thing.name}{thing.size.label}{thing.caption}".char_count()
    expect F64(captioned.size) / 3.0 >= 1.0 + F64(characters) / 200.0
  }
}

test "every word of a caption is drawn, for long enough to read its page" (sketches: Sketches) {
  exhibit = exhibit_of(sketches)
  frames = frames_of(exhibit)
  for thing in exhibit.objects {
    drawn = frames
      .filter(frame => headline(frame) == thing.name)
      .map(frame => all_between(frame, `font-size="24">`, "<").join(" "))
    pages = Set.of(drawn).keys()
    expect pages.join(" ") == thing.caption
    for page in pages {
      expect F64(drawn.count(each => each == page)) / 3.0 >= 1.0 + F64(page.size) / 200.0
    }
  }
}

test "an object's smaller neighbor is beside it, or ringed if it's a speck" (sketches: Sketches) {
  exhibit = exhibit_of(sketches)
  frames = frames_of(exhibit)
  for i in 1..exhibit.objects.size {
    smaller = exhibit.objects[i - 1].name
    for frame in frames.filter(each => headline(each) == exhibit.objects[i].name) {
      label = all_between(frame, `<g class="neighbor">`, "</g>")[0]
      expect label.contains(">{smaller}, ")
      expect objects_in(frame).any(seen => seen.name == smaller and is_in_clear_view(seen))
        or (label.contains("too small to see") and label.contains("<circle"))
    }
  }
}

test "only a speck is called too small to see" {
  (size, is_speck) = each(("10 m", false), ("10 km", true))
  frames = frames_of(Exhibit.new("", [object("1 m"), object(size)]))
  expect frames[frames.size - 1].contains("Thing, 1 m (too small to see)") == is_speck
}

test "the curator's words can't become markup" {
  odd = Object { ..object("1 m", caption: "a < b & \u{1}"), name: "</title><script>" }
  frame = frames_of(Exhibit.new("<script>Sea", [odd]))[0]
  expect not frame.contains("<script") and frame.contains("&gt;Sea")
  expect frame.contains("a &lt; b &amp; \u{fffd}")
}
