import ./exhibit { Comparison, Object }
import ./samples { Sketch, Sketches, as_typed, exhibit_of, object, plain_sketch, sketch_of }
import ./screening { brisk }

// This compares digits and exponents, so that no rounding comes into it.
fn is_over_ten_times(larger: Sketch, smaller: Sketch) -> Bool {
  powers = larger.exponent + (larger.outlier else 0) - smaller.exponent - (smaller.outlier else 0)
  powers > 1 or (powers == 1 and larger.digit > smaller.digit)
}

fn printed_gaps(exhibit: Exhibit) -> List<Text> {
  rows = gap_list(exhibit, 10.0)
  rows.lines().filter(row => row.starts_with("Thing")).map(row => copy row.cut_text("  ×").0)
}

test "every gap is printed, and nothing else" (sketches: Sketches) {
  exhibit = exhibit_of(sketches)
  var expected = List<Text>()
  for i in 1..exhibit.objects.size {
    (smaller, larger) = (exhibit.objects[i - 1].name, exhibit.objects[i].name)
    if is_over_ten_times(sketch_of(larger, sketches), sketch_of(smaller, sketches)) {
      expected.push("{smaller}  {larger}")
    }
  }

  expect printed_gaps(exhibit) == expected
}

test "there can be a gap between every two objects" {
  sketches = List.filled_by(8, index => Sketch { ..plain_sketch, outlier: 2 * index })
  expect printed_gaps(exhibit_of(sketches)).size == 7
}

fn gap_row(smaller: Str, larger: Str, max_ratio: MaxRatio = 10.0) -> Text {
  rows = gap_list(Exhibit.new("", [object(smaller), object(larger)]), max_ratio)
  rows.lines().get(2) else ""
}

test "a gap's numbers aren't rounded so far that they mislead" {
  expect gap_row("1.04 m", "103 m") == "Thing  Thing   ×99   10.3 m"
  expect gap_row("10 m", "103 m") == "Thing  Thing   ×10.3  32 m"
}

type Digits = Int where 100 <= it <= 999
type Powers = Int where 0 <= it <= 6
type Start = Int where -45 <= it <= 40

test "adding objects of the printed sizes closes a gap, whose printed jump is over the limit" (
  first: Digits,
  last: Digits?,
  start: Start,
  powers: Powers,
) {
  // Without `last`, the jump is a power of ten, and there may be no room for rounding at all.
  max_ratio: MaxRatio = each(2.0, 3.5, 10.0)
  ends = ["{first}e{start} m", "{last else first}e{start + powers} m"]
  row = gap_row(ends[0], ends[1], max_ratio)
  (jump, sizes) = (row.cut_text("  ×").1 else "").cut(' ')
  if not row.is_empty() {
    expect as_typed(jump).to_float() is some(ratio) and ratio > max_ratio
  }

  added = sizes?.trim().split_text(", ").map(as_typed) else []
  filled = Exhibit.new("", (ends + added).map(size => object(size)))
  expect gap_list(filled, max_ratio).starts_with("No gaps")
}

test "a name can't send commands to the terminal" {
  exhibit = Exhibit.new("", [Object { ..object("1 m"), name: "\u{1b}[2J" }, object("1 km")])
  film = Film.shortest(exhibit, brisk)
  for printed in [running_order(film, Timeline.of(film)), gap_list(exhibit, 10.0), warnings(film)] {
    expect printed.contains("\u{fffd}[2J") and not printed.contains("\u{1b}")
  }
}

test "a speck's line can't send commands to the terminal" {
  objects =
    [object("1 m wide", 1, 100), object("1 m")].map(each => Object { ..each, name: "\u{1b}" })
  expect warnings_for(objects)
    == "\u{fffd} is only a speck during its own caption, after \u{fffd}.\n"
}

test "a comparison's line can't send commands to the terminal" {
  comparisons = [Comparison { smaller: 0, words: "\u{1b}[2J" }]
  larger = Object { ..object("2 m"), name: "\u{1b}", comparisons }
  film = Film.shortest(Exhibit.new("", [object("1 m"), larger]), brisk)
  expect comparison_list(film, Timeline.of(film))
    == "Comparisons:\n\u{fffd}, frames 15-18, copies drawn: \u{fffd}[2J\n"
}

fn warnings_for(objects: [Object]) -> Text {
  warnings(Film.shortest(Exhibit.new("", objects), brisk))
}

// The width and the length are in micrometers.
fn hair(name: Str, width: Int, length: Int) -> Object {
  Object { ..object("{width} um wide", width, length), name }
}

test "a speck comes after the longest of the earlier drawings" {
  objects = [
    hair("Short", 70, 7000),
    hair("Long", 80, 9000),
    hair("Latest", 90, 8000),
    hair("Egg", 100, 100),
    hair("Longer", 110, 9001),
    hair("Mite", 300, 200),
  ]
  expect warnings_for(objects) == """
    Egg is only a speck during its own caption, after Long.
    Mite is only a speck during its own caption, after Longer.

    """
}

test "of two drawings that are equally long, a speck comes after the first" {
  objects = [
    hair("First", each(70..80), 7000),
    hair("Second", each(80..90), 7000),
    object("0.1 mm"),
  ]
  expect warnings_for(objects) == "Thing is only a speck during its own caption, after First.\n"
}
