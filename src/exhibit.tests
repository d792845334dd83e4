fn entry(name: Str, size: Str, outline: Str = "M0 0h2v1z") -> Entry {
  Entry { name, size, outline, color: none }
}

fn parse_entries(entries: [Entry]) -> Exhibit {
  Exhibit.parse(json.encode(Listing { objects: entries }))
}

test "objects are put in order of size, whatever their units, and ties keep their order" {
  exhibit = parse_entries([
    entry("Ship", "0.2 km"),
    entry("Tuna", "0.7 m"),
    entry("Cell", "900 µm"),
    entry("Cod", "70 cm"),
    entry("Ray", "700 mm wide"),
  ])
  expect exhibit.objects.map(object => object.name) == ["Cell", "Tuna", "Cod", "Ray", "Ship"]
}

test "a tie keeps its order when one of the sizes is in au" {
  exhibit = parse_entries([entry("Orbit", "1047185094.9 km"), entry("Disk", "7 au")])
  expect exhibit.objects.map(object => object.name) == ["Orbit", "Disk"]
}

test "every field is read" {
  exhibit = Exhibit.parse("""
    \{"title": "Sea", "objects": [\{"name": " Krill ", "size": "6 cm", "color": "#ff8000",
      "caption": "Small,\\n but  many.", "outline": "M0 0q1 1 4 0a1 1 0 0 1 0 1z"}]}
    """)
  krill = exhibit.objects[0]
  expect (exhibit.title, krill.name, krill.caption) == ("Sea", "Krill", "Small, but many.")
  expect krill.size.meters == 0.06 and krill.color == colors.rgb(255, 128, 0)
}

test "a mistake names its object" {
  expect parse_entries([]) fails ExhibitError { message: "there are no objects" }
  expect parse_entries([entry(" ", "1 m")]) fails ExhibitError { message: "object 1 has no name" }
  expect parse_entries([entry("Cod", "1 m"), entry("cod", "2 m")]) fails ExhibitError {
    message: "cod: it's listed twice",
  }

  expect parse_entries([entry("Cod", "0 m")]) fails ExhibitError {
    message: "Cod: a size has to be from 1e-50 m to 1e50 m",
  }

  expect parse_entries([entry("Cod", "1 m", "M0 0 L1")]) fails ExhibitError {
    message: "Cod: expected a number at character 8 of the outline",
  }

  expect parse_entries([entry("Cod", "1 m", "M0 0 h5")]) fails ExhibitError {
    message: "Cod: an outline has to be at least 1e-9 wide and high",
  }

  expect parse_entries([
    Entry { ..entry("Cod", "1 m"), color: colors.parse("#ffffff00") },
  ]) fails ExhibitError { message: "Cod: a color can't be transparent" }
}

// `written` is the hold's value, in JSON.
fn hold_of(written: Str) -> Duration? {
  hold = RawJson.read_json(written) else panic("it's JSON")
  parse_entries([Entry { ..entry("Cod", "1 m"), hold }]).objects[0].hold
}

test "a hold is a length of time, and is optional" {
  expect parse_entries([entry("Cod", "1 m")]).objects[0].hold is none
  expect hold_of(`"7.5s"`) == 7.5s
  expect hold_of(each(`"1m30s"`, `"1m 30s"`, `"1.5m"`)) == 90s
  expect hold_of(`"1.000001s"`) == 1s + 1us
}

test "any other hold is refused" {
  written = each(
    `"a while"`,
    `"12"`,
    `""`,
    `"-3s"`,
    `"5.0000001s"`,
    `"99999y"`,
    `"--help"`,
    `12`,
    `null`,
    `true`,
    `["12s"]`,
    `{"s": 12}`,
  )
  expect hold_of(written) fails ExhibitError {
    message: `Cod: "hold" has to be a length of time, such as "7.5s" or "1m30s"`,
  }
}

fn comparison(smaller: Str, model: Text? = none, text: Str = "") -> ComparisonEntry {
  ComparisonEntry { smaller, model, text }
}

// Gives the diver some comparisons. The film has the krill, seal, diver, tuna and whale, in turn.
fn diver_with(compare: [ComparisonEntry]) -> Object {
  exhibit = parse_entries([
    entry("Whale", "30 m"),
    entry("Gray seal", "200 cm"),
    Entry { ..entry("Diver", "2 m tall"), compare },
    entry("Tuna", "2 m"),
    entry("Krill", "5 cm"),
  ])
  exhibit.objects[2]
}

fn words_for(listed: ComparisonEntry) -> Text { diver_with([listed]).comparisons[0].words }

test "comparisons keep the curator's order, and find their objects whatever the case or spacing" {
  compare = [comparison("CAFE\u{301}  cod", " blue\u{a0}WHALE"), comparison("krill ")]
  exhibit = parse_entries([
    Entry { ..entry("Blue whale", "30 m long"), compare },
    entry("Café cod", "1 m"),
    entry("Krill", "6 cm"),
  ])
  expect exhibit.objects.map(object => object.comparisons.size) == [0, 0, 2]
  expect exhibit.objects[2].comparisons.map(each => (Int(each.smaller), copy each.words)) == [
    (1, "If Café cod were the size of Blue whale, this would be about 900 m long."),
    (0, "About 500 times the size of Krill."),
  ]
}

test "a comparison is refused for a name that no object has" {
  expect diver_with([each(comparison("Kril"), comparison("Krill", "Kril"))]) fails ExhibitError {
    message: `Diver: there's no object named "Kril" for its comparison`,
  }
}

test "an object can only be compared with a smaller one" {
  name = each("Gray seal", "Diver", "Tuna", "Whale")
  expect diver_with([comparison(name.lower_ascii())]) fails ExhibitError {
    message: "Diver: \"with\" names {name}, which is not smaller",
  }
}

test "a comparison can scale to any object that doesn't come later" {
  expect words_for(comparison("Krill", "Krill", "\{size}")) == "2 m tall"
  expect words_for(comparison("Krill", each("Gray seal", "Diver"), "\{size}")) == "80 m tall"

  later = each("Tuna", "Whale")
  expect diver_with([comparison("Krill", later)]) fails ExhibitError {
    message: "Diver: \"as\" names {later}, which comes later in the film",
  }
}

test "the curator's text is filled in, unless it's blank" {
  expect words_for(comparison("Krill", text: each("", " \n\u{a0}")))
    == "About 40 times the size of Krill."
  expect words_for(comparison("Krill", text: " Far\n larger. ")) == "Far larger."
  expect words_for(comparison("Krill", "Diver", "\{times}, \{size}; \{times}, \{size}"))
    == "40, 80 m tall; 40, 80 m tall"
}

test "any other braces in a text are refused" {
  text = each(`{`, `}`, `{}`, `{Times}`, `{ times }`, `{{times}}`, `{times`, `{si{times}ze}`)
  expect diver_with([comparison("Krill", "Diver", text)]) fails ExhibitError {
    message: `Diver: a comparison's text can only have braces in {times} and {size}`,
  }

  expect diver_with([comparison("Krill", text: `{size}`)]) fails ExhibitError {
    message: `Diver: a comparison needs "as" to fill in the braces of {size}`,
  }
}

test "braces in names and captions stay plain text" {
  compare = [comparison(`{size}`), comparison(`{size}`, `{times}`)]
  larger = Entry { ..entry(`{times}`, "3 m"), caption: `{times} {`, compare }
  object = parse_entries([entry(`{size}`, "1 m"), larger]).objects[1]
  expect object.caption == `{times} {`
  expect object.comparisons.map(each => copy each.words) == [
    `About 3 times the size of {size}.`,
    `If {size} were the size of {times}, this would be about 9 m.`,
  ]
}

// A drawing's numbers are whole, and are all written with one exponent. So the tests' arithmetic is
// exact, while the program's has to cope with rounding.
type Exponent = Int where -10 <= it <= 3
type Hundredth = Int where 1 <= it <= 300

// Where a drawing's body lies along one axis.
data Span { start: i16, hundredth: Hundredth }

type Distance = inside | at_the_limit | just_beyond | far(u8)

data Offset { distance: Distance, is_before: Bool }

fn Offset.is_stray(self) -> Bool { @distance is :just_beyond | :far(_) }

fn Span.at(self, offset: Offset) -> Int {
  outward = match offset.distance {
    :inside => -@hundredth
    :at_the_limit => @hundredth
    :just_beyond => @hundredth + 1
    :far(times) => @hundredth * (Int(times) + 2)
  }

  if offset.is_before { @start - outward } else { @start + 100 * @hundredth + outward }
}

// The ways to draw a dot. HERE stands for its position.
table Stroke     | commands: Str {
  flat           | "h0"
  closed         | "v0z"
  repeated       | "l0 0 0 0h0"
  line           | "L HERE"
  cubic          | "c0 0 0 0 0 0s0 0 0 0"
  quadratic      | "q0 0 0 0t0 0"
  absolute_curve | "Q HERE HERE S HERE HERE Z"
}

data Dot { x: Offset, y: Offset, stroke: Stroke, is_relative: Bool }

test "an outline is refused for its first stray dot, and for no other" (
  across: Span,
  down: Span,
  dots: List<Dot>,
  exponent: Exponent,
) {
  // The body has two parts, and neither fills its box.
  var pen = (Int(across.start), Int(down.start))
  corner = pair(pen, exponent)
  var path = "M{pair((pen.0 + 100 * across.hundredth, pen.1), exponent)} L{corner}"
    + "M{pair((pen.0, pen.1 + 100 * down.hundredth), exponent)} L{corner}"
  for dot in dots {
    here = (across.at(dot.x), down.at(dot.y))
    step = (here.0 - pen.0, here.1 - pen.1)
    path.add(if dot.is_relative { "m{pair(step, exponent)}" } else { "M{pair(here, exponent)}" })
    path.add(dot.stroke.commands.replace("HERE", pair(here, exponent)))
    pen = here
  }

  var message = ""
  _ = parse_entries([entry("Cod", "1 m", path)]) catch e { message = e.message }
  if dots.first_where(dot => dot.x.is_stray() or dot.y.is_stray()) is some(stray) {
    position = pair((across.at(stray.x), down.at(stray.y)), exponent)
    expect message.starts_with("Cod: the outline has a stray point at {position}. ")
  } else {
    expect message == ""
  }
}

fn pair(point: (Int, Int), exponent: Exponent) -> Text {
  "{F64.from_decimal(point.0, exponent)}, {F64.from_decimal(point.1, exponent)}"
}

table Space | typed: Str | is_no_break: Bool {
  plain     | " "        | false
  line_feed | "\n"       | false
  thin      | "\u{2009}" | false
  wide      | "\u{3000}" | false
  no_break  | "\u{a0}"   | true
  figure    | "\u{2007}" | true
  narrow    | "\u{202f}" | true
}

type Spaces = List<Space> where it.size <= 3

fn typed(spaces: [Space]) -> Text { spaces.map(space => space.typed).join("") }

test "a lone no-break space is kept in all of the curator's words, and other spacing is tidied" (
  before: Spaces,
  between: List<Spaces>,
  after: Spaces,
) {
  var written = "{typed(before)}é", tidy = "é", plain = "É"
  for spaces in between {
    written.add("{typed(spaces)}7")
    plain.add(if spaces.is_empty() { "7" } else { " 7" })
    tidy.add(match spaces {
      [] => "7"
      [only] if only.is_no_break => "{only.typed}7"
      else => " 7"
    })
  }

  written.add(typed(after))
  compare = [comparison(plain, text: written), comparison(written)]
  objects = [entry(written, "1 m"), Entry { ..entry("Cod", "2 m"), caption: written, compare }]
  exhibit = Exhibit.parse(json.encode(Listing { title: written, objects }))
  cod = exhibit.objects[1]
  expect exhibit.title == tidy and exhibit.objects[0].name == tidy and cod.caption == tidy
  expect cod.comparisons.map(each => copy each.words) == [tidy, "About 2 times the size of {tidy}."]

  expect parse_entries([entry(written, "1 m"), entry(plain, "2 m")]) fails ExhibitError { .. }
}
