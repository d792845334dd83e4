test "a closed subpath ends where it starts" {
  (a, b, c) = (vec2(1.0, 2.0), vec2(5.0, 2.0), vec2(5.0, 7.0))
  expect parse("M1 2 L5 2 L5 7 Z") == [[Curve.line(a, b), Curve.line(b, c), Curve.line(c, a)]]
}

test "each shorthand means the same as its long form" {
  (short, long) = each(
    ("M1 2 H5 V7", "M1 2 L5 2 L5 7"),
    ("m1 2 h4 v5 l-1-1", "M1 2 L5 2 L5 7 L4 6"),
    ("M1 2 L5 2 5 7 l1 1 1 0", "M1 2 L5 2 L5 7 L6 8 L7 8"),
    ("m1,2 4,0 0,5", "M1 2 L5 2 L5 7"),
    ("\n M1.5.5-2e1+3E-1 ", "M1.5 0.5 L-20 0.3"),
    ("M1 1 c0 2 2 3 4 3 s4 1 4 -3", "M1 1 C1 3 3 4 5 4 C7 4 9 5 9 1"),
    ("M1 1 q3 3 6 0 t6 0", "M1 1 Q4 4 7 1 Q10 -2 13 1"),
    ("M1 1 L6 2 T9 5", "M1 1 L6 2 Q6 2 9 5"),
    ("M0 0 Q3 3 6 0 S9 9 9 0", "M0 0 Q3 3 6 0 C6 0 9 9 9 0"),
    ("M1 1 a2 2 0 012 2", "M1 1 A2 2 0 0 1 3 3"),
    ("M1 1 A5 5 0 1 1 1 1 h2", "M1 1 L3 1"),
    ("M1 1 A0 2 0 0 1 3 3", "M1 1 L3 3"),
    ("M1 1 h2 v2 z m1 0 h1", "M1 1 L3 1 L3 3 L1 1 M2 1 L3 1"),
    ("M1 1 h2 v2 z v5", "M1 1 L3 1 L3 3 L1 1 M1 1 L1 6"),
    ("M9 9 M1 1 h2 M7 7", "M1 1 L3 1"),
  )
  expect parse(short) == parse(long)
}

test "a curve is only mirrored by the command that comes straight after it" {
  between = each("M6 0", "L6 0", "h0", "v0", "zM6 0", "z", "A1 1 0 0 1 6 0.5", "a1 1 0 1 1 1e-20 0")
  (curve, smooth, long) =
    each(("C1 3 5 3 6 0", "s1 2 3 4", "c0 0 1 2 3 4"), ("Q3 3 6 0", "t3 4", "q0 0 3 4"))
  expect parse("M6 0{curve}{between}{smooth}") == parse("M6 0{curve}{between}{long}")
}

test "an arc has two radii, a tilt, two flags and an end" {
  arc = Arc { radii: vec2(9.0, 4.0), degrees: 30.0, is_large: true, is_clockwise: false }
  expect parse("M1 2 A9 4 30 1 0 5 3") == [arc.curves(vec2(1.0, 2.0), vec2(5.0, 3.0))]
}

test "a mistake is reported where it is" {
  expect parse(each("", "L1 1")) fails scan.ParseError { message: "expected M", offset: 0, .. }
  expect parse("M0 0 L1") fails scan.ParseError { message: "expected a number", offset: 7, .. }
  expect parse("M0 0 L1e999 0") fails scan.ParseError { offset: 6, .. }
  expect parse("M0 0 X1 1") fails scan.ParseError { offset: 5, .. }
  expect parse("M0 0 h1 z 5") fails scan.ParseError { offset: 10, .. }
  expect parse("M0 0 A1 1 0 2 0 1 1") fails scan.ParseError { offset: 12, .. }
}

// Each command that can move the pen. END stands for the point that it goes to, and X or Y for one
// coordinate of that.
table Command | relative: Str {
  move        | "m END"
  line        | "l END"
  more_lines  | "l0 0 END"
  level       | "h X"
  upright     | "v Y"
  cubic       | "c0.1 0.2 0.3 0.4 END"
  smooth      | "s0.1 0.7 END"
  quadratic   | "q0.3 0.1 END"
  mirrored    | "t END"
  arc         | "a0.3 0.7 10 1 0 END"
  close       | "z"
}

type Notation = plain | padded | scientific
type Places = Int where 0 <= it <= 18

// A step's coordinates are where it ends, as whole numbers of the last decimal place.
data Step { command: Command, is_relative: Bool, x: i32, y: i32, notation: Notation }

fn Notation.written(self, number: Int, places: Places) -> Text {
  (whole, part) = (number.abs() / 10.pow(places), number.abs() % 10.pow(places))
  decimals = if places == 0 { "" } else { part.zero_pad(places) }
  match self {
    :plain => "{if number < 0 { "-" } else { "" }}{whole}.{decimals}"
    :padded => "{if number < 0 { "-" } else { "+" }}0{whole}.{decimals}00E+0"
    :scientific => "{number}e-{places}"
  }
}

// Returns the path data, and exactly where it leaves the pen.
fn walk(steps: [Step], places: Places) -> (Text, Int, Int) {
  var path = "M0 0", x = 0, y = 0, subpath_start = (0, 0)
  for step in steps {
    (end_x, end_y) = match step.command {
      :level => (Int(step.x), y)
      :upright => (x, Int(step.y))
      :close => subpath_start
      else => (Int(step.x), Int(step.y))
    }

    across = step.notation.written(if step.is_relative { end_x - x } else { end_x }, places)
    down = step.notation.written(if step.is_relative { end_y - y } else { end_y }, places)
    command = if step.is_relative {
      step.command.relative
    } else {
      step.command.relative.upper_ascii()
    }

    path.add(command.replace("END", "X Y").replace("X", across).replace("Y", down))
    x = end_x
    y = end_y
    if step.command is :move { subpath_start = (x, y) }
  }

  (path, x, y)
}

test "an arc that ends where it starts changes nothing, however its start was reached" (
  steps: List<Step>,
  places: Places,
  notation: Notation,
) {
  (path, x, y) = walk(steps, places)
  here = "{notation.written(x, places)} {notation.written(y, places)}"
  for arc in ["A20 20 0 1 0 {here}", "A0 0 0 0 1 {here}", "a20 20 0 1 1 0 -0.0"] {
    for rest in ["", "z", "l1 1", "s1 2 3 4", "t1 2"] {
      expect parse("{path}{arc}{rest}") == parse("{path}{rest}")
    }
  }
}

test "an arc that ends one in the last place from its start is drawn" (
  steps: List<Step>,
  places: Places,
  notation: Notation,
) {
  (path, x, y) = walk(steps, places)
  for (end_x, end_y) in [(x + 1, y), (x, y - 1)] {
    end = "{notation.written(end_x, places)} {notation.written(end_y, places)}"
    circle = parse("{path}m0 0A20 20 0 1 0 {end}").last() else panic("it's drawn")
    expect circle.any(curve => (curve.end - circle[0].start).length() > 39.0)
  }
}

test "where an arc ends goes by every digit that's written" {
  (path, end, is_drawn) = each<(Text, Text, Bool)>(
    ("M0.10000000000000001 2h0.20000000000000001", "0.30000000000000002", false),
    ("M.1{"0".repeat(400)}1 2h.2h-1e-402", ".3", false),
    ("M0.1 2h0.2h1e-99999999999999999999h-10e-100000000000000000000", "0.3", false),
    ("M0.1 2m1e20 0m-1e20 0h0.2h0e99999999999999999999", "0.3", false),
    ("M0 2{"h0.1".repeat(50_000)}", "5e3", false),
    ("M0 2{"h0.1".repeat(50_000)}", "5000.000000001", true),
    ("M0.1 2h0.2", "0.3000000000000002", true),
    ("M0.1 2h0.2", "-0.3", true),
  )
  expect (parse("{path}A20 20 0 1 0 {end} 2") != parse(path)) == is_drawn
}

test "an arc draws nothing if its ends differ by less than a float can tell" {
  expect parse("M0 0H1A20 20 0 1 0 1.00000000000000001 0") == parse("M0 0H1")
}
