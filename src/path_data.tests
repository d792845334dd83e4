test "a closed subpath ends where it starts" {
  (a, b, c) = (vec2(1.0, 2.0), vec2(5.0, 2.0), vec2(5.0, 7.0))
  expect parse("M1 2 L5 2 L5 7 Z") == [[Curve.line(a, b), Curve.line(b, c), Curve.line(c, a)]]
}

test "each shorthand means the same as its long form" {
  (short, long) = each(
    ("M1 2 H5 V7", "M1 2 L5 2 L5 7"),
    ("m1 2 h4 v5 l-1-1", "M1 2 L5 2 L5 7 L4 6"),
    ("M1 2 L5 2 5 7 l1 1 1 0", "M1 2 L5 2 L5 7 L6 8 L7 8"),
    ("m1,2 4,0 0,5", "M1 2 L5 2 L5 7"),
    ("\n M1.5.5-2e1+3E-1 ", "M1.5 0.5 L-20 0.3"),
    ("M1 1 c0 2 2 3 4 3 s4 1 4 -3", "M1 1 C1 3 3 4 5 4 C7 4 9 5 9 1"),
    ("M1 1 q3 3 6 0 t6 0", "M1 1 Q4 4 7 1 Q10 -2 13 1"),
    ("M1 1 L6 2 T9 5", "M1 1 L6 2 Q6 2 9 5"),
    ("M0 0 Q3 3 6 0 S9 9 9 0", "M0 0 Q3 3 6 0 C6 0 9 9 9 0"),
    ("M1 1 a2 2 0 012 2", "M1 1 A2 2 0 0 1 3 3"),
    ("M1 1 A5 5 0 1 1 1 1 h2", "M1 1 L3 1"),
    ("M1 1 A0 2 0 0 1 3 3", "M1 1 L3 3"),
    ("M1 1 h2 v2 z m1 0 h1", "M1 1 L3 1 L3 3 L1 1 M2 1 L3 1"),
    ("M1 1 h2 v2 z v5", "M1 1 L3 1 L3 3 L1 1 M1 1 L1 6"),
    ("M9 9 M1 1 h2 M7 7", "M1 1 L3 1"),
  )
  expect parse(short) == parse(long)
}

test "an arc has two radii, a tilt, two flags and an end" {
  arc = Arc { radii: vec2(9.0, 4.0), degrees: 30.0, is_large: true, is_clockwise: false }
  expect parse("M1 2 A9 4 30 1 0 5 3") == [arc.curves(vec2(1.0, 2.0), vec2(5.0, 3.0))]
}

test "a mistake is reported where it is" {
  expect parse(each("", "L1 1")) fails scan.ParseError { message: "expected M", offset: 0, .. }
  expect parse("M0 0 L1") fails scan.ParseError { message: "expected a number", offset: 7, .. }
  expect parse("M0 0 L1e999 0") fails scan.ParseError { offset: 6, .. }
  expect parse("M0 0 X1 1") fails scan.ParseError { offset: 5, .. }
  expect parse("M0 0 h1 z 5") fails scan.ParseError { offset: 10, .. }
  expect parse("M0 0 A1 1 0 2 0 1 1") fails scan.ParseError { offset: 12, .. }
}
