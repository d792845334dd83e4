import vectors { vec2 }

test "an outline is moved to the origin, and redrawn at the standard size" {
  expect Outline.parse("M100 50 h20 v-5 z M100 45 h10") == Outline {
    width: 10_000.0,
    height: 2500.0,
    closed_paths: "M0 2500L10000 2500L10000 0L0 2500",
    open_paths: "M0 0L5000 0",
  }
}

test "a curve is measured by where it goes, and not by its control points" {
  (text, height) = each(
    ("M0 0 Q5 10 10 0", 5000.0),
    ("M0 0 C0 10 10 10 10 0", 7500.0),
    ("M0 0 A5 2 0 0 0 10 0 A5 2 0 0 0 0 0", 4000.0),
  )
  outline = Outline.parse(text)
  expect outline.width.is_near(10_000.0, 1e-6) and outline.height.is_near(height, 1e-6)
}

test "a side that's drawn as a nearly straight arc keeps the outline's shape" {
  outline = Outline.parse("M0 0 A1e18 1e18 0 0 0 10 0 v5 z")
  expect outline.width.is_near(10_000.0, 1e-6) and outline.height.is_near(5000.0, 1e-6)
  expect outline.open_paths == ""
}

test "a path with no Z is closed if it misses its start by no more than rounding" {
  expect Outline.parse("M0 0 h100 v50 L0.01 0").open_paths == ""
  expect Outline.parse("M0 0 h100 v50 L1 0").closed_paths == ""
}

test "an outline that can't be measured is refused" {
  expect Outline.parse(each("M1 1", "M1 1 z", "M0 0 h5", "M0 0 v5")) fails OutlineError.flat
  expect Outline.parse(
    each("M0 0 L1 2e9", "m1e308 0 1e308 1", "M0 0 A1e-320 1 0 0 0 5 5")
  ) fails OutlineError.out_of_range
}

test "a control point so far away that measuring would overflow is refused" {
  expect Outline.parse("M0 0 C1e200 0 1 1 1 1") fails OutlineError.out_of_range
}

fn stray_point_in(text: Str) -> Point? {
  var found: Point? = none
  _ = Outline.parse(text) catch StrayPoint(stray) { found = stray.position }
  found
}

test "a stray point is found however it's drawn, and whatever it's beside" {
  (text, x, y) = each(
    ("M0 0h10v4z M3 2h0 M-7 1h0 M30 2h0", -7.0, 1.0),
    ("M0 0h10v4z M30 2 30 2", 30.0, 2.0),
    ("M0 0h10v4z M30 2z h0", 30.0, 2.0),
    ("M0 0h10v4z M30 2a1 1 0 1 1 0 0h0", 30.0, 2.0),
    ("M0 0h10v4z M0.1 9 m0.2 0 H0.3", 0.3, 9.0),
    ("M100.1 100.2h10.3v4.1 m-110.4-104.3 L0 0", 0.0, 0.0),
    ("M0 0h10 M5 0.001h0", 5.0, 0.001),
    ("M0 0h10 M30 0h0", 30.0, 0.0),
    ("M0 0h1e-9v1e-9z M1e9 0h0", 1e9, 0.0),
  )
  expect stray_point_in(text) == vec2(x, y)
}

test "a stray point is found after any number of relative steps" {
  (count, step) = (each(10, 500, 5000, 50_000), each("l0.1 0.1", "m0.1 0v0.1"))
  text = "M0 0{step.repeat(count)} m9000 0 H{9000 + count / 10}"
  expect stray_point_in(text) == vec2(F64(9000 + count / 10), F64(count / 10))
}

test "a dot that isn't stray is drawn and measured" {
  outline = Outline.parse("M0 0h9950v4000z M3000 2000h0 M10000 4040h0")
  expect (outline.width, outline.height) == (10_000.0, 4040.0)
  expect outline.closed_paths.ends_with("M3000 2000L3000 2000M10000 4040L10000 4040")
  expect Outline.parse("M0 0h0 M10 1h0").closed_paths == "M0 0L0 0M10000 1000L10000 1000"
}

test "a mark with any length counts as part of the object" {
  mark = each("h1e-12", "v1v-1", "q0 1 0 0", "a0.1 0.1 0 0 0 -0.2 0a0.1 0.1 0 0 0 0.2 0")
  expect Outline.parse("M0 0h10v4z M40 2{mark} M30 2h0").height.is_near(1000.0, 1e-6)
}

test "a part that draws nothing isn't a stray point" {
  nothing = each("M30 2", "M30 2z", "M30 2a1 1 0 1 1 0 0")
  expect Outline.parse("M0 0h10v4z {nothing}") == Outline.parse("M0 0h10v4z")
}
