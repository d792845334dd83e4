test "an outline is moved to the origin, and redrawn at the standard size" {
  expect Outline.parse("M100 50 h20 v-5 z M100 45 h10") == Outline {
    width: 10_000.0,
    height: 2500.0,
    closed_paths: "M0 2500L10000 2500L10000 0L0 2500",
    open_paths: "M0 0L5000 0",
  }
}

test "a curve is measured by where it goes, and not by its control points" {
  (text, height) = each(
    ("M0 0 Q5 10 10 0", 5000.0),
    ("M0 0 C0 10 10 10 10 0", 7500.0),
    ("M0 0 A5 2 0 0 0 10 0 A5 2 0 0 0 0 0", 4000.0),
  )
  outline = Outline.parse(text)
  expect outline.width.is_near(10_000.0, 1e-6) and outline.height.is_near(height, 1e-6)
}

test "a side that's drawn as a nearly straight arc keeps the outline's shape" {
  outline = Outline.parse("M0 0 A1e18 1e18 0 0 0 10 0 v5 z")
  expect outline.width.is_near(10_000.0, 1e-6) and outline.height.is_near(5000.0, 1e-6)
  expect outline.open_paths == ""
}

test "a path with no Z is closed if it misses its start by no more than rounding" {
  expect Outline.parse("M0 0 h100 v50 L0.01 0").open_paths == ""
  expect Outline.parse("M0 0 h100 v50 L1 0").closed_paths == ""
}

test "an outline that can't be measured is refused" {
  expect Outline.parse(each("M1 1", "M1 1 z", "M0 0 h5", "M0 0 v5")) fails OutlineError.flat
  expect Outline.parse(
    each("M0 0 L1 2e9", "m1e308 0 1e308 1", "M0 0 A1e-320 1 0 0 0 5 5")
  ) fails OutlineError.out_of_range
}

test "a control point so far away that measuring would overflow is refused" {
  expect Outline.parse("M0 0 C1e200 0 1 1 1 1") fails OutlineError.out_of_range
}
