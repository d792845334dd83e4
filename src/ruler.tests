import ./viewer

test "the ruler goes through every unit once, in order, and always has numbers" {
  var seen = List<Unit>()
  for step in -1000..=1000 {
    view = View { left: 0.0, width: 10.0.pow(F64(step) / 20.0) }
    unit = unit_for(view)
    seen.push(unit)
    expect 3 <= ticks(view, unit).filter_map(tick => draw_number(tick, unit)).size <= 11
  }

  seen.dedup()
  expect seen == Unit.all
}

test "the unit changes when the ruler can show two of the next" {
  expect unit_for(View { left: 0.0, width: 2.28 }) == :centimeter
  expect unit_for(View { left: 0.0, width: 2.29 }) == :meter
}

test "the ruler names and explains the unit that its numbers are in" {
  (meters, symbol, name, hint) = each(
    (1e-15, "fm", "femtometers", "a million to the nanometer"),
    (1e-12, "pm", "picometers", "a thousand to the nanometer"),
    (1e-9, "nm", "nanometers", "a million to the millimeter"),
    (1e-6, "µm", "micrometers", "a thousand to the millimeter"),
    (1e-3, "mm", "millimeters", "a thousand to the meter"),
    (1e-2, "cm", "centimeters", "a hundred to the meter"),
    (1.0, "m", "meters", "each about one long stride"),
    (1e3, "km", "kilometers", "each a thousand meters"),
    (1.495979e11, "au", "astronomical units", "each from Earth to the Sun"),
    (9.46073e15, "ly", "light-years", "each as far as light goes in a year"),
  )
  marks = viewer.visible_marks(draw(View { left: 0.0, width: 8.0 * meters }).xml())
  words = marks.filter(mark => mark.kind == :text and mark.style.part == "/ruler")
  expect words.map(mark => mark.text) == [name, hint]
  expect marks.any(mark => mark.text == "1 {symbol}" and mark.points[0].x == 80.0 + 1280.0 / 8.0)
}

type Hundredths = Int where -5000 <= it <= 5000

test "the ticks are evenly spaced from zero, and every number is under one" (power: Hundredths) {
  view = View { left: 0.0, width: 10.0.pow(F64(power) / 100.0) }
  marks = viewer.visible_marks(draw(view).xml())
  lines = marks.filter(mark => mark.kind == :path).map(mark => mark.bounds())
  (edge, hanging) = (lines[0], lines[1..])
  expect edge.left == 80.0 and edge.right == 1200.0

  last = hanging[hanging.size - 1].left
  step = (last - 80.0) / F64(hanging.size - 1)
  expect last <= 1200.0 <= last + step + 0.01
  for index, tick in hanging {
    expect tick.left.is_near(80.0 + F64(index) * step, 0.011)
    expect tick.top == edge.top and tick.height() > 2.0
  }

  for number in marks.filter(mark => mark.style.part == "/ruler/tick") {
    expect hanging.any(tick => tick.left == number.points[0].x and tick.height() > 10.0)
    expect number.style.text_anchor == "middle"
  }
}
