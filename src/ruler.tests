test "the ruler goes through every unit once, in order, and always has numbers" {
  var seen = List<Unit>()
  for step in -1000..=1000 {
    view = View { left: 0.0, width: 10.0.pow(F64(step) / 20.0) }
    unit = unit_for(view)
    seen.push(unit)
    expect 3 <= ticks(view, unit).filter_map(tick => draw_number(tick, unit)).size <= 11
  }

  seen.dedup()
  expect seen == Unit.all
}

test "the unit changes when the ruler can show two of the next" {
  expect unit_for(View { left: 0.0, width: 2.28 }) == :centimeter
  expect unit_for(View { left: 0.0, width: 2.29 }) == :meter
}
