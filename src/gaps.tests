import ./samples { Sketches, exhibit_of, object }

test "a step of exactly the largest ratio isn't a gap" (tenths: u8) {
  count = Int(tenths) + 1
  expect find([object("{count}e-1 mm"), object("{count} mm")], 10.0).is_empty()
  expect find([object("{count}e-1 mm"), object("{count} cm")], 10.0)[0].suggested_meters.size == 1
}

test "a gap comes with sizes that would fill it" {
  [gap] = find([object("1 mm"), object("5 mm"), object("5 m")], 10.0) else panic("there's one")
  expect gap.larger == 2 and gap.ratio == 1000.0
  expect gap.suggested_meters.map(meters => meters.round_to(9)) == [0.05, 0.5]
}

test "the suggested sizes close every gap, and fewer wouldn't" (sketches: Sketches) {
  max_ratio: MaxRatio = each(2.0, 10.0)
  objects = exhibit_of(sketches).objects
  gaps = find(objects, max_ratio)

  given = objects.map(each => F64(each.size.meters))
  sizes = (given + gaps.flat_map(gap => gap.suggested_meters)).sorted_by(meters => meters)
  for i in 1..sizes.size { expect sizes[i] / sizes[i - 1] <= max_ratio + 1e-9 }
  for gap in gaps {
    expect given[gap.larger] / given[gap.larger - 1] > max_ratio.powi(gap.suggested_meters.size)
  }
}
