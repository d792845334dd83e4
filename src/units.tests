test "the units are listed from small to large" {
  expect Unit.all.map(unit => unit.to_meters(1.0)).is_sorted()
}

test "each symbol stands for its length" {
  lengths = [
    ("fm", 1e-15),
    ("pm", 1e-12),
    ("nm", 1e-9),
    ("µm", 1e-6),
    ("μm", 1e-6),
    ("um", 1e-6),
    ("mm", 0.001),
    ("cm", 0.01),
    ("m", 1.0),
    ("km", 1000.0),
    ("au", 149_597_870_700.0),
    ("ly", 299_792_458.0 * 365.25 * 86_400.0),
  ]
  for (symbol, meters) in lengths {
    unit = Unit.from_symbol(symbol) else panic("it's a unit")
    expect (unit.to_meters(1.0) / meters).is_near(1.0, 1e-15)
  }

  expect Unit.from_symbol("Mm") is none
}

test "numbers are written for visitors" {
  expect [0.0, 0.25, 8849.0, 1234.5].map(number_text) == ["0", "0.25", "8,849", "1,234.5"]
  expect [3e12, 1.25e-7].map(number_text) == ["3×10¹²", "1.25×10⁻⁷"]
}

test "a rough length has two digits, in a unit that suits it" {
  expect [0.01224, 0.000316, 1543.0, 1.0, 2e-18].map(meters => Length.rough(meters, 2).text())
    == ["1.2 cm", "320 µm", "1.5 km", "1 m", "0.002 fm"]
}
