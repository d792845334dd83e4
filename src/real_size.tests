test "a size has a number, a unit and perhaps a direction" {
  expect RealSize.parse("6 cm") == RealSize {
    stated: Length { amount: 6.0, unit: :centimeter },
    direction: none,
    meters: 0.06,
    side: :longest,
    label: "6 cm",
  }

  expect RealSize.parse(" 0.8um wide ") == RealSize {
    stated: Length { amount: 0.8, unit: :micrometer },
    direction: :wide,
    meters: 8e-7,
    side: :width,
    label: "0.8 µm wide",
  }

  expect RealSize.parse("8.849e3\u{a0}m tall") == RealSize {
    stated: Length { amount: 8849.0, unit: :meter },
    direction: :tall,
    meters: 8849.0,
    side: :height,
    label: "8,849 m tall",
  }
}

test "the same length in two units is exactly equal" (count: u16) {
  centimeters = Int(count) + 1
  expect RealSize.parse("{centimeters} cm").meters
    == RealSize.parse("{centimeters / 100}.{(centimeters % 100).zero_pad(2)} m").meters
}

type Shift = Int where -25 <= it <= 25

test "a length in any unit is exactly equal to the same in meters" (count: u16, shift: Shift) {
  (symbol, digits, exponent) = each(
    ("fm", 1, -15),
    ("pm", 1, -12),
    ("nm", 1, -9),
    ("µm", 1, -6),
    ("mm", 1, -3),
    ("cm", 1, -2),
    ("km", 1, 3),
    ("au", 149_597_870_700, 0),
    ("ly", 299_792_458 * 31_557_600, 0),
  )
  amount = i128(count) + 1
  expect RealSize.parse("{amount}e{shift} {symbol}").meters
    == RealSize.parse("{amount * digits}e{shift + exponent} m").meters
}

test "a size that can't be understood is refused" {
  expect RealSize.parse(each("", "cm", "6", "1,500 m", "6 cm long or so", "NaN m")) fails :malformed
  expect RealSize.parse("6 furlongs") fails :unknown_unit
  expect RealSize.parse("6 cm round") fails :unknown_direction
  expect RealSize.parse(each("0 m", "-1 m", "1e-51 m", "1e48 km", "1e308 ly")) fails :out_of_range
}
