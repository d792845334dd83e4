// The units of length that curators write and the ruler shows.
import ./fraction { Fraction }

// A unit is `factor` times ten to the power `exponent`, in meters. The rows go from small to large.
pub table Unit      | symbol: Str | plural: Str          | exponent: Int | factor: Int        | hint: Str {
  femtometer        | "fm"        | "femtometers"        | -15           | 1                  | "a million to the nanometer"
  picometer         | "pm"        | "picometers"         | -12           | 1                  | "a thousand to the nanometer"
  nanometer         | "nm"        | "nanometers"         | -9            | 1                  | "a million to the millimeter"
  micrometer        | "µm"        | "micrometers"        | -6            | 1                  | "a thousand to the millimeter"
  millimeter        | "mm"        | "millimeters"        | -3            | 1                  | "a thousand to the meter"
  centimeter        | "cm"        | "centimeters"        | -2            | 1                  | "a hundred to the meter"
  meter             | "m"         | "meters"             | 0             | 1                  | "each about one long stride"
  kilometer         | "km"        | "kilometers"         | 3             | 1                  | "each a thousand meters"
  astronomical_unit | "au"        | "astronomical units" | 2             | 1_495_978_707      | "each from Earth to the Sun"
  light_year        | "ly"        | "light-years"        | 2             | 94_607_304_725_808 | "each as far as light goes in a year"
}

// Micrometers can also be typed with a u, or with the Greek mu in place of the micro sign.
pub fn Unit.from_symbol(symbol: Str) -> Unit? {
  if symbol is "um" | "\u{3bc}m" { return :micrometer }
  Unit.all.first_where(unit => unit.symbol == symbol)
}

// Returns the largest unit that fits in a length, or the smallest unit if none does.
pub fn Unit.largest_within(meters: F64) -> Unit {
  Unit.all.last_where(unit => unit.to_meters(1.0) <= meters) else :femtometer
}

// This works in decimal and only rounds at the end, so that 70 cm is exactly equal to 0.7 m.
// A length that's too large for a float is infinite.
pub fn Unit.to_meters(self, amount: F64) -> F64 {
  (digits, exponent) = decimal_digits(amount)
  "{i128(digits) * @factor}e{exponent + @exponent}".to_float() else F64.infinity()
}

fn Unit.exact_meters(self) -> Fraction { Fraction.of_decimal(@factor, @exponent) }

fn decimal_digits(number: F64) -> (Int, Int) {
  number.decimal_digits() else panic("lengths are finite")
}

// Writes a number that isn't negative as a visitor would expect it: 0.25, 8,849 or 3×10¹².
pub fn number_text(number: F64, in_full_below: F64 = 1e9) -> Text {
  if number == 0.0 or 1e-4 <= number < in_full_below {
    (whole, fraction) = number.without_exponent().cut('.')
    grouped = (whole.to_int() else panic("it's below the limit")).with_commas()
    return if fraction is some(places) { "{grouped}.{places}" } else { grouped }
  }

  (digits, exponent) = decimal_digits(number)
  places = "{digits}".size - 1
  "{F64.from_decimal(digits, -places)}×10{superscript(exponent + places)}"
}

fn superscript(number: Int) -> Text {
  raised_digits = "⁰¹²³⁴⁵⁶⁷⁸⁹".char_list()
  var text = ""
  for character in "{number}".chars {
    text.push_char(if character.to_digit(10) is some(digit) { raised_digits[digit] } else { '⁻' })
  }

  text
}

// Rounds a positive number to a count of significant digits.
pub fn rounded(number: F64, significant: Int) -> F64 {
  (digits, exponent) = decimal_digits(number)
  dropped = max("{digits}".size - significant, 0)
  kept = digits.mul_div(1, 10.pow(dropped), :half_up) else panic("dividing can't overflow")
  F64.from_decimal(kept, exponent + dropped)
}

pub data Length { amount: F64, unit: Unit }

// Rounds a length to a count of significant digits, in the unit that suits it.
pub fn Length.rough(meters: F64, significant: Int) -> Length {
  unit = Unit.largest_within(meters)
  Length { amount: rounded(meters / unit.to_meters(1.0), significant), unit }
}

// The same for an exact length, where a float's error could tip the unit or the last digit.
pub fn Length.rough_exactly(meters: Fraction, significant: Size) -> Length {
  unit = Unit.all.last_where(unit => not meters.is_below(unit.exact_meters())) else :femtometer
  Length { amount: meters.over(unit.exact_meters()).rounded(significant).to_float(), unit }
}

pub fn Length.meters(self) -> F64 { @unit.to_meters(@amount) }

// This takes the amount as it's written in decimal.
pub fn Length.exact_meters(self) -> Fraction {
  (digits, exponent) = decimal_digits(@amount)
  Fraction.of_decimal(digits, exponent).times(@unit.exact_meters())
}

pub fn Length.text(self) -> Text { "{number_text(@amount)} {@unit.symbol}" }
