import ./samples { as_typed }
import ./units { Unit }

fn times_of(object: Str, smaller: Str) -> Text {
  times(RealSize.parse(object), RealSize.parse(smaller))
}

fn size_of(object: Str, smaller: Str, model: Str) -> Text {
  scaled_size(RealSize.parse(object), RealSize.parse(smaller), RealSize.parse(model))
}

test "a ratio is rounded once, to two digits, with halves going up" {
  expect times_of("30 m", "8 m") == "3.8"
  expect times_of("29 cm", "20 cm") == "1.5"
  expect times_of("28.9999 cm", "20 cm") == "1.4"
  expect times_of("1.992 m", "20 cm") == "10"
  expect times_of("300 m tall", "100 m long") == "3"
  expect times_of("30 m", "6 cm") == "500"
  expect times_of("0.29 ly", "0.2 ly") == "1.5"
  expect times_of("1 ly", "1 au") == "63,000"
}

test "a ratio takes the fewest extra digits that keep it from being 1" {
  expect times_of("21 cm", "20 cm") == "1.1"
  expect times_of("20.99 cm", "20 cm") == "1.05"
  expect times_of("20.1 cm", "20 cm") == "1.01"
  expect times_of("20.03 cm", "20 cm") == "1.002"
  expect times_of("8 m", "7.999999999999999 m") == "1.0000000000000001"
}

test "a ratio is written out if it's below 10¹⁵ once it's rounded" {
  expect times_of("10.9 km", "0.7 um") == "16,000,000,000"
  expect times_of("0.9949 m", "1 fm") == "990,000,000,000,000"
  expect times_of(each("0.995 m", "1 m"), "1 fm") == "1×10¹⁵"
  expect times_of("1.55 m", "1 fm") == "1.6×10¹⁵"
  expect times_of("1e50 m", "1e-50 m") == "1×10¹⁰⁰"
}

test "a scaled size is written like a gap's, with the object's own word" {
  expect size_of("30 m long", "6 cm wide", "2.2 m tall") == "1.1 km long"
  expect size_of("10.9 km deep", "0.7 um", "3 mm") == "47,000 km deep"
  expect size_of("29 cm", "20 cm long", "1 m long") == "1.5 m"
  expect size_of("1.992 m", "20 cm", "20 cm") == "2 m"
  expect size_of("999 m", "1 m", "1 m") == "1,000 m"
  expect size_of("2 m", "1 m", "1e-18 m") == "0.002 fm"
  expect size_of("1e50 m", "1e-50 m", "1e50 m") == "1.1×10¹³⁴ ly"
}

test "a scaled size of exactly one unit is written in that unit" {
  (unit, count) = (each(Unit.all), each(3, 7, 11, 49))
  expect size_of("{count} {unit.symbol}", "{count}e-16 m", "1e-16 m") == "1 {unit.symbol}"
}

type TwoDigits = Int where 11 <= it <= 99
type Divisor = Int where 1 <= it <= 99_999
type Powers = Int where 0 <= it <= 40

// The sizes are built from the answer, so that the test does no dividing or rounding.
test "every ratio from half a digit below an answer to just under half above has that answer" (
  answer: TwoDigits,
  divisor: Divisor,
  powers: Powers,
) {
  millionths = answer * 1_000_000 + each(-500_000, 0, 499_999)
  symbol = each("fm", "cm", "au", "ly")
  printed = times_of("{millionths * divisor}e{powers - 27} {symbol}", "{divisor}e-20 {symbol}")
  expect as_typed(printed).to_float() == F64.from_decimal(answer, powers - 1)
  expect printed.contains("×") == (powers >= 15)
}

test "so does every scaled size" (answer: TwoDigits, divisor: Divisor) {
  millionths = answer * 1_000_000 + each(-500_000, 0, 499_999)
  symbol = each(Unit.all).symbol
  expect size_of("{millionths * divisor} km high", "{divisor} m", "1e-10 {symbol}")
    == "{F64(answer) / 10.0} {symbol} high"
}
