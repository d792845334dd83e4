// The numbers in a comparison. They're worked out exactly from the stated sizes, and rounded once.
import ./fraction { Rounded }
import ./real_size { RealSize }
import ./units { Length }

// Writes how many times the size of `smaller` an object is.
pub fn times(object: RealSize, smaller: RealSize) -> Text {
  require smaller.meters < object.meters

  ratio = object.stated.exact_meters().over(smaller.stated.exact_meters())
  var significant = 2
  while times_text(ratio.rounded(significant)) == "1" { significant += 1 }
  times_text(ratio.rounded(significant))
}

fn times_text(number: Rounded) -> Text {
  if number.exponent >= 0 {
    return units.number_text(number.to_float(), in_full_below: 1e15)
  }

  // A number that's close to 1 can need more digits than a float has.
  digits = number.digits.decimal()
  point = digits.size + number.exponent
  (whole, places) = (digits[..point], digits[point..])
  if places.chars.all(digit => digit == '0') { whole } else { "{whole}.{places}" }
}

// Writes the size that an object would have if `smaller` were scaled to the size of `model`.
pub fn scaled_size(object: RealSize, smaller: RealSize, model: RealSize) -> Text {
  scale = model.stated.exact_meters().over(smaller.stated.exact_meters())
  length = Length.rough_exactly(object.stated.exact_meters().times(scale), 2)
  real_size.label(length, object.direction)
}
