// Exact arithmetic on positive numbers. In floats, 0.29 / 0.2 is just under 1.45, and rounds down.
import big { Integer }

pub type Fraction { pub readonly numerator: Integer, pub readonly denominator: Integer }
  claim @numerator.value() > 0 and @denominator.value() > 0

// Returns `digits` times ten to the power `exponent`.
pub fn Fraction.of_decimal(digits: Int, exponent: Int) -> Fraction {
  require digits > 0

  Fraction {
    numerator: power_of_ten(max(exponent, 0)).mul_int(digits),
    denominator: power_of_ten(max(-exponent, 0)),
  }
}

fn power_of_ten(exponent: Size) -> Integer { Integer.from_int(10).pow(exponent) }

// Returns 1 for a negative exponent, which belongs on the other side of a fraction.
spec fn ten_to(exponent: Int) -> Int { big.power(10, exponent) }

pub fn Fraction.times(self, other: Fraction) -> Fraction {
  Fraction {
    numerator: @numerator.mul(other.numerator),
    denominator: @denominator.mul(other.denominator),
  }
}

pub fn Fraction.over(self, other: Fraction) -> Fraction {
  Fraction {
    numerator: @numerator.mul(other.denominator),
    denominator: @denominator.mul(other.numerator),
  }
}

pub fn Fraction.is_below(self, other: Fraction) -> Bool {
  @numerator.mul(other.denominator).compare(other.numerator.mul(@denominator)) < 0
}

// The number is `digits` times ten to the power `exponent`.
pub data Rounded { digits: Integer, exponent: Int }

// In units of the last digit, the exact number has that many digits before its point. It's less
// than a half above the rounded one, and no more than a half below.
spec fn is_rounded(number: Rounded, numerator: Int, denominator: Int, significant: Int) -> Bool {
  (above, below) = (numerator * ten_to(-number.exponent), denominator * ten_to(number.exponent))
  digits = number.digits.value()
  ten_to(significant - 1) * below <= above < ten_to(significant) * below
    and (2 * digits - 1) * below <= 2 * above < (2 * digits + 1) * below
}

// Rounds to a count of significant digits, with halves going up.
pub fn Fraction.rounded(self, significant: Size) -> Rounded {
  require significant > 0
  claim is_rounded(result, @numerator.value(), @denominator.value(), significant)

  // This moves the decimal point until the digits to keep are the ones before it.
  (least, limit) = (power_of_ten(significant - 1), power_of_ten(significant))
  var numerator = copy @numerator, denominator = copy @denominator, exponent = 0
  while numerator.compare(denominator.mul(least)) < 0 {
    invariant exponent <= 0 and numerator.value() == @numerator.value() * ten_to(-exponent)
    invariant exponent == 0 or numerator.value() < denominator.value() * limit.value()

    numerator = numerator.mul_int(10)
    exponent -= 1
  }

  while numerator.compare(denominator.mul(limit)) >= 0 {
    invariant numerator.value() == @numerator.value() * ten_to(-exponent)
    invariant denominator.value() == @denominator.value() * ten_to(exponent)
    invariant numerator.value() >= denominator.value() * least.value()

    denominator = denominator.mul_int(10)
    exponent += 1
  }

  digits = numerator.div_rounded(denominator, :half_up) else panic("a denominator is positive")
  Rounded { digits, exponent }
}

// This is only for a few digits, which a float can hold.
pub fn Rounded.to_float(self) -> F64 {
  F64.from_decimal(@digits.to_int() else panic("there are only a few digits"), @exponent)
}
