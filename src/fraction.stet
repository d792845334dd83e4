// Exact arithmetic on positive numbers. In floats, 0.29 / 0.2 is just under 1.45, and rounds down.
import big { Integer }

pub type Fraction { pub readonly numerator: Integer, pub readonly denominator: Integer }

// Returns `digits` times ten to the power `exponent`.
pub fn Fraction.of_decimal(digits: Int, exponent: Int) -> Fraction {
  require digits > 0

  Fraction {
    numerator: power_of_ten(max(exponent, 0)).mul_int(digits),
    denominator: power_of_ten(max(-exponent, 0)),
  }
}

fn power_of_ten(exponent: Size) -> Integer { Integer.from_int(10).pow(exponent) }

pub fn Fraction.times(self, other: Fraction) -> Fraction {
  Fraction {
    numerator: @numerator.mul(other.numerator),
    denominator: @denominator.mul(other.denominator),
  }
}

pub fn Fraction.over(self, other: Fraction) -> Fraction {
  Fraction {
    numerator: @numerator.mul(other.denominator),
    denominator: @denominator.mul(other.numerator),
  }
}

pub fn Fraction.is_below(self, other: Fraction) -> Bool {
  @numerator.mul(other.denominator).compare(other.numerator.mul(@denominator)) < 0
}

// The number is `digits` times ten to the power `exponent`.
pub data Rounded { digits: Integer, exponent: Int }

// Rounds to a count of significant digits, with halves going up.
pub fn Fraction.rounded(self, significant: Size) -> Rounded {
  require significant > 0

  // This moves the decimal point until the digits to keep are the ones before it.
  (least, limit) = (power_of_ten(significant - 1), power_of_ten(significant))
  var numerator = copy @numerator, denominator = copy @denominator, exponent = 0
  while numerator.compare(denominator.mul(least)) < 0 {
    numerator = numerator.mul_int(10)
    exponent -= 1
  }

  while numerator.compare(denominator.mul(limit)) >= 0 {
    denominator = denominator.mul_int(10)
    exponent += 1
  }

  digits = numerator.div_rounded(denominator, :half_up) else panic("a denominator is positive")
  Rounded { digits, exponent }
}

// This is only for a few digits, which a float can hold.
pub fn Rounded.to_float(self) -> F64 {
  F64.from_decimal(@digits.to_int() else panic("there are only a few digits"), @exponent)
}
