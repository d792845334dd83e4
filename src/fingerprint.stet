// Tells whether sums of decimals are equal as they're written. In floats, 0.1 + 0.2 isn't 0.3.
//
// This is exact arithmetic modulo a prime, so it takes no longer for 1e-999999, or for a sum of
// many steps. Equal numbers always have the same fingerprint. Two others only do if the digits of
// their difference are a multiple of the prime, which takes at least 18 of them.

const prime = 576_460_752_303_423_433

// Ten times this leaves a remainder of 1, so multiplying by it divides by ten.
const tenth = (3 * prime + 1) / 10

type Remainder = Int where 0 <= it < prime

pub type Fingerprint { remainder: Remainder }

pub const zero = Fingerprint { remainder: 0 }

// The text has to be a number, such as -1.5e3.
pub fn Fingerprint.of_number(written: Str) -> Fingerprint {
  exponent_at = written.bytes.find_where(byte => byte is 'e' | 'E') else written.size
  (digits, exponent) = (written[..exponent_at], written[exponent_at..])
  var remainder: Remainder = 0
  for byte in digits.bytes {
    if byte.to_digit(10) is some(digit) { remainder = (remainder * 10 + digit) % prime }
  }

  places = digits.cut('.').1?.size else 0
  remainder = times(times(remainder, power(tenth, places)), power_of_ten(exponent))
  Fingerprint {
    remainder: if digits.starts_with("-") { (prime - remainder) % prime } else { remainder },
  }
}

pub fn Fingerprint.plus(self, other: Fingerprint) -> Fingerprint {
  Fingerprint { remainder: (@remainder + other.remainder) % prime }
}

// This goes a digit at a time, since an exponent can be too large for an Int.
fn power_of_ten(exponent: Str) -> Remainder {
  base: Remainder = if exponent.has('-') { tenth } else { 10 }
  var scale: Remainder = 1
  for byte in exponent.bytes {
    if byte.to_digit(10) is some(digit) { scale = times(power(scale, 10), power(base, digit)) }
  }

  scale
}

fn power(base: Remainder, count: Size) -> Remainder {
  var product: Remainder = 1
  for _ in 0..count { product = times(product, base) }
  product
}

fn times(a: Remainder, b: Remainder) -> Remainder { Int(i128(a) * b % prime) }

expect times(tenth, 10) == 1
