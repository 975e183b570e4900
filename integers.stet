// What the package needs of whole numbers, beyond what `big` has.

import big { Integer }

pub type Positive = Integer where not it.negative and not it.is_zero()

pub fn zero() -> Integer {
  claim result.value() == 0

  Integer.from_int(0)
}

pub fn one() -> Positive {
  claim result.value() == 1

  Integer.from_int(1)
}

// `big` makes no claim about `sign`, so proofs that use it don't carry over to importers.
pub fn is_negative(number: Integer) -> Bool {
  claim result == (number.value() < 0)

  number.compare(zero()) < 0
}

// Returns the greatest common divisor. It's 0 only if both numbers are.
pub fn gcd(a: Integer, b: Integer) -> Integer { a.magnitude.gcd(b.magnitude).to_integer() }

// Divides by a number that is known to leave no remainder.
pub fn divide_exactly(number: Integer, divisor: Positive) -> Integer {
  claim result.value() * divisor.value() == number.value()

  division = number.div_rem_truncated(divisor) else panic("a positive divisor isn't zero")
  if not division.remainder.is_zero() { panic("a common divisor left a remainder") }
  division.quotient
}
