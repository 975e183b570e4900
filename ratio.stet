// Exact fractions of any size. With floats, the order in which units were supplied would change
// the rounding, and so the length.

import big { Integer }
import ./fractions { exactly, whole }
import ./integers { Positive, divide_exactly, gcd, one, zero }

// It's kept in lowest terms, so `==` compares values.
pub type Ratio { pub readonly numerator: Integer, pub readonly denominator: Integer }
  where not denominator.negative and not denominator.is_zero()

Ratio is Equal

// Lets a call take either an Int or a Ratio.
pub trait Amount { to_ratio(self) -> Ratio uses nothing }

pub Int is Amount {
  fn to_ratio(self) -> Ratio {
    claim exactly(result) == whole(self)

    Ratio.whole(self)
  }
}

pub Ratio is Amount {
  fn to_ratio(self) -> Ratio {
    claim result == self

    self
  }
}

pub fn Ratio.whole(number: Int) -> Ratio {
  claim result.numerator.value() == number and result.denominator.value() == 1

  Ratio { numerator: Integer.from_int(number), denominator: one() }
}

pub fn Ratio.new(numerator: Int, denominator: Int) -> Ratio {
  require denominator != 0

  claim result.numerator.value() * denominator == numerator * result.denominator.value()

  quotient(Integer.from_int(numerator), Integer.from_int(denominator))
}

// Returns the exact value of a float, or none for an infinity or NaN. Few decimal fractions are
// floats, so write 1.2 as `Ratio(12, 10)`.
pub fn Ratio.from_float(number: F64) -> Ratio? {
  if not number.is_finite() { return none }

  // Doubling is exact, and a float that has a fraction is far too small to overflow.
  var scaled = number, denominator: Integer = one()
  while scaled != scaled.floor() {
    scaled *= 2.0
    denominator = denominator.mul_int(2)
  }

  quotient(try Integer.from_float(scaled), denominator)
}

pub fn quotient(numerator: Integer, denominator: Integer) -> Ratio {
  require not denominator.is_zero()

  claim result.numerator.value() * denominator.value()
    == numerator.value() * result.denominator.value()

  common: Positive = gcd(numerator, denominator)
  top = divide_exactly(numerator, common)
  bottom = divide_exactly(denominator, common)
  if bottom.negative {
    Ratio { numerator: top.neg(), denominator: bottom.neg() }
  } else {
    Ratio { numerator: top, denominator: bottom }
  }
}

pub fn Ratio.plus(self, other: Ratio) -> Ratio {
  claim exactly(result).is_same(exactly(self).plus(exactly(other)))

  numerator = @numerator.mul(other.denominator).add(other.numerator.mul(@denominator))
  quotient(numerator, @denominator.mul(other.denominator))
}

pub fn Ratio.minus(self, other: Ratio) -> Ratio {
  claim exactly(result).is_same(exactly(self).minus(exactly(other)))

  @plus(Ratio { ..other, numerator: other.numerator.neg() })
}

// Gives the same as `minus`. It's slower for small numbers, but far quicker if just one is huge,
// since it only tries to cancel the factors that both denominators have.
pub fn difference(a: Ratio, b: Ratio) -> Ratio {
  claim exactly(result).is_same(exactly(a).minus(exactly(b)))

  shared: Positive = gcd(a.denominator, b.denominator)
  only_a = divide_exactly(a.denominator, shared)
  only_b = divide_exactly(b.denominator, shared)
  part = quotient(a.numerator.mul(only_b).sub(b.numerator.mul(only_a)), shared)
  Ratio { numerator: part.numerator, denominator: part.denominator.mul(only_a).mul(only_b) }
}

pub fn Ratio.times(self, other: Ratio) -> Ratio {
  claim exactly(result).is_same(exactly(self).times(other))

  quotient(@numerator.mul(other.numerator), @denominator.mul(other.denominator))
}

// Returns -1, 0 or 1, as this number is less than, equal to or greater than the other.
pub fn Ratio.compare(self, other: Ratio) -> Int {
  claim result
    == if exactly(self).is_below(exactly(other)) {
      -1
    } else if exactly(other).is_below(exactly(self)) {
      1
    } else {
      0
    }

  @numerator.mul(other.denominator).compare(other.numerator.mul(@denominator))
}

pub fn Ratio.is_zero(self) -> Bool { @numerator.is_zero() }

pub fn Ratio.is_negative(self) -> Bool {
  claim result == (@numerator.value() < 0)

  @numerator.compare(zero()) < 0
}

// Returns the nearest float, or none if the number is too large for one.
pub fn Ratio.to_float(self) -> F64? { @numerator.divide_to_float(@denominator) }

// Rounds to a whole number, or returns none if that's too large for an Int.
pub fn Ratio.to_int(self, rounding: Round) -> Int? {
  @numerator.div_rounded(@denominator, rounding)?.to_int()
}

pub fn rounded_up(ratio: Ratio) -> Ratio {
  claim exactly(ratio).is_at_most(exactly(result))

  top = ratio.numerator.div_rounded(ratio.denominator, :ceiling) else panic("a divisor isn't 0")
  Ratio { numerator: top, denominator: one() }
}

// Prints a decimal such as 12.5 if there's an exact one, and otherwise a fraction such as 1/3.
Ratio is Shown {
  fn text(self) -> Text {
    // A denominator has fewer factors of 2 or 5 than it has bits.
    places = Size(@denominator.magnitude.bit_length())
    shifted = quotient(@numerator.abs().mul(Integer.from_int(10).pow(places)), @denominator)
    if shifted.denominator != one() { return "{@numerator}/{@denominator}" }

    digits = shifted.numerator.decimal().pad_start(places + 1, '0')
    point = digits.size - places
    var text = "{if @is_negative() { "-" } else { "" }}{digits[..point]}.{digits[point..]}"
    while text.ends_with("0") { _ = text.pop() }
    text.trim_suffix(".")
  }
}
