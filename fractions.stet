// Exact numbers, for claims to use. None of this runs.

part proofs/fractions

import ./ratio { Ratio }

// An exact number that needn't be in lowest terms.
pub spec data Fraction { top: Int, bottom: Int } where bottom > 0

pub spec fn whole(number: Int) -> Fraction { Fraction { top: number, bottom: 1 } }

pub spec fn exactly(ratio: Ratio) -> Fraction {
  Fraction { top: ratio.numerator.value(), bottom: ratio.denominator.value() }
}

pub spec fn Fraction.is_same(self, other: Fraction) -> Bool {
  @top * other.bottom == other.top * @bottom
}

pub spec fn Fraction.is_below(self, other: Fraction) -> Bool {
  @top * other.bottom < other.top * @bottom
}

pub spec fn Fraction.is_at_most(self, other: Fraction) -> Bool {
  @top * other.bottom <= other.top * @bottom
}

pub spec fn Fraction.plus(self, other: Fraction) -> Fraction {
  Fraction { top: @top * other.bottom + other.top * @bottom, bottom: @bottom * other.bottom }
}

pub spec fn Fraction.minus(self, other: Fraction) -> Fraction {
  Fraction { top: @top * other.bottom - other.top * @bottom, bottom: @bottom * other.bottom }
}

pub spec fn Fraction.times(self, factor: Ratio) -> Fraction {
  Fraction { top: @top * factor.numerator.value(), bottom: @bottom * factor.denominator.value() }
}

pub spec fn Fraction.part(self, top: Int, bottom: Int) -> Fraction {
  require bottom > 0

  Fraction { top: @top * top, bottom: @bottom * bottom }
}

pub spec fn Fraction.max(self, other: Fraction) -> Fraction {
  if @top * other.bottom >= other.top * @bottom { self } else { other }
}

pub spec fn Fraction.min(self, other: Fraction) -> Fraction {
  if @top * other.bottom <= other.top * @bottom { self } else { other }
}
