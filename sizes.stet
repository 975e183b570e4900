// The sizes that have become known for some units.

import ./integers { Positive, divide_exactly, gcd, one }
import ./ratio { Amount, Ratio }
import ./units { Unit }

// Each size is in points. `denominator` is a multiple of every size's denominator. Only the package
// itself sets `growth`, which is the size of a stretch of amount 1.
pub type Sizes { units: Map<Unit, Ratio>, growth: Ratio? = none, denominator: Positive }

pub type BadSize = negative(Unit) | conflicting(Unit)

BadSize is Shown {
  fn text(self) -> Text {
    match self {
      :negative(unit) => "the size of {unit} is negative"
      :conflicting(unit) => "{unit} was given two different sizes"
    }
  }
}

pub fn Sizes.new() -> Sizes { Sizes { units: Map(), denominator: one() } }

// Says that one of this unit is so many points long.
pub fn Sizes.of(unit: Unit, points: any Amount) -> Sizes fails BadSize {
  Sizes().also(unit, points)
}

// Returns a copy of these sizes, with one more.
pub fn Sizes.also(self, unit: Unit, points: any Amount) -> Sizes fails BadSize {
  var more = copy self
  more.add(unit, points)
  more
}

pub fn Sizes.add(edit self, unit: Unit, points: any Amount) fails BadSize {
  @put(unit, points.to_ratio())
}

fn Sizes.put(edit self, unit: Unit, size: Ratio) fails BadSize {
  claim fails
    == (size.numerator.value() < 0 or ((old self).get(unit) is some(earlier) and earlier != size))
  claim if succeeds { @get(unit) == size } else { identical(self, old self) }
  claim every other: Unit { other == unit or @get(other) == (old self).get(other) }

  // Simplifying counts on this. It takes 2em to be at least as long as 1em, for example.
  if size.is_negative() { fail :negative(unit) }

  // One at a time, the first size would win. Replacing it here would give another length.
  if @units.get(unit) is some(earlier) and earlier != size { fail :conflicting(unit) }

  shared: Positive = gcd(@denominator, size.denominator)
  @denominator = @denominator.mul(divide_exactly(size.denominator, shared))
  @units[unit] = size
}

// Returns a unit's size in points, if it's known.
pub fn Sizes.get(self, unit: Unit) -> Ratio? { @units.get(unit) }

pub fn only_growth(growth: Ratio) -> Sizes {
  require not growth.is_negative()

  Sizes { units: Map(), growth, denominator: growth.denominator }
}

pub fn known_growth(sizes: Sizes) -> Ratio? { sizes.growth }

// Returns a number that makes every size whole when they're multiplied by it.
pub fn common_denominator(sizes: Sizes) -> Positive { sizes.denominator }
