// The sizes that have become known for some units.

import ./integers { Positive, divide_exactly, gcd, one }
import ./ratio { Amount, Ratio }
import ./units { Unit }

// Each size is in points. `denominator` is a multiple of every size's denominator. Only the package
// itself sets `growth` and `squeeze`, which are how far a stretch and a shrink of amount 1 have
// moved.
pub type Sizes {
  units: Map<Unit, Ratio>,
  growth: Ratio? = none,
  squeeze: Ratio? = none,
  denominator: Positive,
}
  claim every _, size in @units { size.numerator.value() >= 0 }

pub type BadSize = negative(Unit) | conflicting(Unit)

BadSize is Shown {
  fn text(self) -> Text {
    match self {
      :negative(unit) => "the size of {unit} is negative"
      :conflicting(unit) => "{unit} was given two different sizes"
    }
  }
}

pub spec fn Sizes.refuses(self, unit: Unit, size: Ratio) -> Bool {
  size.numerator.value() < 0 or (@get(unit) is some(earlier) and earlier != size)
}

// Whether this unit has this size here, and nothing else differs from `before`.
pub spec fn Sizes.only_adds(self, before: Sizes, unit: Unit, size: Ratio) -> Bool {
  @get(unit) == size
    and @growth == before.growth
    and @squeeze == before.squeeze
    and every other: Unit { other == unit or @get(other) == before.get(other) }
}

pub fn Sizes.new() -> Sizes {
  claim has_only_units(result) and every unit: Unit { result.get(unit) is none }

  Sizes { units: Map(), denominator: one() }
}

// Says that one of this unit is so many points long.
pub fn Sizes.of(unit: Unit, points: any Amount) -> Sizes fails BadSize {
  claim fails == (points.to_ratio().numerator.value() < 0)
  claim if succeeds {
    has_only_units(result) and every other: Unit {
      result.get(other) == if other == unit { some(points.to_ratio()) } else { none }
    }
  }

  Sizes().also(unit, points)
}

// Returns a copy of these sizes, with one more.
pub fn Sizes.also(self, unit: Unit, points: any Amount) -> Sizes fails BadSize {
  claim fails == @refuses(unit, points.to_ratio())
  claim if succeeds { result.only_adds(self, unit, points.to_ratio()) }

  var more = copy self
  more.add(unit, points)
  more
}

pub fn Sizes.add(edit self, unit: Unit, points: any Amount) fails BadSize {
  claim fails == (old self).refuses(unit, points.to_ratio())
  claim if succeeds {
    @only_adds(old self, unit, points.to_ratio())
  } else {
    identical(self, old self)
  }

  @put(unit, points.to_ratio())
}

fn Sizes.put(edit self, unit: Unit, size: Ratio) fails BadSize {
  claim fails == (old self).refuses(unit, size)
  claim if succeeds { @only_adds(old self, unit, size) } else { identical(self, old self) }

  // Simplifying counts on this. It takes 2em to be at least as long as 1em, for example.
  if size.is_negative() { fail :negative(unit) }

  // One at a time, the first size would win. Replacing it here would give another length.
  if @units.get(unit) is some(earlier) and earlier != size { fail :conflicting(unit) }

  shared: Positive = gcd(@denominator, size.denominator)
  @denominator = @denominator.mul(divide_exactly(size.denominator, shared))
  @units[unit] = size
}

// Returns a unit's size in points, if it's known.
pub fn Sizes.get(self, unit: Unit) -> Ratio? { @units.get(unit) }

pub fn only_flex(take growth: Ratio?, take squeeze: Ratio?) -> Sizes {
  denominator = if growth is some(grown) and squeeze is some(squeezed) {
    grown.denominator.mul(squeezed.denominator)
  } else {
    growth?.denominator else squeeze?.denominator else one()
  }

  Sizes { units: Map(), growth, squeeze, denominator }
}

pub fn known_growth(sizes: Sizes) -> Ratio? { sizes.growth }

pub fn known_squeeze(sizes: Sizes) -> Ratio? { sizes.squeeze }

// This is true of all sizes that a caller can make.
pub spec fn has_only_units(sizes: Sizes) -> Bool { sizes.growth is none and sizes.squeeze is none }

pub spec fn known_units(sizes: Sizes) -> [Unit] {
  claim every unit: Unit { result.has(unit) == (sizes.get(unit) is not none) }
  claim every unit: Unit {
    if sizes.get(unit) is some(size) { size.numerator.value() >= 0 }
  }

  sizes.units.keys()
}

// Returns a number that makes every size whole when they're multiplied by it.
pub fn common_denominator(sizes: Sizes) -> Positive { sizes.denominator }
