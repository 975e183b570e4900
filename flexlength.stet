// Lengths that mix fixed units, shares of an unknown container, limits and ranked stretch.

pub module

import big { Integer }
import ./formula { Atom, Formula }
import ./integers { Positive, divide_exactly, gcd, one }
import ./limits { longer }
import ./meaning { Fraction, World, value }
import ./printing
import ./ratio
import ./sizes as known { common_denominator }
import ./substitution { substitute }
import ./units

pub type Ratio = ratio.Ratio
pub trait Amount = ratio.Amount
pub type Unit = units.Unit
pub type Sizes = known.Sizes
pub type BadSize = known.BadSize

// The units whose sizes a call needed and wasn't given.
pub data Missing { units: List<Unit> }

Missing is Shown {
  fn text(self) -> Text {
    "no size was given for {@units.map(each => "{each}").join(", ")}"
  }
}

// A length is always simplified, and `==` compares those simplified forms.
pub type Length { formula: Formula, denominator: Positive }

Length is Equal

Length is Shown {
  fn text(self) -> Text {
    printing.formula_text(@formula, ratio.quotient(one(), @denominator))
  }
}

// How long this is in a given world.
spec fn Length.size(self, world: World) -> Fraction {
  Fraction { top: value(@formula, world), bottom: @denominator.value() }
}

pub fn points(amount: any Amount) -> Length { amount_of(:point, amount.to_ratio()) }
pub fn picas(amount: any Amount) -> Length { points(amount).times(12) }
pub fn inches(amount: any Amount) -> Length { points(amount).times(72) }
pub fn millimeters(amount: any Amount) -> Length { inches(amount).times(Ratio(10, 254)) }
pub fn centimeters(amount: any Amount) -> Length { millimeters(amount).times(10) }

// A share of the container, so `percent(50)` is half of it.
pub fn percent(amount: any Amount) -> Length { unit(amount, :container).times(Ratio(1, 100)) }

// An amount of a unit whose size will be supplied later, as in `unit(2, :named("em"))`.
pub fn unit(amount: any Amount, kind: Unit) -> Length { amount_of(:unit(kind), amount.to_ratio()) }

fn amount_of(atom: Atom, amount: Ratio) -> Length {
  Length { formula: Formula.of(atom, amount.numerator), denominator: amount.denominator }
}

pub fn Length.plus(self, other: Length) -> Length {
  claim every world: World {
    result.size(world).is_same(@size(world).plus(other.size(world)))
  }

  formula = @formula.times(other.denominator).plus(other.formula.times(@denominator))
  reduced(formula, @denominator.mul(other.denominator))
}

pub fn Length.minus(self, other: Length) -> Length { @plus(other.negated()) }

pub fn Length.times(self, factor: any Amount) -> Length { @scaled(factor.to_ratio()) }

fn Length.scaled(self, factor: Ratio) -> Length {
  claim every world: World { result.size(world).is_same(@size(world).times(factor)) }

  reduced(@formula.times(factor.numerator), @denominator.mul(factor.denominator))
}

// The longer of two lengths, so `length.max(points(100))` is at least 100 points.
pub fn Length.max(self, other: Length) -> Length {
  claim every world: World {
    result.size(world).is_same(@size(world).max(other.size(world)))
  }

  formula = longer(@formula.times(other.denominator), other.formula.times(@denominator))
  reduced(formula, @denominator.mul(other.denominator))
}

// The shorter of two lengths, so `length.min(points(300))` is at most 300 points.
pub fn Length.min(self, other: Length) -> Length {
  claim every world: World {
    result.size(world).is_same(@size(world).min(other.size(world)))
  }

  @negated().max(other.negated()).negated()
}

fn Length.negated(self) -> Length {
  claim result.denominator == @denominator
  claim every world: World { value(result.formula, world) == -value(@formula, world) }

  Length { ..self, formula: @formula.times(Integer.from_int(-1)) }
}

// Gives the same length as repeated `plus`, but is faster for a long list.
pub fn sum(lengths: [Length]) -> Length {
  // allow(deep-input): each call halves the list.
  claim terminates

  if lengths.size <= 1 { return lengths.first() else points(0) }
  middle = lengths.size / 2
  sum(lengths[..middle]).plus(sum(lengths[middle..]))
}

// Replaces the units that have a size, and simplifies what's left. Other sizes are ignored.
pub fn Length.supply(self, sizes: Sizes) -> Length {
  claim every world: World {
    if world.agrees_with(sizes) { result.size(world).is_same(@size(world)) }
  }

  reduced(substitute(@formula, sizes), @denominator.mul(common_denominator(sizes)))
}

// Lists the units that are still in the length, with the container first and then names in order.
pub fn Length.needs(self) -> List<Unit> { @formula.units() }

// Returns the length in points.
pub fn Length.resolve(self, sizes: Sizes) -> Ratio fails Missing {
  claim if succeeds {
    every world: World {
      if world.agrees_with(sizes) { @size(world).is_same(world.steps_in(result)) }
    }
  }

  rest = @supply(sizes)
  fixed = rest.formula.fixed_points() else fail Missing { units: rest.needs() }
  ratio.quotient(fixed, rest.denominator)
}

// Puts a length in lowest terms.
fn reduced(formula: Formula, denominator: Positive) -> Length {
  claim every world: World {
    result.size(world).is_same(Fraction { top: value(formula, world), bottom: denominator.value() })
  }

  factor: Positive = gcd(formula.common_factor(), denominator)
  Length { formula: formula.divided_by(factor), denominator: divide_exactly(denominator, factor) }
}
