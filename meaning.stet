// What a formula means, for claims to use. None of this runs.

import ./formula { Atom, Formula, Term }
import ./fractions { Fraction, whole }
import ./integers { Positive }
import ./ratio { Ratio }
import ./sizes { Sizes, has_only_units, known_growth, known_squeeze }
import ./units { Unit }

// One way that the unknown sizes could turn out. They're counted in steps as small as you like, of
// which a point has `point`, so worlds cover all fractional sizes too.
pub spec data World { point: Int, units: List<UnitSize>, growth: Int, squeeze: Int }
  where point > 0 and growth >= 0 and squeeze >= 0

// These aren't kept in a SpecMap, whose Ints have only 64 bits.
pub spec data UnitSize { unit: Unit, steps: Int }

pub spec fn World.size_of(self, unit: Unit) -> Int { steps_of(@units, unit) }

pub spec fn steps_of(sizes: [UnitSize], unit: Unit) -> Int {
  opaque

  claim result >= 0

  last = sizes.last() else return 0
  if last.unit == unit { max(last.steps, 0) } else { steps_of(sizes[..sizes.size - 1], unit) }
}

pub spec fn World.at_rest(self) -> World { World { ..self, growth: 0, squeeze: 0 } }

// Whether the given sizes are right in this world, and `later` matches it in everything else. So
// `later` may have any sizes at all for what has been supplied.
pub spec fn World.is_split_into(self, sizes: Sizes, later: World) -> Bool {
  later.point == @point
    and @is_either(@growth, known_growth(sizes), later.growth)
    and @is_either(@squeeze, known_squeeze(sizes), later.squeeze)
    and every unit: Unit {
      @is_either(@size_of(unit), sizes.get(unit), later.size_of(unit))
    }
}

// Whether the sizes are right in this world. A caller's sizes never have a growth or a squeeze.
pub spec fn World.agrees_with(self, sizes: Sizes) -> Bool {
  has_only_units(sizes) and @is_split_into(sizes, self)
}

// Whether `inner` is like this world, except that its container is so many steps long.
pub spec fn World.surrounds(self, inner: World, width: Fraction) -> Bool {
  @differs_only_in_container(inner) and whole(inner.size_of(:container)).is_same(width)
}

pub spec fn World.differs_only_in_container(self, inner: World) -> Bool {
  inner.point == @point
    and inner.growth == @growth
    and inner.squeeze == @squeeze
    and every unit: Unit { unit == :container or inner.size_of(unit) == @size_of(unit) }
}

pub spec fn World.has_grown(self, growth: Ratio) -> Bool {
  whole(@growth).is_same(@steps_in(growth)) and @squeeze == 0
}

pub spec fn World.is_squeezed(self, squeeze: Ratio) -> Bool {
  whole(@squeeze).is_same(@steps_in(squeeze)) and @growth == 0
}

spec fn World.is_either(self, steps: Int, known: Ratio?, otherwise: Int) -> Bool {
  if known is some(points) { whole(steps).is_same(@steps_in(points)) } else { steps == otherwise }
}

pub spec fn World.steps_in(self, points: Ratio) -> Fraction { whole(@point).times(points) }

pub spec fn value(formula: Formula, world: World) -> Int { total(formula.terms, world) }

pub spec fn total(terms: [Term], world: World) -> Int { terms.sum(term => term_value(term, world)) }

pub spec fn term_value(term: Term, world: World) -> Int {
  term.weight.value() * atom_value(term.atom, world)
}

pub spec fn atom_value(atom: Atom, world: World) -> Int {
  match atom {
    :point => world.point
    :unit(unit) => world.size_of(unit)
    :stretch => world.growth
    :squeeze => world.squeeze
    :greatest(branches) => largest(branches, world)
  }
}

pub spec fn largest(branches: [Formula], world: World) -> Int {
  claim every branch in branches { value(branch, world) <= result }
  claim branches.is_empty() or any branch in branches { value(branch, world) == result }

  if branches.is_empty() { return 0 }
  last = value(branches[branches.size - 1], world)
  if branches.size == 1 { last } else { max(largest(branches[..branches.size - 1], world), last) }
}

pub proof fn weights_scale_total(before: [Term], after: [Term], factor: Int) {
  require after.size == before.size
  require every at in 0..before.size {
    after[at].atom == before[at].atom
      and after[at].weight.value() == factor * before[at].weight.value()
  }

  claim every world: World { total(after, world) == factor * total(before, world) }

  if before.size > 0 {
    last = before.size - 1
    weights_scale_total(before[..last], after[..last], factor)
    prove every world: World {
      term_value(after[last], world) == factor * term_value(before[last], world)
    }
  }
}

pub proof fn scaling_keeps_largest(
  before: [Formula],
  world: World,
  after: [Formula],
  later: World,
  factor: Int,
) {
  require factor >= 0, after.size == before.size
  require every at in 0..before.size {
    value(after[at], later) == factor * value(before[at], world)
  }

  claim largest(after, later) == factor * largest(before, world)

  if before.size > 1 {
    last = before.size - 1
    scaling_keeps_largest(before[..last], world, after[..last], later, factor)
  }
}

pub spec fn fraction(formula: Formula, denominator: Positive, world: World) -> Fraction {
  Fraction { top: value(formula, world), bottom: denominator.value() }
}
