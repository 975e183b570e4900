// Puts limits together, takes them apart and measures them. Nothing here drops a branch.
//
// A formula stores only maximums, so a minimum is a maximum of negatives that has a negative
// weight. `unpacked` shows it as a minimum again, for code that treats the two differently. Limits
// are ordered after all other terms, so they're looked for at the end.

import big { Integer }
import ./formula { Atom, Formula, Term, compare_formulas }
import ./integers { Positive, gcd, zero }
import ./meaning { World, largest, value }
import ./unknowns {
  has_no_new_unknowns, has_only_open_limits, limit_is_open, make_open_limit, mentions,
}

// Returns the maximum of exactly these branches, written in the one way that doesn't depend on
// their order or scale. `quick_max` drops some first, and `thorough_max` drops more.
pub fn unsimplified_max(take branches: List<Formula>) -> Formula {
  require not branches.is_empty()

  claim every world: World { value(result, world) == largest(old branches, world) }
  claim every unknown: Atom {
    mentions(result, unknown) == any branch in old branches { mentions(branch, unknown) }
  }

  claim if make_open_limit(old branches) { has_only_open_limits(result.terms) }

  if branches is [only] { return only }
  branches.sort_with((a, b) => compare_formulas(a, b) < 0)

  var common = zero()
  for branch in branches { common = gcd(common, branch.common_factor()) }
  factor: Positive = common
  divided = branches.map(branch => branch.divided_by(factor))
  prove every unknown: Atom {
    every at in 0..branches.size {
      mentions(divided[at], unknown) == mentions(branches[at], unknown)
    }
  }

  prove every unknown: Atom {
    (any branch in divided { mentions(branch, unknown) })
      == any branch in branches { mentions(branch, unknown) }
  }

  atom = Atom.greatest(Frozen.of(divided))
  proof limit_is_open(branches, atom)
  Formula.of(atom, factor)
}

pub type Limit = maximum(List<Formula>) | minimum(List<Formula>)

// If just one term is a limit, this moves the others inside it. Doing that with several limits
// would multiply their branches, and a row of 30 clamped columns would never finish.
pub fn unpacked(formula: Formula) -> Limit? {
  claim if result is some(:maximum(branches) | :minimum(branches)) {
    every branch in branches { has_no_new_unknowns(branch, formula) }
  }

  claim if result is some(:maximum(branches)) {
    not branches.is_empty()
      and every world: World { largest(branches, world) == value(formula, world) }
  }

  claim if result is some(:minimum(branches)) {
    every world: World { is_least_of(formula, branches, world) }
  }

  last = try formula.terms.last()
  :greatest(inner) = last.atom else return none
  rest = Formula { terms: formula.terms[..formula.terms.size - 1] }
  if rest.terms.last()?.atom is some(:greatest(_)) { return none }

  if inner.is_empty() { panic("a limit has branches") }
  prove every world: World {
    value(formula, world) == value(rest, world) + last.weight.value() * largest(inner, world)
  }

  branches = moved_inside(rest, last.weight, inner)
  if last.weight.negative { :minimum(branches) } else { :maximum(branches) }
}

pub spec fn is_least_of(formula: Formula, caps: [Formula], world: World) -> Bool {
  (any cap in caps { value(cap, world) == value(formula, world) })
    and every cap in caps { value(cap, world) >= value(formula, world) }
}

// Returns `rest + weight * branch` for each branch.
fn moved_inside(rest: Formula, weight: Integer, branches: [Formula]) -> List<Formula> {
  require not branches.is_empty()

  claim result.size == branches.size
  claim every unknown: Atom {
    every at, moved in result {
      if mentions(moved, unknown) { mentions(rest, unknown) or mentions(branches[at], unknown) }
    }
  }

  claim every world: World {
    any moved in result {
      value(moved, world) == value(rest, world) + weight.value() * largest(branches, world)
    }
  }

  claim if not weight.negative {
    every world: World {
      every moved in result {
        value(moved, world) <= value(rest, world) + weight.value() * largest(branches, world)
      }
    }
  }

  claim if weight.negative {
    every world: World {
      every moved in result {
        value(moved, world) >= value(rest, world) + weight.value() * largest(branches, world)
      }
    }
  }

  branches.map(branch => rest.plus(branch.times(weight)))
}

// Returns the positions of the terms that are limits.
pub fn limits_in(formula: Formula) -> List<Int> {
  var positions = List<Int>()
  for at, term in formula.terms {
    if term.atom is :greatest(_) { positions.push(at) }
  }

  positions
}

// Returns one term as a formula of its own, and the other terms.
pub fn split(formula: Formula, at: Int) -> (Formula, Formula) {
  claim has_no_new_unknowns(result.0, formula) and has_no_new_unknowns(result.1, formula)
  claim every world: World {
    value(result.0, world) + value(result.1, world) == value(formula, world)
  }

  (
    Formula { terms: [formula.terms[at]] },
    Formula { terms: formula.terms[..at] + formula.terms[at + 1..] },
  )
}

pub fn has_limit(formula: Formula) -> Bool { formula.terms.last()?.atom is some(:greatest(_)) }

pub fn is_deeper_than(formula: Formula, levels: Int) -> Bool {
  nesting(formula.terms, levels + 1) > levels
}

// Counts the levels of limits in some terms. It stops at `most`, so that it needn't read all of a
// deep length.
pub fn nesting(terms: [Term], most: Int) -> Int {
  var levels = 0
  for term in reverse terms {
    :greatest(branches) = term.atom else break
    for branch in branches {
      if levels == most { return most }
      levels = max(levels, 1 + nesting(branch.terms, most - 1))
    }
  }

  levels
}
