// Builds maximums, and drops the branches that can never matter. A minimum is the negative of a
// maximum of negatives, so it needs no code here.

import big { Integer }
import ./formula { Atom, Formula, Term, compare_formulas }
import ./integers { Positive, gcd, one, zero }
import ./meaning { World, atom_value, largest, term_value, total, value }

// Returns the maximum of some formulas, without those that are plainly covered by another.
pub fn greatest(branches: [Formula]) -> Formula {
  require not branches.is_empty()

  claim every world: World { value(result, world) == largest(branches, world) }

  var kept = List<Formula>()
  for at, branch in branches {
    invariant kept.is_empty() == (at == 0)
    invariant every world: World { largest(kept, world) == largest(branches[..at], world) }

    if kept.any(other => is_plainly_nonnegative(other.minus(branch))) { continue }
    kept.retain(other => not is_plainly_nonnegative(branch.minus(other)))
    kept.push(branch)
  }

  limit_of(kept)
}

// Returns the maximum of exactly these branches, written in the one way that doesn't depend on
// their order or scale.
fn limit_of(take branches: List<Formula>) -> Formula {
  require not branches.is_empty()

  claim every world: World { value(result, world) == largest(old branches, world) }

  if branches is [only] { return only }
  branches.sort_with((a, b) => compare_formulas(a, b) < 0)

  var common = zero()
  for branch in branches { common = gcd(common, branch.common_factor()) }
  factor: Positive = common
  Formula.of(:greatest(Frozen.of(branches.map(branch => branch.divided_by(factor)))), factor)
}

fn is_plainly_nonnegative(formula: Formula) -> Bool {
  claim if result {
    every world: World { value(formula, world) >= 0 }
  }

  bound(formula, :lower) is some(points) and not points.negative
}

type Side = lower | upper

spec fn is_within(size: Int, side: Side, edge: Int) -> Bool {
  if side == :lower { size >= edge } else { size <= edge }
}

// Returns a number of points that the formula never passes on that side, if its terms have one.
fn bound(formula: Formula, side: Side) -> Integer? {
  claim if result is some(points) {
    every world: World {
      is_within(value(formula, world), side, points.value() * world.point)
    }
  }

  var points = zero()
  for at, term in formula.terms {
    invariant every world: World {
      is_within(total(formula.terms[..at], world), side, points.value() * world.point)
    }

    points = points.add(try term_bound(term, side))
  }

  points
}

fn term_bound(term: Term, side: Side) -> Integer? {
  claim if result is some(points) {
    every world: World {
      is_within(term_value(term, world), side, points.value() * world.point)
    }
  }

  atom_side: Side = if term.weight.negative == (side == :lower) { :upper } else { :lower }
  term.weight.mul(try atom_bound(term.atom, atom_side))
}

fn atom_bound(atom: Atom, side: Side) -> Integer? {
  claim if result is some(points) {
    every world: World {
      is_within(atom_value(atom, world), side, points.value() * world.point)
    }
  }

  match atom {
    :point => one()
    :unit(_) => if side == :lower { zero() } else { none }
    :greatest(branches) => {
      var best: Integer? = none
      for at, branch in branches {
        invariant if side == :upper and at > 0 { best is not none }
        invariant if best is some(points) {
          at > 0 and every world: World {
            is_within(largest(branches[..at], world), side, points.value() * world.point)
          }
        }

        if bound(branch, side) is some(points) {
          if best is not some(earlier) or points.compare(earlier) > 0 { best = points }
        } else if side == :upper {
          return none
        }
      }

      best
    }
  }
}
