// The quick test for a branch that can never matter, which only looks at plain bounds.
//
// Supplying units uses this test and no other. It's a partial order that supplying a unit
// preserves, so a branch that's dropped early would also have been dropped late. That's why
// supplying units one at a time gives the very same formula as supplying them together. What a
// search finds depends on how far a formula has been simplified, so nothing here may use one.

import big { Integer }
import ./formula { Atom, Formula, Term }
import ./integers { is_negative, one, zero }
import ./limits { unsimplified_max }
import ./meaning { World, atom_value, largest, term_value, total, value }
import ./unknowns { has_only_open_limits, has_only_points, mentions, points_in }

// Returns the maximum of some formulas, without those that are plainly covered by another.
pub fn quick_max(branches: [Formula]) -> Formula {
  require not branches.is_empty()

  claim every world: World { value(result, world) == largest(branches, world) }
  claim every unknown: Atom {
    if mentions(result, unknown) {
      any branch in branches { mentions(branch, unknown) }
    }
  }

  claim if every branch in branches { has_only_open_limits(branch.terms) } {
    has_only_open_limits(result.terms)
  }

  var kept = List<Formula>()
  for at, branch in branches {
    invariant kept.is_empty() == (at == 0)
    invariant every each in kept { branches.has(each) }

    // Of two fixed branches, one always covers the other.
    invariant kept.count(each => has_only_points(each.terms)) <= 1
    invariant every world: World { largest(kept, world) == largest(branches[..at], world) }

    if kept.any(other => plainly_covers(other, branch)) { continue }
    kept.retain(other => not plainly_covers(branch, other))
    kept.push(branch)
  }

  unsimplified_max(kept)
}

fn plainly_covers(rival: Formula, formula: Formula) -> Bool {
  claim if result {
    every world: World { value(formula, world) <= value(rival, world) }
  }

  claim if has_only_points(rival.terms) and has_only_points(formula.terms) {
    result == (points_in(formula) <= points_in(rival))
  }

  is_plainly_nonnegative(rival.minus(formula))
}

pub fn is_plainly_nonnegative(formula: Formula) -> Bool {
  claim if result {
    every world: World { value(formula, world) >= 0 }
  }

  claim if has_only_points(formula.terms) { result == (points_in(formula) >= 0) }

  bound(formula, :lower) is some(points) and not is_negative(points)
}

type Side = lower | upper

spec fn is_within(size: Int, side: Side, edge: Int) -> Bool {
  if side == :lower { size >= edge } else { size <= edge }
}

// Returns a number of points that the formula never passes on that side, if its terms have one.
fn bound(formula: Formula, side: Side) -> Integer? {
  claim if result is some(points) {
    every world: World {
      is_within(value(formula, world), side, points.value() * world.point)
    }
  }

  claim if has_only_points(formula.terms) {
    result is some(points) and points.value() == points_in(formula)
  }

  var points = zero()
  for at, term in formula.terms {
    invariant if has_only_points(formula.terms) {
      points.value() == points_in(Formula { terms: formula.terms[..at] })
    }

    invariant every world: World {
      is_within(total(formula.terms[..at], world), side, points.value() * world.point)
    }

    points = points.add(try term_bound(term, side))
  }

  points
}

fn term_bound(term: Term, side: Side) -> Integer? {
  claim if result is some(points) {
    every world: World {
      is_within(term_value(term, world), side, points.value() * world.point)
    }
  }

  claim if term.atom is :point {
    result is some(points) and points.value() == term.weight.value()
  }

  atom_side: Side = if term.weight.negative == (side == :lower) { :upper } else { :lower }
  term.weight.mul(try atom_bound(term.atom, atom_side))
}

fn atom_bound(atom: Atom, side: Side) -> Integer? {
  claim if result is some(points) {
    every world: World {
      is_within(atom_value(atom, world), side, points.value() * world.point)
    }
  }

  claim if atom is :point { result is some(points) and points.value() == 1 }

  match atom {
    :point => one()
    :unit(_) | :stretch | :squeeze => if side == :lower { zero() } else { none }
    :greatest(branches) => {
      var best: Integer? = none
      for at, branch in branches {
        invariant if side == :upper and at > 0 { best is not none }
        invariant if best is some(points) {
          at > 0 and every world: World {
            is_within(largest(branches[..at], world), side, points.value() * world.point)
          }
        }

        if bound(branch, side) is some(points) {
          if best is not some(earlier) or points.compare(earlier) > 0 { best = points }
        } else if side == :upper {
          return none
        }
      }

      best
    }
  }
}
