// Builds a maximum, and searches for branches that can never matter.
//
// This folder is all heuristics, whose answers depend on how far a formula has been simplified. So
// supplying must never use it, as bounds.stet explains.

import ../formula { Atom, Formula, compare_formulas }
import ../limits { unpacked, unsimplified_max }
import ../meaning { World, largest, value }
import ../unknowns { has_no_new_unknowns, mentions }
import ./comparison { never_exceeds }
import ./effort { Effort, effort_for, openings_for }
import ./trimming { trimmed }

// Returns the maximum of two formulas, simplified as far as the search's budgets allow.
pub fn thorough_max(a: Formula, b: Formula) -> Formula {
  claim every unknown: Atom {
    if mentions(result, unknown) { mentions(a, unknown) or mentions(b, unknown) }
  }

  claim every world: World {
    value(result, world) == max(value(a, world), value(b, world))
  }

  max_within(a, b, openings_for(a, b))
}

pub fn thorough_max_of_all(formulas: [Formula]) -> Formula {
  require not formulas.is_empty()

  claim every world: World { value(result, world) == largest(formulas, world) }
  claim every unknown: Atom {
    if mentions(result, unknown) {
      any formula in formulas { mentions(formula, unknown) }
    }
  }

  var so_far = formulas[0]
  for at in 1..formulas.size { so_far = thorough_max(so_far, formulas[at]) }
  so_far
}

internal fn max_within(a: Formula, b: Formula, openings: Int) -> Formula {
  claim every unknown: Atom {
    if mentions(result, unknown) { mentions(a, unknown) or mentions(b, unknown) }
  }

  claim every world: World {
    value(result, world) == max(value(a, world), value(b, world))
  }

  // Two branches can be equal but written differently. Then the same one wins in either order.
  (first, second) = if compare_formulas(a, b) <= 0 { (copy a, b) } else { (b, copy a) }
  effort = effort_for(a, b, openings)
  if never_exceeds(second, first, effort) { return first }
  if never_exceeds(first, second, effort) { return second }

  // What's left after trimming may simplify further.
  if effort.allows_trimming() {
    less = effort.less_one_opening()

    // allow(may-not-terminate): each call has fewer openings.
    if trimmed(first, second, less) is some(rest) { return max_within(rest, second, less.openings) }
    if trimmed(second, first, less) is some(rest) { return max_within(first, rest, less.openings) }
  }

  // The branches of one side have already been compared with each other.
  ours = branches_of(first)
  theirs = uncovered(branches_of(second), ours, effort)
  unsimplified_max(uncovered(ours, theirs, effort) + theirs)
}

// Returns formulas whose maximum is this one. For example, 1em + max(a, b) is max(1em + a, 1em +
// b).
fn branches_of(formula: Formula) -> List<Formula> {
  claim not result.is_empty()
  claim every branch in result { has_no_new_unknowns(branch, formula) }
  claim every world: World { largest(result, world) == value(formula, world) }

  if would_copy_share(formula) { return [formula] }
  if unpacked(formula) is some(:maximum(branches)) { branches } else { [formula] }
}

// Whether unpacking would put a share into each branch of a padding, as in 90% - min(2em, 20pt).
// Placing fills each share with a copy of the parent, so a box that used its parent once would then
// double at each level. A flexible padding counts even with a share, which may only cap its
// stretch.
fn would_copy_share(formula: Formula) -> Bool {
  if formula.terms.first()?.atom is not some(:unit(:container)) { return false }
  rest = Formula { terms: formula.terms[1..] }
  not rest.has(:unit(:container)) or rest.is_flexible()
}

fn uncovered(branches: [Formula], rivals: [Formula], effort: Effort) -> List<Formula> {
  claim every branch in result { branches.has(branch) }
  claim if rivals.is_empty() { result.size == branches.size }
  claim every world: World {
    largest(result + rivals, world) == largest(branches + rivals, world)
  }

  branches.filter(branch => not rivals.any(rival => never_exceeds(branch, rival, effort)))
}
