// Replaces the known units in a formula with points.

import ./bounds { quick_max }
import ./formula { Atom, Formula, Term }
import ./integers { divide_exactly, one }
import ./meaning { World, atom_value, largest, scaling_keeps_largest, value }
import ./ratio { Ratio }
import ./sizes { Sizes, common_denominator, known_growth, known_squeeze }
import ./unknowns {
  atom_mentions, has_only_open_limits, is_supplied, is_worked_out, mentions, others_are_ignored,
}

// The result is multiplied by the sizes' common denominator, so that its weights stay whole.
pub fn substitute(formula: Formula, sizes: Sizes) -> Formula {
  claim every world: World, later: World {
    if world.is_split_into(sizes, later) {
      value(result, later) == common_denominator(sizes).value() * value(formula, world)
    }
  }

  claim every unknown: Atom {
    if mentions(result, unknown) {
      mentions(formula, unknown) and not is_supplied(unknown, sizes)
    }
  }

  claim is_worked_out(result)

  formula.with_atoms(formula.terms.map(term => substitute_atom(term.atom, sizes)))
}

fn substitute_atom(atom: Atom, sizes: Sizes) -> Formula {
  claim every world: World, later: World {
    if world.is_split_into(sizes, later) {
      value(result, later) == common_denominator(sizes).value() * atom_value(atom, world)
    }
  }

  claim every unknown: Atom {
    if mentions(result, unknown) {
      atom_mentions(atom, unknown) and not is_supplied(unknown, sizes)
    }
  }

  claim has_only_open_limits(result.terms)

  // Simplifying a limit compares every pair of its branches, so one that won't change is skipped.
  if atom is :greatest(branches) and not is_left_open(atom, sizes) {
    return substitute_greatest(branches, sizes)
  }

  scale = common_denominator(sizes)
  size = given_size(atom, sizes) else return Formula.of(atom, scale)
  Formula.of(:point, size.numerator.mul(divide_exactly(scale, size.denominator)))
}

fn given_size(atom: Atom, sizes: Sizes) -> Ratio? {
  match atom {
    :point | :greatest(_) => none
    :unit(unit) => sizes.get(unit)
    :stretch => known_growth(sizes)
    :squeeze => known_squeeze(sizes)
  }
}

// Whether this has unknowns, and none of them is given a size.
fn is_left_open(atom: Atom, sizes: Sizes) -> Bool {
  claim every world: World, later: World {
    if result and world.is_split_into(sizes, later) {
      atom_value(atom, later) == atom_value(atom, world)
    }
  } by {
    others_are_ignored(Formula { terms: [Term { atom, weight: one() }] }, later, world)
  }

  not has_unknown(atom, sizes, is_given: true) and has_unknown(atom, sizes, is_given: false)
}

fn has_unknown(atom: Atom, sizes: Sizes, is_given: Bool) -> Bool {
  claim result == any unknown: Atom {
    atom_mentions(atom, unknown) and is_supplied(unknown, sizes) == is_given
  }

  match atom {
    :point => false
    :unit(_) | :stretch | :squeeze => (given_size(atom, sizes) is not none) == is_given
    :greatest(branches) =>
      branches.any(branch => branch.terms.any(term => has_unknown(term.atom, sizes, is_given)))
  }
}

fn substitute_greatest(branches: [Formula], sizes: Sizes) -> Formula {
  claim every world: World, later: World {
    if world.is_split_into(sizes, later) {
      value(result, later) == common_denominator(sizes).value() * largest(branches, world)
    }
  }

  claim every unknown: Atom {
    if mentions(result, unknown) {
      not is_supplied(unknown, sizes) and any branch in branches { mentions(branch, unknown) }
    }
  }

  claim has_only_open_limits(result.terms)

  replaced = branches.map(branch => substitute(branch, sizes))
  prove every world: World, later: World {
    if world.is_split_into(sizes, later) {
      largest(replaced, later) == common_denominator(sizes).value() * largest(branches, world)
    }
  } by {
    // Every branch was scaled by the same positive number, so the same one is largest.
    scaling_keeps_largest(branches, world, replaced, later, common_denominator(sizes).value())
  }

  quick_max(replaced)
}
