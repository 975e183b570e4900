// Replaces the known units in a formula with points.

import ./formula { Atom, Formula, Term, collect }
import ./integers { divide_exactly }
import ./limits { greatest }
import ./meaning { World, atom_value, largest, scaling_keeps_largest, total, value }
import ./sizes { Sizes, common_denominator, known_growth }
import ./unknowns { atom_mentions, has_only_open_limits, is_supplied, is_worked_out, mentions }

// The result is multiplied by the sizes' common denominator, so that its weights stay whole.
pub fn substitute(formula: Formula, sizes: Sizes) -> Formula {
  claim every world: World, later: World {
    if world.is_split_into(sizes, later) {
      value(result, later) == common_denominator(sizes).value() * value(formula, world)
    }
  }

  claim every unknown: Atom {
    if mentions(result, unknown) {
      mentions(formula, unknown) and not is_supplied(unknown, sizes)
    }
  }

  claim is_worked_out(result)

  var terms = List<Term>()
  for at, term in formula.terms {
    invariant every world: World, later: World {
      if world.is_split_into(sizes, later) {
        total(terms, later) == common_denominator(sizes).value() * total(formula.terms[..at], world)
      }
    }

    invariant every unknown: Atom {
      every each in terms {
        if atom_mentions(each.atom, unknown) {
          mentions(formula, unknown) and not is_supplied(unknown, sizes)
        }
      }
    }

    terms.append(substitute_atom(term.atom, sizes).times(term.weight).terms)
  }

  collect(terms)
}

fn substitute_atom(atom: Atom, sizes: Sizes) -> Formula {
  claim every world: World, later: World {
    if world.is_split_into(sizes, later) {
      value(result, later) == common_denominator(sizes).value() * atom_value(atom, world)
    }
  }

  claim every unknown: Atom {
    if mentions(result, unknown) {
      atom_mentions(atom, unknown) and not is_supplied(unknown, sizes)
    }
  }

  claim has_only_open_limits(result.terms)

  scale = common_denominator(sizes)
  known = match atom {
    :point => none
    :unit(unit) => sizes.get(unit)
    :stretch => known_growth(sizes)
    :greatest(branches) => return substitute_greatest(branches, sizes)
  }

  size = known else return Formula.of(atom, scale)
  Formula.of(:point, size.numerator.mul(divide_exactly(scale, size.denominator)))
}

fn substitute_greatest(branches: [Formula], sizes: Sizes) -> Formula {
  claim every world: World, later: World {
    if world.is_split_into(sizes, later) {
      value(result, later) == common_denominator(sizes).value() * largest(branches, world)
    }
  }

  claim every unknown: Atom {
    if mentions(result, unknown) {
      not is_supplied(unknown, sizes) and any branch in branches { mentions(branch, unknown) }
    }
  }

  claim has_only_open_limits(result.terms)

  replaced = branches.map(branch => substitute(branch, sizes))
  prove every world: World, later: World {
    if world.is_split_into(sizes, later) {
      largest(replaced, later) == common_denominator(sizes).value() * largest(branches, world)
    }
  } by {
    // Every branch was scaled by the same positive number, so the same one is largest.
    scaling_keeps_largest(branches, world, replaced, later, common_denominator(sizes).value())
  }

  greatest(replaced)
}
