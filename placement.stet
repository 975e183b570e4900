// Replaces the container in a formula with another formula.

import ./formula { Atom, Formula, Term, collect }
import ./integers { Positive, one }
import ./limits { longer }
import ./meaning { World, atom_value, fraction, largest, scaling_keeps_largest, total, value }
import ./unknowns { atom_mentions, mentions, others_are_ignored }

// The container becomes `width / scale`, which must never be negative. The result is multiplied by
// `scale`, so that its weights stay whole.
pub fn with_container(formula: Formula, width: Formula, scale: Positive) -> Formula {
  claim every world: World, inner: World {
    if world.surrounds(inner, fraction(width, scale, world)) {
      value(result, world) == scale.value() * value(formula, inner)
    }
  }

  claim every unknown: Atom {
    if mentions(result, unknown) {
      mentions(width, unknown) or (unknown != :unit(:container) and mentions(formula, unknown))
    }
  }

  var terms = List<Term>()
  for at, term in formula.terms {
    invariant every world: World, inner: World {
      if world.surrounds(inner, fraction(width, scale, world)) {
        total(terms, world) == scale.value() * total(formula.terms[..at], inner)
      }
    }

    invariant every unknown: Atom {
      every each in terms {
        if atom_mentions(each.atom, unknown) {
          mentions(width, unknown) or (unknown != :unit(:container) and mentions(formula, unknown))
        }
      }
    }

    terms.append(placed_atom(term.atom, width, scale).times(term.weight).terms)
  }

  collect(terms)
}

fn placed_atom(atom: Atom, width: Formula, scale: Positive) -> Formula {
  claim every world: World, inner: World {
    if world.surrounds(inner, fraction(width, scale, world)) {
      value(result, world) == scale.value() * atom_value(atom, inner)
    }
  }

  claim every unknown: Atom {
    if mentions(result, unknown) {
      mentions(width, unknown) or (unknown != :unit(:container) and atom_mentions(atom, unknown))
    }
  }

  if not has_container(atom) { return Formula.of(atom, scale) }
  :greatest(branches) = atom else return width
  placed_greatest(branches, width, scale)
}

fn has_container(atom: Atom) -> Bool {
  claim result == atom_mentions(atom, :unit(:container))
  claim every world: World, inner: World {
    if not result and world.differs_only_in_container(inner) {
      atom_value(atom, world) == atom_value(atom, inner)
    }
  } by {
    others_are_ignored(Formula { terms: [Term { atom, weight: one() }] }, world, inner)
  }

  :greatest(branches) = atom else return atom == :unit(:container)
  branches.any(branch => branch.has(:unit(:container)))
}

// This simplifies as `max` does. The quicker test that supplying uses would keep every copy of the
// width, and nested boxes would double at each level.
fn placed_greatest(branches: [Formula], width: Formula, scale: Positive) -> Formula {
  claim every world: World, inner: World {
    if world.surrounds(inner, fraction(width, scale, world)) {
      value(result, world) == scale.value() * largest(branches, inner)
    }
  }

  claim every unknown: Atom {
    if mentions(result, unknown) {
      mentions(width, unknown)
        or (unknown != :unit(:container) and any branch in branches { mentions(branch, unknown) })
    }
  }

  placed = branches.map(branch => with_container(branch, width, scale))
  prove every world: World, inner: World {
    if world.surrounds(inner, fraction(width, scale, world)) {
      largest(placed, world) == scale.value() * largest(branches, inner)
    }
  } by {
    // Every branch was scaled by the same positive number, so the same one is largest.
    prove every at in 0..branches.size {
      value(placed[at], world) == scale.value() * value(branches[at], inner)
    }

    scaling_keeps_largest(branches, inner, placed, world, scale.value())
  }

  longest(placed)
}

fn longest(formulas: [Formula]) -> Formula {
  require not formulas.is_empty()

  claim every world: World { value(result, world) == largest(formulas, world) }
  claim every unknown: Atom {
    if mentions(result, unknown) {
      any formula in formulas { mentions(formula, unknown) }
    }
  }

  var so_far = formulas[0]
  for at in 1..formulas.size { so_far = longer(so_far, formulas[at]) }
  so_far
}
