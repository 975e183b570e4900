// Replaces the container in a formula with another formula, which is its parent's natural size.

import ./bounds { quick_max }
import ./formula { Atom, Formula, Term }
import ./integers { Positive, one }
import ./limits { is_deeper_than }
import ./meaning { World, atom_value, fraction, largest, scaling_keeps_largest, value }
import ./search/maximum { thorough_max_of_all }
import ./unknowns {
  atom_mentions, has_no_new_unknowns, has_only_unknowns_of, mentions, others_are_ignored,
}

// The container becomes `width / scale`, which must never be negative. The result is multiplied by
// `scale`, so that its weights stay whole.
pub fn with_container(formula: Formula, width: Formula, scale: Positive) -> Formula {
  claim every world: World, inner: World {
    if world.surrounds(inner, fraction(width, scale, world)) {
      value(result, world) == scale.value() * value(formula, inner)
    }
  }

  claim every unknown: Atom {
    if mentions(result, unknown) {
      mentions(width, unknown) or (unknown != :unit(:container) and mentions(formula, unknown))
    }
  }

  formula.with_atoms(formula.terms.map(term => placed_atom(term.atom, width, scale)))
}

fn placed_atom(atom: Atom, width: Formula, scale: Positive) -> Formula {
  claim every world: World, inner: World {
    if world.surrounds(inner, fraction(width, scale, world)) {
      value(result, world) == scale.value() * atom_value(atom, inner)
    }
  }

  claim every unknown: Atom {
    if mentions(result, unknown) {
      mentions(width, unknown) or (unknown != :unit(:container) and atom_mentions(atom, unknown))
    }
  }

  if not atom.has(:unit(:container)) {
    prove every world: World, inner: World {
      if world.differs_only_in_container(inner) {
        atom_value(atom, world) == atom_value(atom, inner)
      }
    } by {
      others_are_ignored(Formula { terms: [Term { atom, weight: one() }] }, world, inner)
    }

    return Formula.of(atom, scale)
  }

  :greatest(branches) = atom else return width
  placed_greatest(branches, width, scale)
}

fn placed_greatest(branches: [Formula], width: Formula, scale: Positive) -> Formula {
  claim every world: World, inner: World {
    if world.surrounds(inner, fraction(width, scale, world)) {
      value(result, world) == scale.value() * largest(branches, inner)
    }
  }

  claim every unknown: Atom {
    if mentions(result, unknown) {
      mentions(width, unknown)
        or (unknown != :unit(:container) and any branch in branches { mentions(branch, unknown) })
    }
  }

  placed = branches.map(branch => with_container(branch, width, scale))
  prove every world: World, inner: World {
    if world.surrounds(inner, fraction(width, scale, world)) {
      largest(placed, world) == scale.value() * largest(branches, inner)
    }
  } by {
    // Every branch was scaled by the same positive number, so the same one is largest.
    scaling_keeps_largest(branches, inner, placed, world, scale.value())
  }

  max_after_placing(branches, placed, width)
}

// Decides how hard to simplify a limit, given its branches before and after they were placed. Most
// need the thorough maximum, or nested boxes would keep every copy of a parent and double at each
// level.
fn max_after_placing(before: [Formula], placed: [Formula], width: Formula) -> Formula {
  claim every world: World { value(result, world) == largest(placed, world) }
  claim has_only_unknowns_of(result, placed)

  if is_far_above_shares(before) { return quick_max(placed) }
  flexible_max_with_parent_whole(placed, width) else thorough_max_of_all(placed)
}

// A limit that's more levels than this above all its shares has nothing new to merge. Searching
// each one again would make a deep nest slow to place from the inside out.
const max_levels_above_share = 8

fn is_far_above_shares(branches: [Formula], levels: Int = max_levels_above_share) -> Bool {
  branches.all(branch => branch.terms.all(term => {
    :greatest(inner) = term.atom else return term.atom != :unit(:container)
    levels == 0 or is_far_above_shares(inner, levels - 1)
  }))
}

// Stretch or shrink that's mixed into a nested parent's branches can be hard to get out again. With
// the parent left whole, `resimplified` sees just what a child without them would have. Returns
// none if the parent has no nested limits, or the maximum is rigid.
fn flexible_max_with_parent_whole(placed: [Formula], width: Formula) -> Formula? {
  if not is_deeper_than(width, 1) or not placed.any(branch => branch.is_flexible()) { return none }
  limit = quick_max(placed)
  if limit.is_flexible() { limit } else { none }
}

// Simplifies the limits that have lost their stretch and shrink in a formula's natural size. Those
// may have kept copies of an earlier parent apart.
pub fn resimplified(natural: Formula, original: Formula) -> Formula {
  claim every world: World { value(result, world) == value(natural, world) }
  claim has_no_new_unknowns(result, natural)

  var rigid = Set<Atom>()
  add_rigid_limits(original, edit rigid)
  rebuilt(natural, rigid)
}

fn add_rigid_limits(formula: Formula, edit found: Set<Atom>) {
  for term in formula.terms {
    :greatest(branches) = term.atom else continue
    if branches.any(branch => branch.is_flexible()) {
      for branch in branches { add_rigid_limits(branch, edit found) }
    } else {
      _ = found.add(term.atom)
    }
  }
}

// Builds each limit again, apart from those that are to be kept.
fn rebuilt(formula: Formula, kept: Set<Atom>) -> Formula {
  claim every world: World { value(result, world) == value(formula, world) }
  claim has_no_new_unknowns(result, formula)

  atoms = formula.terms.map(term => rebuilt_atom(term.atom, kept))
  spec scale = one()
  prove every world: World {
    every at, term in formula.terms {
      value(atoms[at], world) == scale.value() * atom_value(term.atom, world)
    }
  }

  formula.with_atoms(atoms)
}

fn rebuilt_atom(atom: Atom, kept: Set<Atom>) -> Formula {
  claim every world: World { value(result, world) == atom_value(atom, world) }
  claim every unknown: Atom {
    if mentions(result, unknown) { atom_mentions(atom, unknown) }
  }

  if atom is :greatest(branches) and not kept.has(atom) {
    simpler = branches.map(branch => rebuilt(branch, kept))
    prove every world: World { largest(simpler, world) == largest(branches, world) }

    return thorough_max_of_all(simpler)
  }

  Formula.of(atom, one())
}
