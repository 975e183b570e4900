// Replaces the container in a formula with another formula, which is its parent's natural size.

import ./bounds { quick_max }
import ./formula { Atom, Formula, Term }
import ./integers { Positive, one }
import ./limits { is_deeper_than }
import ./meaning { World, atom_value, fraction, largest, scaling_keeps_largest, value }
import ./search/maximum { thorough_max_of_all }
import ./unknowns { atom_mentions, has_no_new_unknowns, mentions, others_are_ignored }

// The container becomes `width / scale`, which must never be negative. The result is multiplied by
// `scale`, so that its weights stay whole.
pub fn with_container(formula: Formula, width: Formula, scale: Positive) -> Formula {
  claim every world: World, inner: World {
    if world.surrounds(inner, fraction(width, scale, world)) {
      value(result, world) == scale.value() * value(formula, inner)
    }
  }

  claim every unknown: Atom {
    if mentions(result, unknown) {
      mentions(width, unknown) or (unknown != :unit(:container) and mentions(formula, unknown))
    }
  }

  formula.with_atoms(formula.terms.map(term => placed_atom(term.atom, width, scale)))
}

fn placed_atom(atom: Atom, width: Formula, scale: Positive) -> Formula {
  claim every world: World, inner: World {
    if world.surrounds(inner, fraction(width, scale, world)) {
      value(result, world) == scale.value() * atom_value(atom, inner)
    }
  }

  claim every unknown: Atom {
    if mentions(result, unknown) {
      mentions(width, unknown) or (unknown != :unit(:container) and atom_mentions(atom, unknown))
    }
  }

  if not has_container(atom) { return Formula.of(atom, scale) }
  :greatest(branches) = atom else return width
  placed_greatest(branches, width, scale)
}

fn has_container(atom: Atom) -> Bool {
  claim result == atom_mentions(atom, :unit(:container))
  claim every world: World, inner: World {
    if not result and world.differs_only_in_container(inner) {
      atom_value(atom, world) == atom_value(atom, inner)
    }
  } by {
    others_are_ignored(Formula { terms: [Term { atom, weight: one() }] }, world, inner)
  }

  :greatest(branches) = atom else return atom == :unit(:container)
  branches.any(branch => branch.has(:unit(:container)))
}

fn placed_greatest(branches: [Formula], width: Formula, scale: Positive) -> Formula {
  claim every world: World, inner: World {
    if world.surrounds(inner, fraction(width, scale, world)) {
      value(result, world) == scale.value() * largest(branches, inner)
    }
  }

  claim every unknown: Atom {
    if mentions(result, unknown) {
      mentions(width, unknown)
        or (unknown != :unit(:container) and any branch in branches { mentions(branch, unknown) })
    }
  }

  placed = branches.map(branch => with_container(branch, width, scale))
  prove every world: World, inner: World {
    if world.surrounds(inner, fraction(width, scale, world)) {
      largest(placed, world) == scale.value() * largest(branches, inner)
    }
  } by {
    // Every branch was scaled by the same positive number, so the same one is largest.
    prove every at in 0..branches.size {
      value(placed[at], world) == scale.value() * value(branches[at], inner)
    }

    scaling_keeps_largest(branches, inner, placed, world, scale.value())
  }

  // Far above the container, a limit has nothing new to merge. Searching each one again would make
  // a deep nest slow to place from the inside out.
  if not has_share_within(branches, 8) { return quick_max(placed) }

  // Stretch or shrink that's mixed into a nested parent's branches can be hard to get out again.
  // With the parent left whole, `resimplified` sees just what a child without them would have.
  if is_deeper_than(width, 1) and placed.any(branch => branch.is_flexible()) {
    whole = quick_max(placed)
    if whole.is_flexible() { return whole }
  }

  // The quick maximum would keep every copy of a parent, and nested boxes would double at each
  // level.
  thorough_max_of_all(placed)
}

fn has_share_within(branches: [Formula], levels: Int) -> Bool {
  branches.any(branch => branch.terms.any(term => {
    :greatest(inner) = term.atom else return term.atom == :unit(:container)
    levels > 0 and has_share_within(inner, levels - 1)
  }))
}

// Simplifies the limits that have lost their stretch and shrink in a formula's natural size. Those
// may have kept copies of an earlier parent apart.
pub fn resimplified(natural: Formula, original: Formula) -> Formula {
  claim every world: World { value(result, world) == value(natural, world) }
  claim has_no_new_unknowns(result, natural)

  var rigid = Set<Atom>()
  add_rigid_limits(original, edit rigid)
  rebuilt(natural, rigid)
}

fn add_rigid_limits(formula: Formula, edit found: Set<Atom>) {
  for term in formula.terms {
    :greatest(branches) = term.atom else continue
    if branches.any(branch => branch.is_flexible()) {
      for branch in branches { add_rigid_limits(branch, edit found) }
    } else {
      _ = found.add(term.atom)
    }
  }
}

// Builds each limit again, apart from those that are to be kept.
fn rebuilt(formula: Formula, kept: Set<Atom>) -> Formula {
  claim every world: World { value(result, world) == value(formula, world) }
  claim has_no_new_unknowns(result, formula)

  atoms = formula.terms.map(term => rebuilt_atom(term.atom, kept))
  spec scale = one()
  prove every world: World {
    every at, term in formula.terms {
      value(atoms[at], world) == scale.value() * atom_value(term.atom, world)
    }
  }

  formula.with_atoms(atoms)
}

fn rebuilt_atom(atom: Atom, kept: Set<Atom>) -> Formula {
  claim every world: World { value(result, world) == atom_value(atom, world) }
  claim every unknown: Atom {
    if mentions(result, unknown) { atom_mentions(atom, unknown) }
  }

  if atom is :greatest(branches) and not kept.has(atom) {
    simpler = branches.map(branch => rebuilt(branch, kept))
    prove every world: World { largest(simpler, world) == largest(branches, world) }

    return thorough_max_of_all(simpler)
  }

  Formula.of(atom, one())
}
