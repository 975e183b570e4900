// Which unknowns a formula has, for claims to use. An unknown is a unit, stretch or squeeze. None
// of this runs.

import ./formula { Atom, Formula, Term }
import ./meaning { World, atom_value, largest, term_value, total, value }
import ./sizes { Sizes, known_growth, known_squeeze }

pub spec fn mentions(formula: Formula, unknown: Atom) -> Bool {
  claim if result { unknown is :unit(_) | :stretch | :squeeze }

  any term in formula.terms { atom_mentions(term.atom, unknown) }
}

pub spec fn atom_mentions(atom: Atom, unknown: Atom) -> Bool {
  claim if result { unknown is :unit(_) | :stretch | :squeeze }

  match atom {
    :point => false
    :unit(_) | :stretch | :squeeze => atom == unknown
    :greatest(branches) => any branch in branches { mentions(branch, unknown) }
  }
}

pub spec fn has_no_new_unknowns(formula: Formula, original: Formula) -> Bool {
  every unknown: Atom {
    if mentions(formula, unknown) { mentions(original, unknown) }
  }
}

pub spec fn has_only_unknowns_of(formula: Formula, parts: [Formula]) -> Bool {
  every unknown: Atom {
    if mentions(formula, unknown) {
      any part in parts { mentions(part, unknown) }
    }
  }
}

pub spec fn is_supplied(unknown: Atom, sizes: Sizes) -> Bool {
  match unknown {
    :unit(unit) => sizes.get(unit) is not none
    :stretch => known_growth(sizes) is not none
    :squeeze => known_squeeze(sizes) is not none
    :point | :greatest(_) => false
  }
}

pub spec fn has_atom(terms: [Term], atom: Atom) -> Bool {
  any term in terms { term.atom == atom }
}

// Whether each limit has an unknown in it. Any other could have been worked out.
pub spec fn has_only_open_limits(terms: [Term]) -> Bool {
  every term in terms {
    term.atom is :point or any unknown: Atom { atom_mentions(term.atom, unknown) }
  }
}

pub spec fn has_only_points(terms: [Term]) -> Bool {
  every term in terms { term.atom is :point }
}

// Whether neighbors that have the same atom have been added up.
pub spec fn is_merged(terms: [Term]) -> Bool {
  every at in 1..terms.size { terms[at - 1].atom != terms[at].atom }
}

// The value of a formula that has only points.
pub spec fn points_in(formula: Formula) -> Int {
  value(formula, World { point: 1, units: [], growth: 0, squeeze: 0 })
}

// Supplying leaves a formula like this, so it's either a number of points or has an unknown.
pub spec fn is_worked_out(formula: Formula) -> Bool {
  has_only_open_limits(formula.terms) and is_merged(formula.terms)
}

// A formula's value only depends on the unknowns that it mentions.
pub proof fn others_are_ignored(formula: Formula, a: World, b: World) {
  require a.point == b.point
  require every unknown: Atom {
    if mentions(formula, unknown) { atom_value(unknown, a) == atom_value(unknown, b) }
  }

  claim value(formula, a) == value(formula, b)

  prove every term in formula.terms { atom_value(term.atom, a) == atom_value(term.atom, b) } by {
    if term.atom is :greatest(branches) {
      prove every branch in branches { value(branch, a) == value(branch, b) } by {
        others_are_ignored(branch, a, b)
      }
    }
  }
}

// Whether these branches have only open limits, and at most one of them is fixed.
pub spec fn make_open_limit(branches: [Formula]) -> Bool {
  branches.count(branch => has_only_points(branch.terms)) <= 1
    and every branch in branches { has_only_open_limits(branch.terms) }
}

pub proof fn limit_is_open(branches: [Formula], limit: Atom) {
  require branches.size >= 2
  require every unknown: Atom {
    atom_mentions(limit, unknown) == any branch in branches { mentions(branch, unknown) }
  }

  claim if make_open_limit(branches) {
    any unknown: Atom { atom_mentions(limit, unknown) }
  }
}
