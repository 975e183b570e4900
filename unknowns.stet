// Which unknowns a formula has, for claims to use. An unknown is a unit or stretch. None of this
// runs.

import ./formula { Atom, Formula, Term }
import ./meaning { World, atom_value, largest, term_value, total, value }
import ./sizes { Sizes, known_growth }

pub spec fn mentions(formula: Formula, unknown: Atom) -> Bool {
  claim if result { unknown is :unit(_) | :stretch }

  any term in formula.terms { atom_mentions(term.atom, unknown) }
}

pub spec fn atom_mentions(atom: Atom, unknown: Atom) -> Bool {
  claim if result { unknown is :unit(_) | :stretch }

  match atom {
    :point => false
    :unit(_) | :stretch => atom == unknown
    :greatest(branches) => any branch in branches { mentions(branch, unknown) }
  }
}

pub spec fn is_supplied(unknown: Atom, sizes: Sizes) -> Bool {
  if unknown is :unit(unit) { sizes.get(unit) is not none } else { known_growth(sizes) is not none }
}

pub spec fn has_atom(terms: [Term], atom: Atom) -> Bool {
  any term in terms { term.atom == atom }
}

// A formula's value only depends on the unknowns that it mentions.
pub proof fn others_are_ignored(formula: Formula, a: World, b: World) {
  require a.point == b.point
  require every unknown: Atom {
    if mentions(formula, unknown) { atom_value(unknown, a) == atom_value(unknown, b) }
  }

  claim value(formula, a) == value(formula, b)

  prove every term in formula.terms { atom_value(term.atom, a) == atom_value(term.atom, b) } by {
    if term.atom is :greatest(branches) {
      prove every branch in branches { value(branch, a) == value(branch, b) } by {
        others_are_ignored(branch, a, b)
      }

      prove largest(branches, a) == largest(branches, b)
    } else if term.atom is not :point {
      prove mentions(formula, term.atom)
    }
  }

  sum_same(formula.terms, term => term_value(term, a), term => term_value(term, b))
}
