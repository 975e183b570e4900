// Replaces the container in a formula with another formula.

import ./formula { Atom, Formula, Term, collect }
import ./integers { Positive }
import ./limits { longer }

// The container becomes `width / scale`, which must never be negative. The result is multiplied by
// `scale`, so that its weights stay whole.
pub fn with_container(formula: Formula, width: Formula, scale: Positive) -> Formula {
  var terms = List<Term>()
  for term in formula.terms {
    terms.append(placed_atom(term.atom, width, scale).times(term.weight).terms)
  }

  collect(terms)
}

fn placed_atom(atom: Atom, width: Formula, scale: Positive) -> Formula {
  match atom {
    :unit(:container) => width
    :greatest(branches) if branches.any(branch => branch.has(:unit(:container))) =>
      placed_greatest(branches, width, scale)
    else => Formula.of(atom, scale)
  }
}

// This simplifies as `max` does. The quicker test that supplying uses would keep every copy of the
// width, and nested boxes would double at each level.
fn placed_greatest(branches: [Formula], width: Formula, scale: Positive) -> Formula {
  first = branches.first() else panic("a limit has branches")
  var longest = with_container(first, width, scale)
  for branch in branches[1..] {
    longest = longer(longest, with_container(branch, width, scale))
  }

  longest
}
