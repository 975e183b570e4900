// Tries formulas at a few arbitrary sizes, which is far cheaper than reasoning about all sizes.

import fnv
import ./formula { Atom, Formula }

// Whether the formula is the longer one in some trial. A false answer shows nothing.
pub fn is_seen_above(formula: Formula, rival: Formula) -> Bool {
  for trial in 0..8 {
    ours = size_in(formula, u8(trial)) else return false
    theirs = size_in(rival, u8(trial)) else return false
    if ours > theirs { return true }
  }

  false
}

// Returns none if the size doesn't fit in an Int.
fn size_in(formula: Formula, trial: u8) -> Int? {
  var total = 0
  for term in formula.terms {
    weight = try term.weight.to_int()
    size = try atom_size_in(term.atom, trial)
    total = try total.checked_add(try weight.checked_mul(size))
  }

  total
}

fn atom_size_in(atom: Atom, trial: u8) -> Int? {
  match atom {
    :point => arbitrary_size("pt", trial)
    :stretch => arbitrary_size("*", trial)
    :squeeze => arbitrary_size("-", trial)
    :unit(:container) => arbitrary_size("%", trial)
    :unit(:named(name)) => arbitrary_size(name, trial)
    :greatest(branches) => {
      var best = Int.min_value()
      for branch in branches { best = max(best, try size_in(branch, trial)) }
      best
    }
  }
}

// Sizes have from 2 to 20 bits, so that one unit often dwarfs another. The spaces mix the name's
// last letter into the hash's top bits.
fn arbitrary_size(name: Str, trial: u8) -> Int {
  hash = fnv.hash_32("  ", fnv.hash_32(name, fnv.hash_32([trial])))
  Int(hash >> (12 + hash % 19))
}
