// Tries formulas at a few arbitrary sizes, which is far cheaper than reasoning about all sizes.

import fnv
import ../formula { Atom, Formula }

// Whether the formula is below 0 in some trial. A false answer shows nothing.
internal fn is_seen_negative(formula: Formula) -> Bool {
  for trial in 0..8 {
    size = size_in(formula, u8(trial), rounding_allowance) else return false
    if size < 0.0 { return true }
  }

  false
}

// Trials use floats, since nested shares soon make weights too large for an Int. Each term is
// raised by this part of itself, which is far more than rounding can take from it.
const rounding_allowance = 1e-9

// Returns none if the size is too large for a float.
fn size_in(formula: Formula, trial: u8, allowance: F64) -> F64? {
  var total = 0.0
  for term in formula.terms {
    weight = try term.weight.to_float()
    size = try atom_size_in(term.atom, trial, if weight < 0.0 { -allowance } else { allowance })
    total += weight * size
  }

  if total.is_finite() { total } else { none }
}

fn atom_size_in(atom: Atom, trial: u8, allowance: F64) -> F64? {
  size = match atom {
    :point => arbitrary_size("pt", trial)
    :stretch => arbitrary_size("*", trial)
    :squeeze => arbitrary_size("-", trial)
    :unit(:container) => arbitrary_size("%", trial)
    :unit(:named(name)) => arbitrary_size(name, trial)
    :greatest(branches) => {
      var best = -F64.infinity()
      for branch in branches { best = max(best, try size_in(branch, trial, allowance)) }
      return best
    }
  }

  F64(size) * (1.0 + allowance)
}

// Sizes have from 2 to 20 bits, so that one unit often dwarfs another. The spaces mix the name's
// last letter into the hash's top bits.
fn arbitrary_size(name: Str, trial: u8) -> Int {
  hash = fnv.hash_32("  ", fnv.hash_32(name, fnv.hash_32([trial])))
  Int(hash >> (12 + hash % 19))
}
