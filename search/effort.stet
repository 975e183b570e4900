// How hard a search may try.

import /formula { Formula }
import /limits { is_deeper_than }

// How hard to look for a branch to drop. A sum with more levels of limits than `horizon` isn't
// searched.
internal data Effort { depth: Int, horizon: Int }

internal fn Effort.less(self) -> Effort { Effort { ..self, depth: @depth - 1 } }

// How many limits may be opened, one after another, in looking for a branch to drop. The work can
// double with each, so it's only enough for the two copies of a parent in a nested box.
//
// Opening two wide limits compares every pair of their branches, so that's put off while they're
// shallow. A length that keeps doubling gets deeper too, and is then looked into like any other.
internal fn search_depth(a: Formula, b: Formula) -> Int {
  is_shallow = not is_deeper_than(a, 3) and not is_deeper_than(b, 3)
  if is_shallow and (is_wider_than(a, 32) or is_wider_than(b, 32)) { 0 } else { 8 }
}

// A search reads all of its sum. If it did so beside a plain amount, each step of building a deep
// length would read all the steps before it.
internal fn horizon_for(a: Formula, b: Formula) -> Int {
  if is_deeper_than(a, 0) and is_deeper_than(b, 0) { Int.max_value() } else { 8 }
}

fn is_wider_than(formula: Formula, count: Int) -> Bool {
  formula.terms.any(term => {
    :greatest(branches) = term.atom else return false
    branches.size > count or branches.any(branch => is_wider_than(branch, count))
  })
}
