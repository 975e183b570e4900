// The budgets of a search. They decide how short a length gets and how long that takes, but never
// its size.

import ../formula { Formula }
import ../limits { has_limit, is_deeper_than }

internal data Effort {
  // How many more limits may be opened, one after another, to show that a branch never matters.
  openings: Int,
  // A sum whose limits are nested more deeply than this isn't searched. With none, any sum is.
  deepest_sum: Int?,
  // How many more levels of limits trimming may go into.
  trim_levels: Int,
}

// The work can double with each opening, so this is only enough for the two copies of a parent in a
// nested box.
const max_openings = 8

// Trimming leaves these for comparing branches, since any that are missed would pile up in a thread
// of nested boxes.
const openings_kept_from_trimming = 4

const max_trim_levels = 3

// A search reads all of its sum. If it did so beside a plain amount, each step of building a deep
// length would read all the steps before it.
const deepest_sum_beside_plain_amount = 8

// A formula is shallow up to this many levels of limits, and wide above this many branches in one.
const shallow_nesting = 3
const narrow_branch_count = 32

// A search that's going to succeed seldom takes a wrong turn, and one that isn't could take
// thousands.
internal const max_dead_ends = 8

// How many of a sum's limits are tried, in opening it or trimming it.
internal const max_limits_tried = 2

// In a row of more columns than this that are as deep as each other, none is worth opening.
internal const max_main_limits = 4

// Opening two wide limits compares every pair of their branches, so that's put off while they're
// shallow. A length that keeps doubling gets deeper too, and is then looked into like any other.
internal fn openings_for(a: Formula, b: Formula) -> Int {
  is_shallow = not is_deeper_than(a, shallow_nesting) and not is_deeper_than(b, shallow_nesting)
  if is_shallow and (is_wide(a) or is_wide(b)) { 0 } else { max_openings }
}

fn is_wide(formula: Formula) -> Bool {
  formula.terms.any(term => {
    :greatest(branches) = term.atom else return false
    branches.size > narrow_branch_count or branches.any(is_wide)
  })
}

internal fn effort_for(a: Formula, b: Formula, openings: Int) -> Effort {
  Effort {
    openings,
    deepest_sum: if has_limit(a) and has_limit(b) { none } else { deepest_sum_beside_plain_amount },
    trim_levels: max_trim_levels,
  }
}

internal fn Effort.allows_trimming(self) -> Bool { @openings > openings_kept_from_trimming }

internal fn Effort.allows_opening(self, sum: Formula) -> Bool {
  @openings > 0
    and has_limit(sum)
    and not (@deepest_sum is some(most) and is_deeper_than(sum, most))
}

internal fn Effort.less_one_opening(self) -> Effort { Effort { ..self, openings: @openings - 1 } }

internal fn Effort.less_one_trim_level(self) -> Effort {
  Effort { ..self, trim_levels: @trim_levels - 1 }
}
