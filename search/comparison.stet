// Tries to show that one formula never exceeds another, by opening their limits one at a time.

import ../bounds { is_plainly_nonnegative }
import ../formula { Formula }
import ../limits { Limit, limits_in, nesting, split, unpacked }
import ../meaning { World, value }
import ./effort { Effort, max_dead_ends, max_limits_tried, max_main_limits }
import ./trials { is_seen_negative }

// A false answer only means that this couldn't be shown.
internal fn never_exceeds(formula: Formula, rival: Formula, effort: Effort) -> Bool {
  claim if result {
    every world: World { value(formula, world) <= value(rival, world) }
  }

  var dead_ends = 0
  is_nonnegative(rival.minus(formula), effort, edit dead_ends)
}

fn is_nonnegative(formula: Formula, effort: Effort, edit dead_ends: Int) -> Bool {
  claim if result {
    every world: World { value(formula, world) >= 0 }
  }

  if unpacked(formula) is some(limit) {
    // allow(may-not-terminate): each call has one level of limits fewer.
    return is_nonnegative_sum(Formula {}, limit, effort, edit dead_ends)
  }

  if is_plainly_nonnegative(formula) { return true }
  if dead_ends >= max_dead_ends or not effort.allows_opening(formula) { return false }

  // Most searches would fail, and trying a few sizes shows that much sooner.
  if is_seen_negative(formula) { return false }
  for at in limits_to_open(formula, effort) {
    (limit, rest) = split(formula, at)
    opened = unpacked(limit) else panic("one limit can be unpacked")
    if is_nonnegative_sum(rest, opened, effort.less_one_opening(), edit dead_ends) { return true }
  }

  dead_ends += 1
  false
}

fn is_nonnegative_sum(rest: Formula, limit: Limit, effort: Effort, edit dead_ends: Int) -> Bool {
  claim every world: World {
    if result and limit is :maximum(branches) {
      any branch in branches { value(rest, world) + value(branch, world) >= 0 }
    }
  }

  claim every world: World {
    if result and limit is :minimum(caps) {
      every cap in caps { value(rest, world) + value(cap, world) >= 0 }
    }
  }

  match limit {
    :maximum(branches) => {
      branches.any(branch => is_nonnegative(rest.plus(branch), effort, edit dead_ends))
    }
    :minimum(caps) => caps.all(cap => is_nonnegative(rest.plus(cap), effort, edit dead_ends))
  }
}

// Opening a minimum loses nothing, so no other limit need be tried after it. Opening a maximum only
// helps if one of its branches is enough at every size.
fn limits_to_open(formula: Formula, effort: Effort) -> List<Int> {
  limits = main_limits(formula, effort)
  match limits.find_where(at => formula.terms[at].weight.negative) {
    none => limits.first_items(max_limits_tried)
    some(0) => [limits[0]]
    some(minimum) => [limits[0], limits[minimum]]
  }
}

// Returns the positions of a sum's deepest limits, in that order and with minimums first in a tie.
// A deep limit may hold copies of the others, which cancel once it's opened.
internal fn main_limits(formula: Formula, effort: Effort) -> List<Int> {
  positions = limits_in(formula)
  if positions.size <= 1 { return positions }

  most = effort.deepest_sum else Int.max_value()
  var limits = positions.map(at => (nesting(formula.terms[at..=at], most), at))
  limits.sort_by(((levels, at)) => (-levels, not formula.terms[at].weight.negative))
  crowded = limits.get(max_main_limits)?.0 else 0
  limits.filter(((levels, _)) => levels > crowded).map(((_, at)) => at)
}
