// Builds maximums, and drops the branches that can never matter. A minimum is the negative of a
// maximum of negatives, so it needs no code here.

import big { Integer }
import ./bounds { is_plainly_nonnegative }
import ./formula { Atom, Formula, compare_formulas }
import ./integers { Positive, gcd, zero }
import ./meaning { World, largest, value }
import ./trials { is_seen_negative }
import ./unknowns {
  has_no_new_unknowns, has_only_open_limits, has_only_unknowns_of, limit_is_open, make_open_limit,
  mentions,
}

// Returns the maximum of two formulas, simplified as far as is cheap.
pub fn longer(a: Formula, b: Formula) -> Formula {
  claim every unknown: Atom {
    if mentions(result, unknown) { mentions(a, unknown) or mentions(b, unknown) }
  }

  claim every world: World {
    value(result, world) == max(value(a, world), value(b, world))
  }

  longer_within(a, b, search_depth(a, b))
}

// How many limits may be opened, one after another, in looking for a branch to drop. The work can
// double with each, so it's only enough for the two copies of a parent in a nested box.
//
// Opening two wide limits compares every pair of their branches, so that's put off while they're
// shallow. A length that keeps doubling gets deeper too, and is then looked into like any other.
fn search_depth(a: Formula, b: Formula) -> Int {
  is_shallow = not is_deeper_than(a, 3) and not is_deeper_than(b, 3)
  if is_shallow and (is_wider_than(a, 32) or is_wider_than(b, 32)) { 0 } else { 8 }
}

// How hard to look for a branch to drop. A sum with more levels of limits than `horizon` isn't
// searched.
data Effort { depth: Int, horizon: Int }

fn Effort.less(self) -> Effort { Effort { ..self, depth: @depth - 1 } }

// A search reads all of its sum. If it did so beside a plain amount, each step of building a deep
// length would read all the steps before it.
fn horizon_for(a: Formula, b: Formula) -> Int {
  if is_deeper_than(a, 0) and is_deeper_than(b, 0) { Int.max_value() } else { 8 }
}

pub fn is_deeper_than(formula: Formula, levels: Int) -> Bool {
  formula.terms.any(term => {
    :greatest(branches) = term.atom else return false
    levels == 0 or branches.any(branch => is_deeper_than(branch, levels - 1))
  })
}

fn is_wider_than(formula: Formula, count: Int) -> Bool {
  formula.terms.any(term => {
    :greatest(branches) = term.atom else return false
    branches.size > count or branches.any(branch => is_wider_than(branch, count))
  })
}

fn longer_within(a: Formula, b: Formula, depth: Int) -> Formula {
  claim every unknown: Atom {
    if mentions(result, unknown) { mentions(a, unknown) or mentions(b, unknown) }
  }

  claim every world: World {
    value(result, world) == max(value(a, world), value(b, world))
  }

  // Two branches can be equal but written differently. Then the same one wins in either order.
  (first, second) = if compare_formulas(a, b) <= 0 { (copy a, b) } else { (b, copy a) }
  effort = Effort { depth, horizon: horizon_for(a, b) }
  if never_exceeds(second, first, effort) { return first }
  if never_exceeds(first, second, effort) { return second }

  // What's left after trimming may simplify further. The last levels are kept for comparing its
  // branches, since any that are missed would pile up in a thread of nested boxes.
  if depth > 4 {
    less = effort.less()

    // allow(may-not-terminate): each call has less depth.
    if trimmed(first, second, less) is some(rest) { return longer_within(rest, second, depth - 1) }
    if trimmed(second, first, less) is some(rest) { return longer_within(first, rest, depth - 1) }
  }

  // The branches of one side have already been compared with each other.
  ours = branches_of(first)
  theirs = uncovered(branches_of(second), ours, effort)
  limit_of(uncovered(ours, theirs, effort) + theirs)
}

// Drops inner branches that only win where the rival wins over the whole formula. For example,
// beside 100pt, min(a, max(b, 90pt)) may as well be min(a, b). Returns none if there are none.
fn trimmed(formula: Formula, rival: Formula, effort: Effort) -> Formula? {
  claim if result is some(rest) { has_no_new_unknowns(rest, formula) }
  claim if result is some(rest) {
    every world: World { is_alike_beside(rest, formula, rival, world) }
  }

  // To beat the rival, the formula has to beat one of its caps.
  trimmed_sum(formula, caps_of(rival), 3, effort)
}

spec fn is_alike_beside(a: Formula, b: Formula, rival: Formula, world: World) -> Bool {
  max(value(a, world), value(rival, world)) == max(value(b, world), value(rival, world))
}

// Whether a size is as it was before, or is only shorter where it beat none of the hurdles.
spec fn is_trimmed(after: Int, before: Int, hurdles: [Formula], world: World) -> Bool {
  after == before
    or (after <= before and every hurdle in hurdles { before <= value(hurdle, world) })
}

// Trims one of the formula's limits, to so many levels. The other terms stay outside it, so nothing
// is copied.
fn trimmed_sum(formula: Formula, hurdles: [Formula], levels: Int, effort: Effort) -> Formula? {
  claim if result is some(after) { has_no_new_unknowns(after, formula) }
  claim if result is some(after) {
    every world: World {
      is_trimmed(value(after, world), value(formula, world), hurdles, world)
    }
  }

  // A parent less its indent may have two limits. Further in, such a sum is more likely the first
  // parent, which has to stay whole to cancel against its other copies.
  if levels == 0 or (levels == 1 and limits_in(formula).size > 1) { return none }
  for at in main_limits(formula, effort).first_items(2) {
    // A hurdle that the whole formula never beats needn't be tried against its branches.
    left = hurdles.filter(hurdle => hurdles.size == 1 or not never_exceeds(formula, hurdle, effort))
    (limit, rest) = split(formula, at)
    shifted = left.map(hurdle => hurdle.minus(rest))
    if trimmed_limit(limit, shifted, levels - 1, effort) is some(lower) { return rest.plus(lower) }
  }

  none
}

fn trimmed_limit(limit: Formula, hurdles: [Formula], levels: Int, effort: Effort) -> Formula? {
  claim if result is some(after) { has_no_new_unknowns(after, limit) }
  claim if result is some(after) {
    every world: World {
      is_trimmed(value(after, world), value(limit, world), hurdles, world)
    }
  }

  match try unpacked(limit) {
    :maximum(branches) => trimmed_maximum(branches, hurdles, levels, effort)
    :minimum(caps) => trimmed_minimum(caps, hurdles, levels, effort)
  }
}

// Drops the branches that beat none of the hurdles, unless that's all of them.
fn trimmed_maximum(
  branches: [Formula],
  hurdles: [Formula],
  levels: Int,
  effort: Effort,
) -> Formula? {
  claim if result is some(after) { has_only_unknowns_of(after, branches) }
  claim if result is some(after) {
    every world: World {
      is_trimmed(value(after, world), largest(branches, world), hurdles, world)
    }
  }

  kept = branches.filter(branch => not hurdles.all(hurdle => never_exceeds(branch, hurdle, effort)))
  if 0 < kept.size < branches.size { return limit_of(kept) }
  lowered = branches.map(branch => trimmed_branch(branch, hurdles, levels, effort))
  rejoined(branches, lowered, effort.depth)
}

fn trimmed_minimum(caps: [Formula], hurdles: [Formula], levels: Int, effort: Effort) -> Formula? {
  claim if result is some(after) { has_only_unknowns_of(after, caps) }
  claim if result is some(after) {
    every least: Formula, world: World {
      if is_least_of(least, caps, world) {
        is_trimmed(value(after, world), value(least, world), hurdles, world)
      }
    }
  }

  lowered = caps.map(cap => trimmed_branch(cap, hurdles, levels, effort))
  negated(try rejoined(caps.map(negated), lowered.map(negated), effort.depth))
}

fn trimmed_branch(branch: Formula, hurdles: [Formula], levels: Int, effort: Effort) -> Formula {
  claim has_no_new_unknowns(result, branch)
  claim every world: World {
    is_trimmed(value(result, world), value(branch, world), hurdles, world)
  }

  trimmed_sum(branch, hurdles, levels, effort) else branch
}

// Returns the positions of the terms that are limits.
fn limits_in(formula: Formula) -> List<Int> {
  var positions = List<Int>()
  for at, term in formula.terms {
    if term.atom is :greatest(_) { positions.push(at) }
  }

  positions
}

// Returns one term as a formula of its own, and the other terms.
fn split(formula: Formula, at: Int) -> (Formula, Formula) {
  claim has_no_new_unknowns(result.0, formula) and has_no_new_unknowns(result.1, formula)
  claim every world: World {
    value(result.0, world) + value(result.1, world) == value(formula, world)
  }

  (
    Formula { terms: [formula.terms[at]] },
    Formula { terms: formula.terms[..at] + formula.terms[at + 1..] },
  )
}

// Returns the maximum of some branches after they've been trimmed, or none if none has changed.
fn rejoined(before: [Formula], after: [Formula], depth: Int) -> Formula? {
  require before.size == after.size

  claim if result is some(joined) {
    every unknown: Atom {
      if mentions(joined, unknown) {
        any branch in after { mentions(branch, unknown) }
      }
    }
  }

  claim if result is some(joined) {
    every world: World { value(joined, world) == largest(after, world) }
  }

  var untouched = List<Formula>(), changed = List<Formula>()
  for at, branch in after {
    invariant every each in untouched { after.has(each) }
    invariant every each in changed { after.has(each) }
    invariant every each in after[..at] { untouched.has(each) or changed.has(each) }

    if branch == before[at] { untouched.push(branch) } else { changed.push(branch) }
  }

  // The untouched ones have already been compared with each other.
  var joined = try changed.first()
  spec kept = untouched
  if not untouched.is_empty() { joined = limit_of(untouched) }
  for at, branch in changed {
    invariant every world: World {
      value(joined, world) <= largest(after, world)
        and (every each in kept { value(each, world) <= value(joined, world) })
        and every each in changed[..at] { value(each, world) <= value(joined, world) }
    }

    joined = longer_within(joined, branch, depth)
  }

  joined
}

fn negated(formula: Formula) -> Formula {
  claim has_no_new_unknowns(result, formula)
  claim every world: World { value(result, world) == -value(formula, world) }

  formula.times(Integer.from_int(-1))
}

// Returns formulas whose maximum is this one. For example, 1em + max(a, b) is max(1em + a, 1em +
// b).
fn branches_of(formula: Formula) -> List<Formula> {
  claim not result.is_empty()
  claim every branch in result { has_no_new_unknowns(branch, formula) }
  claim every world: World { largest(result, world) == value(formula, world) }

  if would_copy_share(formula) { return [formula] }
  if unpacked(formula) is some(:maximum(branches)) { branches } else { [formula] }
}

// Whether unpacking would put a share into each branch of a padding, as in 90% - min(2em, 20pt).
// Placing fills each share with a copy of the parent, so a box that used its parent once would then
// double at each level. A flexible padding counts even with a share, which may only cap its
// stretch.
fn would_copy_share(formula: Formula) -> Bool {
  if formula.terms.first()?.atom is not some(:unit(:container)) { return false }
  rest = Formula { terms: formula.terms[1..] }
  not rest.has(:unit(:container)) or rest.is_flexible()
}

// Returns formulas whose minimum is this one.
fn caps_of(formula: Formula) -> List<Formula> {
  claim every cap in result { has_no_new_unknowns(cap, formula) }
  claim every world: World { is_least_of(formula, result, world) }

  if unpacked(formula) is some(:minimum(caps)) { caps } else { [formula] }
}

spec fn is_least_of(formula: Formula, caps: [Formula], world: World) -> Bool {
  (any cap in caps { value(cap, world) == value(formula, world) })
    and every cap in caps { value(cap, world) >= value(formula, world) }
}

fn uncovered(branches: [Formula], rivals: [Formula], effort: Effort) -> List<Formula> {
  claim every branch in result { branches.has(branch) }
  claim if rivals.is_empty() { result.size == branches.size }
  claim every world: World {
    largest(result + rivals, world) == largest(branches + rivals, world)
  }

  branches.filter(branch => not rivals.any(rival => never_exceeds(branch, rival, effort)))
}

// A false answer only means that this couldn't be shown.
fn never_exceeds(formula: Formula, rival: Formula, effort: Effort) -> Bool {
  claim if result {
    every world: World { value(formula, world) <= value(rival, world) }
  }

  var dead_ends = 0
  is_nonnegative(rival.minus(formula), effort, edit dead_ends)
}

// A search that's going to succeed seldom takes a wrong turn, and one that isn't could take
// thousands.
const max_dead_ends = 8

fn is_nonnegative(formula: Formula, effort: Effort, edit dead_ends: Int) -> Bool {
  claim if result {
    every world: World { value(formula, world) >= 0 }
  }

  if unpacked(formula) is some(limit) {
    // allow(may-not-terminate): each call has one level of limits fewer.
    return is_nonnegative_sum(Formula {}, limit, effort, edit dead_ends)
  }

  if is_plainly_nonnegative(formula) { return true }
  if effort.depth == 0 or dead_ends >= max_dead_ends { return false }
  if not is_deeper_than(formula, 0) or is_deeper_than(formula, effort.horizon) { return false }

  // Most searches would fail, and trying a few sizes shows that much sooner.
  if is_seen_negative(formula) { return false }
  for at in limits_to_open(formula, effort) {
    (limit, rest) = split(formula, at)
    opened = unpacked(limit) else panic("one limit can be unpacked")
    if is_nonnegative_sum(rest, opened, effort.less(), edit dead_ends) { return true }
  }

  dead_ends += 1
  false
}

fn is_nonnegative_sum(rest: Formula, limit: Limit, effort: Effort, edit dead_ends: Int) -> Bool {
  claim every world: World {
    if result and limit is :maximum(branches) {
      any branch in branches { value(rest, world) + value(branch, world) >= 0 }
    }
  }

  claim every world: World {
    if result and limit is :minimum(caps) {
      every cap in caps { value(rest, world) + value(cap, world) >= 0 }
    }
  }

  match limit {
    :maximum(branches) => {
      branches.any(branch => is_nonnegative(rest.plus(branch), effort, edit dead_ends))
    }
    :minimum(caps) => caps.all(cap => is_nonnegative(rest.plus(cap), effort, edit dead_ends))
  }
}

// Opening a minimum loses nothing, so no other limit need be tried after it. Opening a maximum only
// helps if one of its branches is enough at every size.
fn limits_to_open(formula: Formula, effort: Effort) -> List<Int> {
  limits = main_limits(formula, effort)
  match limits.find_where(at => formula.terms[at].weight.negative) {
    none => limits.first_items(2)
    some(0) => [limits[0]]
    some(minimum) => [limits[0], limits[minimum]]
  }
}

// Returns the positions of a sum's deepest limits, in that order and with minimums first in a tie.
// A deep limit may hold copies of the others, which cancel once it's opened. In a row of many
// columns that are as deep as each other, none is worth opening.
fn main_limits(formula: Formula, effort: Effort) -> List<Int> {
  positions = limits_in(formula)
  if positions.size <= 1 { return positions }

  var limits = positions.map(at => (nesting(formula.terms[at].atom, effort.horizon), at))
  limits.sort_by(((levels, at)) => (-levels, not formula.terms[at].weight.negative))
  crowded = limits.get(4)?.0 else 0
  limits.filter(((levels, _)) => levels > crowded).map(((_, at)) => at)
}

// Counts the levels of limits in an atom, up to a most.
fn nesting(atom: Atom, most: Int) -> Int {
  :greatest(branches) = atom else return 0
  var inner = 0
  for branch in branches {
    for term in branch.terms {
      if inner == most - 1 { return most }
      inner = max(inner, nesting(term.atom, most - 1))
    }
  }

  inner + 1
}

type Limit = maximum(List<Formula>) | minimum(List<Formula>)

// If just one term is a limit, this moves the others inside it. Doing that with several limits
// would multiply their branches, and a row of 30 clamped columns would never finish.
fn unpacked(formula: Formula) -> Limit? {
  claim if result is some(:maximum(branches) | :minimum(branches)) {
    every branch in branches { has_no_new_unknowns(branch, formula) }
  }

  claim if result is some(:maximum(branches)) {
    not branches.is_empty()
      and every world: World { largest(branches, world) == value(formula, world) }
  }

  claim if result is some(:minimum(branches)) {
    every world: World { is_least_of(formula, branches, world) }
  }

  // Limits are ordered after all other terms.
  last = try formula.terms.last()
  :greatest(inner) = last.atom else return none
  rest = Formula { terms: formula.terms[..formula.terms.size - 1] }
  if rest.terms.last()?.atom is some(:greatest(_)) { return none }

  if inner.is_empty() { panic("a limit has branches") }
  prove every world: World {
    value(formula, world) == value(rest, world) + last.weight.value() * largest(inner, world)
  }

  branches = moved_inside(rest, last.weight, inner)
  if last.weight.negative { :minimum(branches) } else { :maximum(branches) }
}

// Returns `rest + weight * branch` for each branch.
fn moved_inside(rest: Formula, weight: Integer, branches: [Formula]) -> List<Formula> {
  require not branches.is_empty()

  claim result.size == branches.size
  claim every unknown: Atom {
    every at, moved in result {
      if mentions(moved, unknown) { mentions(rest, unknown) or mentions(branches[at], unknown) }
    }
  }

  claim every world: World {
    any moved in result {
      value(moved, world) == value(rest, world) + weight.value() * largest(branches, world)
    }
  }

  claim if not weight.negative {
    every world: World {
      every moved in result {
        value(moved, world) <= value(rest, world) + weight.value() * largest(branches, world)
      }
    }
  }

  claim if weight.negative {
    every world: World {
      every moved in result {
        value(moved, world) >= value(rest, world) + weight.value() * largest(branches, world)
      }
    }
  }

  branches.map(branch => rest.plus(branch.times(weight)))
}

// Returns the maximum of exactly these branches, written in the one way that doesn't depend on
// their order or scale.
pub fn limit_of(take branches: List<Formula>) -> Formula {
  require not branches.is_empty()

  claim every world: World { value(result, world) == largest(old branches, world) }
  claim every unknown: Atom {
    mentions(result, unknown) == any branch in old branches { mentions(branch, unknown) }
  }

  claim if make_open_limit(old branches) { has_only_open_limits(result.terms) }

  if branches is [only] { return only }
  branches.sort_with((a, b) => compare_formulas(a, b) < 0)

  var common = zero()
  for branch in branches { common = gcd(common, branch.common_factor()) }
  factor: Positive = common
  divided = branches.map(branch => branch.divided_by(factor))
  prove every unknown: Atom {
    every at in 0..branches.size {
      mentions(divided[at], unknown) == mentions(branches[at], unknown)
    }
  }

  prove every unknown: Atom {
    (any branch in divided { mentions(branch, unknown) })
      == any branch in branches { mentions(branch, unknown) }
  }

  atom = Atom.greatest(Frozen.of(divided))
  proof limit_is_open(branches, atom)
  Formula.of(atom, factor)
}
