// Trims the branches inside one side of a maximum that the other side makes needless.

import big { Integer }
import ../formula { Atom, Formula }
import ../limits { is_least_of, limits_in, split, unpacked, unsimplified_max }
import ../meaning { World, largest, value }
import ../unknowns { has_no_new_unknowns, has_only_unknowns_of, mentions }
import ./comparison { main_limits, never_exceeds }
import ./effort { Effort, max_limits_tried }
import ./maximum { max_within }

// Drops inner branches that only win where the rival wins over the whole formula. For example,
// beside 100pt, min(a, max(b, 90pt)) may as well be min(a, b). Returns none if there are none.
internal fn trimmed(formula: Formula, rival: Formula, effort: Effort) -> Formula? {
  claim if result is some(rest) { has_no_new_unknowns(rest, formula) }
  claim if result is some(rest) {
    every world: World { is_alike_beside(rest, formula, rival, world) }
  }

  // To beat the rival, the formula has to beat one of its caps.
  trimmed_sum(formula, caps_of(rival), effort)
}

spec fn is_alike_beside(a: Formula, b: Formula, rival: Formula, world: World) -> Bool {
  max(value(a, world), value(rival, world)) == max(value(b, world), value(rival, world))
}

// Whether a size is as it was before, or is only shorter where it beat none of the hurdles.
spec fn is_trimmed(after: Int, before: Int, hurdles: [Formula], world: World) -> Bool {
  after == before
    or (after <= before and every hurdle in hurdles { before <= value(hurdle, world) })
}

// Returns formulas whose minimum is this one.
fn caps_of(formula: Formula) -> List<Formula> {
  claim every cap in result { has_no_new_unknowns(cap, formula) }
  claim every world: World { is_least_of(formula, result, world) }

  if unpacked(formula) is some(:minimum(caps)) { caps } else { [formula] }
}

// Trims one of the formula's limits. The other terms stay outside it, so nothing is copied.
fn trimmed_sum(formula: Formula, hurdles: [Formula], effort: Effort) -> Formula? {
  claim if result is some(after) { has_no_new_unknowns(after, formula) }
  claim if result is some(after) {
    every world: World {
      is_trimmed(value(after, world), value(formula, world), hurdles, world)
    }
  }

  if effort.trim_levels == 0 { return none }

  // A parent less its indent may have two limits. At the last level, such a sum is more likely the
  // first parent, which has to stay whole to cancel against its other copies.
  if effort.trim_levels == 1 and limits_in(formula).size > 1 { return none }
  for at in main_limits(formula, effort).first_items(max_limits_tried) {
    // A hurdle that the whole formula never beats needn't be tried against its branches.
    left = hurdles.filter(hurdle => hurdles.size == 1 or not never_exceeds(formula, hurdle, effort))
    (limit, rest) = split(formula, at)
    shifted = left.map(hurdle => hurdle.minus(rest))
    lower = trimmed_limit(limit, shifted, effort.less_one_trim_level()) else continue
    return rest.plus(lower)
  }

  none
}

fn trimmed_limit(limit: Formula, hurdles: [Formula], effort: Effort) -> Formula? {
  claim if result is some(after) { has_no_new_unknowns(after, limit) }
  claim if result is some(after) {
    every world: World {
      is_trimmed(value(after, world), value(limit, world), hurdles, world)
    }
  }

  match try unpacked(limit) {
    :maximum(branches) => trimmed_maximum(branches, hurdles, effort)
    :minimum(caps) => trimmed_minimum(caps, hurdles, effort)
  }
}

// Drops the branches that beat none of the hurdles, unless that's all of them.
fn trimmed_maximum(branches: [Formula], hurdles: [Formula], effort: Effort) -> Formula? {
  claim if result is some(after) { has_only_unknowns_of(after, branches) }
  claim if result is some(after) {
    every world: World {
      is_trimmed(value(after, world), largest(branches, world), hurdles, world)
    }
  }

  kept = branches.filter(branch => not hurdles.all(hurdle => never_exceeds(branch, hurdle, effort)))
  if 0 < kept.size < branches.size { return unsimplified_max(kept) }
  lowered = branches.map(branch => trimmed_branch(branch, hurdles, effort))
  rejoined(branches, lowered, effort.openings)
}

fn trimmed_minimum(caps: [Formula], hurdles: [Formula], effort: Effort) -> Formula? {
  claim if result is some(after) { has_only_unknowns_of(after, caps) }
  claim if result is some(after) {
    every least: Formula, world: World {
      if is_least_of(least, caps, world) {
        is_trimmed(value(after, world), value(least, world), hurdles, world)
      }
    }
  }

  lowered = caps.map(cap => trimmed_branch(cap, hurdles, effort))
  negated(try rejoined(caps.map(negated), lowered.map(negated), effort.openings))
}

fn trimmed_branch(branch: Formula, hurdles: [Formula], effort: Effort) -> Formula {
  claim has_no_new_unknowns(result, branch)
  claim every world: World {
    is_trimmed(value(result, world), value(branch, world), hurdles, world)
  }

  trimmed_sum(branch, hurdles, effort) else branch
}

// Returns the maximum of some branches after they've been trimmed, or none if none has changed.
fn rejoined(before: [Formula], after: [Formula], openings: Int) -> Formula? {
  require before.size == after.size

  claim if result is some(joined) {
    every unknown: Atom {
      if mentions(joined, unknown) {
        any branch in after { mentions(branch, unknown) }
      }
    }
  }

  claim if result is some(joined) {
    every world: World { value(joined, world) == largest(after, world) }
  }

  var untouched = List<Formula>(), changed = List<Formula>()
  for at, branch in after {
    invariant every each in untouched { after.has(each) }
    invariant every each in changed { after.has(each) }
    invariant every each in after[..at] { untouched.has(each) or changed.has(each) }

    if branch == before[at] { untouched.push(branch) } else { changed.push(branch) }
  }

  // The untouched ones have already been compared with each other.
  var joined = try changed.first()
  spec kept = untouched
  if not untouched.is_empty() { joined = unsimplified_max(untouched) }
  for at, branch in changed {
    invariant every world: World {
      value(joined, world) <= largest(after, world)
        and (every each in kept { value(each, world) <= value(joined, world) })
        and every each in changed[..at] { value(each, world) <= value(joined, world) }
    }

    joined = max_within(joined, branch, openings)
  }

  joined
}

fn negated(formula: Formula) -> Formula {
  claim has_no_new_unknowns(result, formula)
  claim every world: World { value(result, world) == -value(formula, world) }

  formula.times(Integer.from_int(-1))
}
