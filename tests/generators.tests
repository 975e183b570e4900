// Draws the random expressions and sizes that several files of tests use.

import flexlength { Ratio }
import random { Rng }
import ./model { Written, all_units }

// One test only gets a few hundred seeds, so each seed is used for several cases.
pub fn for_random_cases(seed: u64, check: fn(edit Rng)) {
  var rng = random.new(seed)
  for _ in 0..10 { check(edit rng) }
}

// Small numbers and reused parts make ties and cancellations common.
pub fn random_written(edit rng: Rng, unit_count: Size = 3, has_shrink: Bool = false) -> Written {
  var parts = List<Written>()
  for _ in 0..2 { parts.push(:fixed(rng.below(9) - 2)) }
  for _ in 0..rng.below(4) { parts.push(:stretchy(rng.below(5) - 1, rng.below(3))) }
  for _ in 0..=unit_count {
    parts.push(:relative(rng.below(4) - 1, rng.below(unit_count)))
  }

  if has_shrink {
    for _ in 0..=rng.below(3) {
      parts.push(:plus(parts[rng.below(parts.size)], :shrinky(rng.below(5) - 1, rng.below(3))))
    }
  }

  // These cross one another as the container grows.
  for _ in 0..rng.below(5) {
    line = Written.plus(:relative(rng.below(7) - 3, 0), :fixed(rng.below(21) - 10))
    other = parts[rng.below(parts.size)]
    parts.push(if rng.below(2) == 0 { :min(line, other) } else { :max(line, other) })
  }

  for _ in 0..=rng.below(14) {
    a = parts[parts.size - 1 - rng.below(3)]
    b = parts[rng.below(parts.size)]
    parts.push(match rng.below(8) {
      0 | 1 => :plus(a, b)
      2 => :minus(b, a)
      3 => :times(a, rng.below(7) - 3, 1 + rng.below(3))
      4 | 5 => :min(a, b)
      else => :max(a, b)
    })
  }

  parts[parts.size - 1]
}

// A child in one parent or two, nested either way. Parents are often negative, and may stretch or
// shrink.
pub fn random_placed(edit rng: Rng) -> Written {
  child = random_child_or_parent(edit rng)
  parent = random_child_or_parent(edit rng)
  match rng.below(4) {
    0 => :placed(:placed(child, parent), random_child_or_parent(edit rng))
    1 => :placed(child, :placed(parent, random_child_or_parent(edit rng)))
    else => :placed(child, parent)
  }
}

fn random_child_or_parent(edit rng: Rng) -> Written {
  if rng.below(4) == 0 { return random_nested_contest(edit rng, 3, 1) }
  random_written(edit rng, has_shrink: rng.below(2) == 0)
}

// A maximum of many similar branches, some of them minimums. One branch often covers another only
// once a unit is known, which is where the order of supplying could show.
pub fn random_close_contest(edit rng: Rng, positions: [Size]) -> Written {
  var contest = random_small_sum(edit rng, positions)
  for _ in 0..2 + rng.below(5) {
    var branch = random_small_sum(edit rng, positions)
    for _ in 0..rng.below(3) { branch = :min(branch, random_small_sum(edit rng, positions)) }
    contest = :max(contest, branch)
  }

  contest
}

fn random_small_sum(edit rng: Rng, positions: [Size]) -> Written {
  var total = Written.fixed(rng.below(4))
  for at in positions { total = :plus(total, :relative(rng.below(3), at)) }
  total
}

// Limits within limits, whose branches each add just a unit or two. So even with many units,
// supplying one of them often settles a contest.
pub fn random_nested_contest(edit rng: Rng, unit_count: Size, depth: Size) -> Written {
  var total = Written.fixed(rng.below(4))
  for _ in 0..rng.below(3) {
    total = :plus(total, :relative(rng.below(4) - 1, rng.below(unit_count)))
  }

  if rng.below(8) == 0 { total = :plus(total, :stretchy(1 + rng.below(2), 1)) }
  if depth == 0 or rng.below(4) == 0 { return total }

  is_minimum = rng.below(2) == 0
  var limit = random_nested_contest(edit rng, unit_count, depth - 1)
  for _ in 0..=rng.below(3) {
    branch = random_nested_contest(edit rng, unit_count, depth - 1)
    limit = if is_minimum { :min(limit, branch) } else { :max(limit, branch) }
  }

  :plus(total, :times(limit, 1 + rng.below(2), 1 + rng.below(2)))
}

// Stretch that rises, rests and falls, so that a row can fill its container more than once, or
// be equally close to it at several growths.
pub fn random_hills(edit rng: Rng) -> Written {
  var hills = Written.fixed(0)
  for _ in 0..=rng.below(3) {
    rising = Written.plus(:stretchy(1 + rng.below(3), 2), :fixed(-rng.below(12)))
    falling = Written.plus(:stretchy(-rng.below(3), 2), :fixed(rng.below(30)))
    hills = :max(hills, :min(:min(rising, falling), :fixed(2 * rng.below(5))))
  }

  hills
}

// Shrink that falls, rests and rises, so that a row can fit at several squeezes, or be equally
// short at several. It may be negative, naturally or on the way.
pub fn random_valleys(edit rng: Rng) -> Written {
  rank = rng.below(3)
  var valleys = Written.fixed(rng.below(16) - 3)
  for _ in 0..=rng.below(3) {
    falling = Written.plus(:shrinky(1 + rng.below(3), rank), :fixed(rng.below(24)))
    rising = Written.plus(:shrinky(-rng.below(3), rank), :fixed(-rng.below(20)))
    valleys = :min(valleys, :max(:max(falling, rising), :fixed(2 * rng.below(5) - 2)))
  }

  valleys
}

// A positive amount of points or of a named unit.
pub fn random_amount(edit rng: Rng) -> Written {
  amount = 1 + rng.below(3)
  whole: Written = if rng.below(2) == 0 {
    :fixed(amount)
  } else {
    :relative(amount, 1 + rng.below(2))
  }

  :times(whole, 1, 1 + rng.below(3))
}

// Such an amount, which may have an upper limit, a lower limit or both.
pub fn random_limited(edit rng: Rng) -> Written {
  amount = random_amount(edit rng)
  low = random_amount(edit rng)
  high = random_amount(edit rng)
  match rng.below(5) {
    0 => amount
    1 => :min(amount, high)
    2 => :max(amount, low)
    3 => :max(:min(amount, high), low)
    else => :min(:max(amount, low), high)
  }
}

// Stretch or shrink, whose natural size is 0pt.
pub fn random_flex(edit rng: Rng) -> Written {
  stretchy = Written.stretchy(rng.below(4) - 1, rng.below(2))
  shrinky = Written.shrinky(rng.below(4) - 1, rng.below(2))
  match rng.below(5) {
    0 => stretchy
    1 => shrinky
    2 => :plus(stretchy, shrinky)
    3 => :min(stretchy, random_amount(edit rng))
    else => :max(shrinky, :times(random_amount(edit rng), -1, 1))
  }
}

// Returns a size for each of the first units. Some are 0, and some dwarf the others.
pub fn random_sizes(edit rng: Rng, unit_count: Size = 3) -> List<Ratio> {
  all_units[..unit_count].map(
    _ => Ratio(rng.below(5) * if rng.below(6) == 0 { 1000 } else { 1 }, 1 + rng.below(3))
  )
}
