// Tries the rules in NOTES.md on random lengths.

import flexlength { Ratio, Sizes, sum }
import random
import ./model { Setting, all_units, from_ratio, random_sizes, random_written, sizes_for }

const orders = [[0, 1, 2], [0, 2, 1], [1, 0, 2], [1, 2, 0], [2, 0, 1], [2, 1, 0]]

test "simplifying never changes how long a length is" (seed: u64) {
  var rng = random.new(seed)
  written = random_written(edit rng)
  length = written.build()
  for _ in 0..8 {
    sizes = random_sizes(edit rng)
    resolved = length.resolve(sizes_for([0, 1, 2], sizes))
    expect from_ratio(resolved).compare(written.size(Setting { sizes: sizes.map(from_ratio) })) == 0
  }
}

test "supplying units one at a time, in any order, is the same as supplying them together" (
  seed: u64,
) {
  var rng = random.new(seed)
  length = random_written(edit rng).build()
  sizes = random_sizes(edit rng)
  expect length.supply(Sizes()) == length

  for order in orders {
    var staged = length
    for done, at in order {
      staged = staged.supply(sizes_for([at], sizes))
      expect staged == length.supply(sizes_for(order[..=done], sizes))
    }
  }
}

test "a supplied unit is no longer needed, and what's needed is enough" (seed: u64) {
  var rng = random.new(seed)
  length = random_written(edit rng).build()
  sizes = random_sizes(edit rng)
  first = rng.below(all_units.size)
  rest = length.supply(sizes_for([first], sizes))
  expect rest.needs().all(unit => unit != all_units[first] and length.needs().has(unit))

  needed = [0, 1, 2].filter(at => rest.needs().has(all_units[at]))
  expect rest.resolve(sizes_for(needed, sizes)) == length.resolve(sizes_for([0, 1, 2], sizes))
}

test "order doesn't matter in a sum, a minimum or a maximum" (seed: u64) {
  var rng = random.new(seed)
  a = random_written(edit rng).build()
  b = random_written(edit rng).build()
  c = random_written(edit rng).build()
  expect a.plus(b).plus(c) == sum([c, a, b])
  expect a.min(b) == b.min(a) and a.max(b) == b.max(a)
  expect a.min(a) == a and a.max(a) == a

  sizes = sizes_for([rng.below(all_units.size)], random_sizes(edit rng))
  expect a.plus(b).supply(sizes) == a.supply(sizes).plus(b.supply(sizes))
}

test "only the highest rank stretches" (seed: u64) {
  var rng = random.new(seed)
  written = random_written(edit rng)
  length = written.build()
  expect length.rank == if written.rank() < 0 { none } else { some(written.rank()) }

  for _ in 0..4 {
    sizes = random_sizes(edit rng)
    growth = Ratio(rng.below(30), 1 + rng.below(4))
    setting = Setting {
      sizes: sizes.map(from_ratio),
      rank: written.rank(),
      growth: from_ratio(growth),
    }

    resolved = length.grown(growth).resolve(sizes_for([0, 1, 2], sizes))
    expect from_ratio(resolved).compare(written.size(setting)) == 0
  }
}
