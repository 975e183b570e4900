// Helpers for tests of deeply nested lengths. These count branches where they might have measured
// time, so that a length that doubles fails its test and doesn't hang it.

import flexlength { Length, Ratio }
import random { Rng }
import ./branches { branch_count }
import ./checks { expect_moves_as_written, expect_same_in_one_order }
import ./generators { random_sizes }
import ./model { Written }

pub type Order = outside_in | inside_out

// Places each level in the one before it.
pub fn nested(levels: [Length], order: Order, branch_limit: Int) -> Length {
  turns = if order == :outside_in { copy levels } else { levels.reversed() }
  var nest = turns[0]
  for level in turns[1..] {
    nest = if order == :outside_in { level.placed_in(nest) } else { nest.placed_in(level) }
    expect branch_count(nest) <= branch_limit
  }

  nest
}

// Checks a nest of these levels against the model, at rest, grown and squeezed, and with its units
// supplied in turn.
pub fn expect_nested_as_written(edit rng: Rng, nest: Length, levels: [Written]) {
  var written = levels[0]
  for level in levels[1..] { written = :placed(level, written) }

  var sizes = random_sizes(edit rng)
  sizes[0] = Ratio(rng.below(4000), 2)
  expect_moves_as_written(nest, written, sizes, Ratio(rng.below(30), 2))
  expect_same_in_one_order(edit rng, nest, sizes)
}
