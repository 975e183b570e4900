// Helpers for tests of deeply nested lengths. These count branches where they might have measured
// time, so that a length that doubles fails its test and doesn't hang it.

import flexlength { Length, Sizes }

pub type Order = outside_in | inside_out

// Places each level in the one before it.
pub fn nested(levels: [Length], order: Order, branch_limit: Int) -> Length {
  turns = if order == :outside_in { copy levels } else { levels.reversed() }
  var nest = turns[0]
  for level in turns[1..] {
    nest = if order == :outside_in { level.placed_in(nest) } else { nest.placed_in(level) }
    expect branch_count(nest) <= branch_limit
  }

  nest
}

pub fn branch_count(length: Length) -> Int { "{length}".count(", ") + 1 }

pub fn widths_in(containers: [Int], length: Length, font: Sizes) -> Text {
  "{containers.map(container => length.resolve(font.also(:container, container)))}"
}
