// Checks that several of the random tests make.

import flexlength { Length, Ratio, Sizes, lay_out }
import random { Rng }
import ./model { Setting, Written, from_ratio, laid_out, sizes_for }

const orders = [[0, 1, 2], [0, 2, 1], [1, 0, 2], [1, 2, 0], [2, 0, 1], [2, 1, 0]]

// Checks a length against the model at rest, and when it's grown or squeezed by so many points.
pub fn expect_moves_as_written(length: Length, written: Written, sizes: [Ratio], by: Ratio) {
  expect (length.rank else -1) == written.rank()
  expect (length.shrink_rank else -1) == written.shrink_rank()

  known = sizes_for([0, 1, 2], sizes)
  expect length.resolve(known) == length.natural().resolve(known)

  natural = Setting { sizes: sizes.map(from_ratio) }
  squeezed = Setting { ..natural, shrink_rank: written.shrink_rank(), squeeze: from_ratio(by) }
  grown = Setting { ..natural, rank: written.rank(), growth: from_ratio(by) }
  trials = [(natural, length.natural()), (squeezed, length.squeezed(by)), (grown, length.grown(by))]
  for (setting, moved) in trials {
    expect moved.rank is none and moved.shrink_rank is none and moved.squeezed(by) == moved
    expect from_ratio(moved.resolve(known)).compare(written.size(setting)) == 0
  }
}

pub fn expect_same_in_any_order(length: Length, sizes: [Ratio]) {
  expect length.supply(Sizes()) == length
  for order in orders { expect_supplied_in_turn(length, sizes, order) }
}

// For a length that's too large to try in every order.
pub fn expect_same_in_one_order(edit rng: Rng, length: Length, sizes: [Ratio]) {
  expect_supplied_in_turn(length, sizes, orders[rng.below(orders.size)])
}

fn expect_supplied_in_turn(length: Length, sizes: [Ratio], order: [Int]) {
  var staged = length
  for done, at in order {
    staged = staged.supply(sizes_for([at], sizes))
    expect staged == length.supply(sizes_for(order[..=done], sizes))
  }
}

pub fn expect_laid_out_as_written(row: [Written], sizes: [Ratio]) {
  expected = laid_out(row, sizes.map(from_ratio))
  widths = lay_out(row.map(each => each.build()), sizes_for([0, 1, 2], sizes))
  expect widths.size == row.size
  for at, width in widths { expect from_ratio(width).compare(expected[at]) == 0 }
}
