// Boxes that each use their parent once, placed in one another.

import flexlength { Length, Ratio, Sizes, percent, points, unit }
import random { Rng }
import ./generators { random_flex, random_limited }
import ./helpers { em, widths_in }
import ./model { Written }
import ./nesting { Order, expect_nested_as_written, nested }

fn padded() -> Length { percent(90).minus(unit(2, em).min(points(20))) }

fn boxes(count: Size, box: Length, order: Order) -> Length {
  nested(List.filled(count, box), order, 5 * count)
}

// What 50 boxes leave of 100,000pt, if each is 90% less 20pt.
fn innermost_width() -> Ratio {
  var width = Ratio.whole(100_200)
  for _ in 0..50 { width = width.times(Ratio(9, 10)) }
  width.minus(Ratio.whole(200))
}

test "a padded box that's placed in itself has just one padding and one floor" {
  box = padded().max(unit(10, em))
  expect "{box}" == "max(90% - min(2em, 20pt), 10em)"
  expect "{box.placed_in(box)}" == "max(81% - min(3.8em, 38pt), 10em)"

  in_font = box.placed_in(box).supply(Sizes.of(em, 12))
  expect "{in_font}" == "max(81% - 38pt, 120pt)"
  expect "{in_font.fit_spans(points(772))}" == "[0pt to 1000pt]"
}

test "50 boxes whose padding has an upper limit can be placed" {
  order = each(Order.all)
  box = padded().max(unit(10, em))
  expect widths_in([1000], boxes(2, box, order), Sizes.of(em, 12)) == "[772]"
  expect widths_in([1000], boxes(2, box, order), Sizes.of(em, 8)) == "[779.6]"

  nest = boxes(50, box, order)
  expect nest.needs() == [:container, em]
  expect widths_in([5000], nest, Sizes.of(em, 12)) == "[120]"
  expect widths_in([5000], nest, Sizes.of(em, 8)) == "[80]"
  expect nest.resolve(Sizes.of(em, 12).also(:container, 100_000)) == innermost_width()
}

test "50 boxes with two limits, whose padding has a lower limit, can be placed" {
  order = each(Order.all)
  box = percent(90).minus(unit(2, em).max(points(20))).min(points(960)).max(points(100))
  expect widths_in([2000], boxes(3, box, order), Sizes.of(em, 12)) == "[732]"
  expect widths_in([2000], boxes(3, box, order), Sizes.of(em, 8)) == "[739.6]"
  expect widths_in([2000], boxes(50, box, order), Sizes.of(em, 12)) == "[100]"
}

test "50 boxes with no floor can be placed, though they get negative" {
  order = each(Order.all)
  font = Sizes.of(em, 12)
  expect widths_in([10], boxes(1, padded(), order), font) == "[-11]"
  expect widths_in([10], boxes(2, padded(), order), font) == "[-20]"

  nest = boxes(50, padded(), order)
  expect widths_in([10], nest, font) == "[-20]"
  expect nest.resolve(font.also(:container, 100_000)) == innermost_width()
}

test "any boxes that use their parent once nest with no more limits than were written" (seed: u64) {
  var rng = random.new(seed)
  first = random_box_using_parent_once(edit rng)
  is_repeated = rng.below(2) == 0
  written = List.filled_by(12, _ => if is_repeated {
    first
  } else {
    random_box_using_parent_once(edit rng)
  })

  levels = written.map(box => box.build())

  // A box has one more limit as a parent, which holds it at 0pt.
  branch_limit = written.sum(box => limit_count(box) + 1)
  for order in Order.all {
    expect_nested_as_written(edit rng, nested(levels, order, branch_limit), written)
  }
}

fn random_box_using_parent_once(edit rng: Rng) -> Written {
  var box = Written.relative(1, 0)
  for _ in 0..=rng.below(6) {
    other = random_limited(edit rng)
    box = match rng.below(10) {
      0 | 1 => :times(box, 5 + rng.below(6), 10)
      2 | 3 | 4 => :minus(box, other)
      5 => :minus(:times(other, 100, 1), box)
      6 => :plus(box, random_flex(edit rng))
      7 | 8 => :max(box, :times(other, 1 + rng.below(9), 1))
      else => :min(box, :times(other, 100, 1))
    }
  }

  box
}

fn limit_count(written: Written) -> Int {
  match written {
    :fixed(_) | :relative(_, _) | :stretchy(_, _) | :shrinky(_, _) => 0
    :times(a, _, _) => limit_count(a)
    :plus(a, b) | :minus(a, b) => limit_count(a) + limit_count(b)
    :min(a, b) | :max(a, b) | :placed(a, b) => limit_count(a) + limit_count(b) + 1
  }
}
