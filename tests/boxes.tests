// Boxes that each use their parent once, placed in one another.

import flexlength { Length, Ratio, Sizes, Unit, percent, points, unit }
import ./nesting { Order, nested, widths_in }

const em: Unit = :named("em")

fn padded() -> Length { percent(90).minus(unit(2, em).min(points(20))) }

fn boxes(count: Size, box: Length, order: Order) -> Length {
  nested(List.filled(count, box), order, 5 * count)
}

// What 50 boxes leave of 100,000pt, if each is 90% less 20pt.
fn innermost_width() -> Ratio {
  var width = Ratio.whole(100_200)
  for _ in 0..50 { width = width.times(Ratio(9, 10)) }
  width.minus(Ratio.whole(200))
}

test "50 boxes whose padding has an upper limit can be placed" {
  order = each(Order.all)
  box = padded().max(unit(10, em))
  expect widths_in([1000], boxes(2, box, order), Sizes.of(em, 12)) == "[772]"
  expect widths_in([1000], boxes(2, box, order), Sizes.of(em, 8)) == "[779.6]"

  nest = boxes(50, box, order)
  expect nest.needs() == [:container, em]
  expect widths_in([5000], nest, Sizes.of(em, 12)) == "[120]"
  expect widths_in([5000], nest, Sizes.of(em, 8)) == "[80]"
  expect nest.resolve(Sizes.of(em, 12).also(:container, 100_000)) == innermost_width()
}

test "50 boxes with two limits, whose padding has a lower limit, can be placed" {
  order = each(Order.all)
  box = percent(90).minus(unit(2, em).max(points(20))).min(points(960)).max(points(100))
  expect widths_in([2000], boxes(3, box, order), Sizes.of(em, 12)) == "[732]"
  expect widths_in([2000], boxes(3, box, order), Sizes.of(em, 8)) == "[739.6]"
  expect widths_in([2000], boxes(50, box, order), Sizes.of(em, 12)) == "[100]"
}

test "50 boxes with no floor can be placed, though they get negative" {
  order = each(Order.all)
  font = Sizes.of(em, 12)
  expect widths_in([10], boxes(1, padded(), order), font) == "[-11]"
  expect widths_in([10], boxes(2, padded(), order), font) == "[-20]"

  nest = boxes(50, padded(), order)
  expect widths_in([10], nest, font) == "[-20]"
  expect nest.resolve(font.also(:container, 100_000)) == innermost_width()
}
