// Worked examples of placing, written as a user of the package would write them.

import flexlength { Missing, Ratio, Sizes, percent, points, shrink, stretch, sum, unit }
import ./helpers { ch, em, refusal, row_widths, widths_in }

fn font() -> Sizes { Sizes.of(em, 12) }

test "a share is of the parent" {
  fixed = percent(50).placed_in(points(400))
  expect "{fixed}" == "200pt" and fixed.needs() == []
  expect "{percent(50).placed_in(percent(50))}" == "25%"
}

test "a named unit means the same in the child and the parent" {
  placed = percent(50).plus(unit(1, em)).placed_in(percent(80).plus(unit(2, em)))
  expect "{placed}" == "40% + 2em"
  expect placed.needs() == [:container, em]
  expect widths_in([500], placed, font()) == "[224]"
}

test "the child's limits hold, and so do the parent's" {
  column = percent(50).minus(unit(2, em)).max(points(100))
  placed = column.placed_in(percent(100).min(points(800)))
  expect widths_in([200, 600, 1200], placed, font()) == "[100, 276, 376]"
  expect "{placed.supply(font()).fit_spans(points(300))}" == "[0pt to 648pt]"
  expect "{placed.supply(font()).fit_spans(points(400))}" == "[0pt or more]"
}

test "boxes may be placed from the inside out, or from the outside in" {
  figure = percent(50)
  article = percent(75).minus(unit(2, em))
  page = percent(100).min(points(960))
  expect widths_in([800, 1200], figure.placed_in(article).placed_in(page), font()) == "[288, 348]"
  expect widths_in([800, 1200], figure.placed_in(article.placed_in(page)), font()) == "[288, 348]"
}

test "a child that doesn't need the container comes back unchanged" {
  child = unit(3, em).plus(points(4))
  placed = child.placed_in(percent(50).plus(unit(2, ch)))
  expect placed == child and placed.needs() == [em]
}

test "the child keeps its stretch and shrink, and gets none of the parent's" {
  child = sum([percent(50), stretch(1), shrink(1)])
  placed = child.placed_in(sum([points(200), stretch(1, rank: 3), shrink(2, rank: 2)]))
  expect "{placed}" == "100pt + stretch(1, rank: 1) + shrink(1, rank: 1)"
  expect row_widths([placed, points(50)], 300) == "[250, 50]"
  expect row_widths([placed, points(50)], 120) == "[70, 50]"
}

test "placing scales the child's share, but not its stretch or shrink" {
  placed = sum([percent(50), stretch(1), shrink(2)]).placed_in(percent(Ratio(100, 3)))
  expect "{placed}" == "(50/3)% + stretch(1, rank: 1) + shrink(2, rank: 1)"
  expect widths_in([600], placed.grown(Ratio.whole(10)), Sizes()) == "[110]"
  expect widths_in([600], placed.squeezed(Ratio.whole(10)), Sizes()) == "[80]"
}

test "a parent with no share leaves no need for a container" {
  placed = percent(50).plus(unit(1, em)).placed_in(unit(30, em))
  expect "{placed}" == "16em"
  expect placed.resolve(font()) == Ratio.whole(192)
  expect placed.resolve(Sizes()) fails Missing { units: [em] }
  expect refusal(placed, Sizes()) == "no size was given for em"
}

test "a child whose em is supplied first has a font of its own" {
  placed = percent(50).plus(unit(1, em)).supply(Sizes.of(em, 20)).placed_in(unit(30, em))
  expect "{placed}" == "15em + 20pt"
  expect placed.resolve(font()) == Ratio.whole(200)
}

test "a parent that's negative is a container of 0pt, so the child's limits still hold" {
  article = percent(75).minus(unit(2, em))
  expect "{percent(50).placed_in(article)}" == "max(0pt, 37.5% - 1em)"
  expect widths_in([0, 32, 40], percent(50).max(points(0)).placed_in(article), font())
    == "[0, 0, 3]"

  // Each of these has a limit that was dropped when it was built.
  expect percent(50).plus(points(10)).max(points(5)).placed_in(points(-100)) == points(10)
  expect points(20).minus(percent(50)).min(points(30)).placed_in(points(-100)) == points(20)

  // Only the container is held at 0pt, and not the child.
  expect percent(50).minus(points(10)).placed_in(points(-100)) == points(-10)
}

test "a placed length is simplified as if it had been written out" {
  page = percent(100).min(points(800))
  expect percent(100).placed_in(page) == page and page.placed_in(percent(100)) == page
  expect "{percent(100).min(points(600)).placed_in(page)}" == "min(100%, 600pt)"
  expect percent(50).minus(unit(15, em)).placed_in(unit(30, em)) == points(0)

  column = percent(50).minus(unit(2, em)).max(points(100))
  expect "{column.placed_in(percent(80).minus(unit(2, em)))}" == "max(40% - 3em, 100pt)"
}

test "a share limits the child's stretch, whose rank outlasts any room to grow" {
  child = stretch(2, rank: 2).min(percent(25))
  row = [child.placed_in(percent(50)), stretch(1, rank: 2)]
  expect row_widths(row, 800) == "[100, 700]"
  expect "{child.placed_in(points(0))}" == "0pt + stretch(0, rank: 2)"
}

test "a unit that only limits the parent's stretch isn't needed" {
  parent = points(200).plus(stretch(1).min(unit(5, ch)))
  expect percent(50).placed_in(parent) == points(100)
}
