// Worked examples of shrink, written as a user of the package would write them.

import flexlength { Length, Ratio, Sizes, lay_out, percent, points, shrink, stretch, sum, unit }
import ./helpers { em, row_refusal, row_widths }

test "a length has a rank of stretch and a rank of shrink, and never does both" {
  length = sum([points(100), stretch(1, rank: 5), shrink(3), shrink(2, rank: 2)])
  expect "{length}" == "100pt + stretch(1, rank: 5) + shrink(2, rank: 2)"
  expect length.rank == 5 and length.shrink_rank == 2
  expect length.resolve(Sizes()) == Ratio.whole(100)
  expect "{length.natural()}" == "100pt"
  expect "{length.grown(Ratio.whole(10))}" == "110pt"
  expect "{length.squeezed(Ratio.whole(10))}" == "80pt"
  expect "{length.squeezed(Ratio.whole(60))}" == "-20pt"
}

test "overriding stretch leaves shrink alone, and the other way around" {
  both = stretch(1).plus(shrink(1))
  expect both.plus(stretch(2, rank: 2)) == stretch(2, rank: 2).plus(shrink(1))
  expect both.plus(shrink(2, rank: 2)) == stretch(1).plus(shrink(2, rank: 2))
}

test "shrink that cancels still overrides, and an amount of 0 doesn't" {
  length = points(100).plus(shrink(1))
  higher = shrink(1, rank: 2)
  expect "{length.plus(higher).minus(higher)}" == "100pt + shrink(0, rank: 2)"
  expect length.plus(shrink(0, rank: 2)) == length
  expect length.plus(higher.times(0)) == length
}

test "limits hold while a length shrinks" {
  length = points(200).plus(shrink(2)).max(unit(15, em))
  font = Sizes.of(em, 12)
  expect length.squeezed(Ratio(5, 2)).resolve(font) == Ratio.whole(195)
  expect length.squeezed(Ratio.whole(500)).resolve(font) == Ratio.whole(180)
}

test "a length with shrink is supplied in any order, and fitted at its natural size" {
  column = percent(50).plus(shrink(1)).max(unit(10, em))
  font = Sizes.of(em, 12)
  page = Sizes.of(:container, 400)
  expect "{column.supply(font).fit_spans(points(300))}" == "[0pt to 600pt]"

  together = column.supply(font.also(:container, 400))
  expect column.supply(font).supply(page) == together
  expect column.supply(page).supply(font) == together
}

test "shrink prints as stretch does" {
  expect "{points(100).minus(shrink(Ratio(1, 3)))}" == "100pt + shrink(-1/3, rank: 1)"
  expect "{points(5).plus(shrink(1).max(points(-9)))}" == "5pt + max(-9pt, shrink(1, rank: 1))"
  expect "{points(5).minus(shrink(1).max(unit(1, em).minus(points(9))))}"
    == "5pt - max(1em - 9pt, shrink(1, rank: 1))"
}

test "shrink prints after stretch, even if either has cancelled" {
  no_stretch = stretch(1).minus(stretch(1))
  no_shrink = shrink(1).minus(shrink(1))
  expect "{sum([shrink(2), no_stretch, points(9)])}"
    == "9pt + stretch(0, rank: 1) + shrink(2, rank: 1)"
  expect "{no_shrink.plus(stretch(2))}" == "stretch(2, rank: 1) + shrink(0, rank: 1)"
  expect "{no_shrink.plus(no_stretch)}" == "0pt + stretch(0, rank: 1) + shrink(0, rank: 1)"
}

fn shrinkable(size: Int, amount: Int = 1, rank: Int = 1) -> Length {
  points(size).plus(shrink(amount, rank))
}

test "shrink plays no part in a row that fits" {
  expect row_widths([shrinkable(20, rank: 9), stretch(1).plus(shrink(1))], 100) == "[20, 80]"
}

test "a row that's too long shares the excess by amount" {
  row = [1, 1, 2].map(amount => shrinkable(200, amount).plus(stretch(1)))
  expect row_widths(row, 500) == "[175, 175, 150]"
  expect row_widths(row, 600) == "[200, 200, 200]"
  expect row_widths(row, 900) == "[300, 300, 300]"
}

test "a row goes on shrinking while one length is held at its limit, and may still not fit" {
  row = [shrinkable(200).max(points(180)), shrinkable(200), points(100)]
  expect row_widths(row, 400) == "[180, 120, 100]"
  expect row_widths(row, 250) == "[180, 0, 100]"
}

test "the margins close first, then the sidebar narrows, and only then the article" {
  margin = sum([unit(1, em), stretch(1), shrink(1, rank: 3)]).max(points(4))
  sidebar = shrinkable(100, rank: 2).max(points(80))
  article = sum([unit(20, em), stretch(3), shrink(1)]).max(unit(15, em))
  row = [margin, sidebar, article, margin]
  font = Sizes.of(em, 12)
  expect row_widths(row, 464, font) == "[32, 100, 300, 32]"
  expect row_widths(row, 354, font) == "[7, 100, 240, 7]"
  expect row_widths(row, 340, font) == "[4, 92, 240, 4]"
  expect row_widths(row, 320, font) == "[4, 80, 232, 4]"
  expect row_widths(row, 200, font) == "[4, 80, 180, 4]"
}

test "a length whose shrink has cancelled gives nothing, and the next rank gets its turn" {
  higher = shrink(1, rank: 2)
  cancelled = shrinkable(100).plus(higher).minus(higher)
  expect row_widths([cancelled], 50) == "[100]"
  expect row_widths([shrinkable(100).plus(shrink(0, rank: 2))], 50) == "[50]"
  expect row_widths([cancelled, shrinkable(100)], 150) == "[100, 50]"
}

test "a lower rank of shrink gets a turn in a row, but not in a sum" {
  row = [shrinkable(100, rank: 2).max(points(90)), shrinkable(100)]
  expect row_widths(row, 150) == "[90, 60]"
  expect row_widths([sum(row)], 150) == "[190]"
}

test "no width shrinks below 0pt, and a negative one gets no shorter" {
  expect row_widths([shrinkable(-10), shrinkable(10), shrinkable(200)], 100) == "[-10, 0, 110]"
  expect row_widths([shrink(1), shrinkable(10)], 0) == "[0, 0]"
}

test "a rank that can't make the row fit stops where the row is first shortest" {
  row = [shrinkable(100, 3).max(points(40)), shrinkable(100, -1)]
  expect row_widths(row, 180) == "[70, 110]"
  expect row_widths(row, 100) == "[40, 120]"
  expect row_widths(row + [shrinkable(50, rank: 0)], 180) == "[40, 120, 20]"
  expect row_widths([shrinkable(100), shrinkable(100, -1)], 150) == "[100, 100]"
}

test "any Int is a rank of shrink" {
  row = [Int.min_value(), Int.max_value(), 0].map(rank => shrinkable(10, rank: rank))
  expect row_widths(row, 15) == "[10, 0, 5]"
  expect row_widths(row, 5) == "[5, 0, 0]"
}

test "nothing stretches in a row that's too long, even if that would shorten it" {
  expect row_widths([shrinkable(100).max(points(90)).plus(stretch(-1))], 50) == "[90]"
}

test "a row that shrinks needs its units" {
  row = [percent(50).plus(shrink(1)).max(unit(10, em)), points(250)]
  expect row_widths(row, 400, Sizes.of(em, 12)) == "[150, 250]"
  expect row_refusal(row, Sizes.of(:container, 400)) == "no size was given for em"
}

test "a unit that only limits shrink is needed unless the row is known to fit" {
  row = [shrinkable(100).max(unit(1, em).min(points(50)))]
  expect "{lay_out(row, Sizes.of(:container, 100))}" == "[100]"
  expect row_refusal(row, Sizes.of(:container, 99)) == "no size was given for em"
  expect row_refusal(row, Sizes()) == "no size was given for container, em"
}

test "a row that's too long needs the units of a rank that would give nothing" {
  row = [shrinkable(100, rank: 2), shrinkable(100).max(unit(1, em).min(points(50)))]
  expect row_widths(row, 200) == "[100, 100]"
  expect row_refusal(row, Sizes.of(:container, 190)) == "no size was given for em"

  font = Sizes.of(em, 12)
  expect row_widths(row, 190, font) == "[90, 100]"
  expect row_widths(row, 40, font) == "[0, 40]"
  expect row_widths(row, 10, font) == "[0, 12]"
}
