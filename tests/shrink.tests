// Worked examples of shrink, written as a user of the package would write them.

import flexlength { Ratio, Sizes, Unit, lay_out, percent, points, shrink, stretch, sum, unit }

const em: Unit = :named("em")

test "a length has a rank of stretch and a rank of shrink, and never does both" {
  length = sum([points(100), stretch(1, rank: 5), shrink(3), shrink(2, rank: 2)])
  expect "{length}" == "100pt + stretch(1, rank: 5) + shrink(2, rank: 2)"
  expect length.rank == 5 and length.shrink_rank == 2
  expect length.resolve(Sizes()) == Ratio.whole(100)
  expect "{length.natural()}" == "100pt"
  expect "{length.grown(Ratio.whole(10))}" == "110pt"
  expect "{length.squeezed(Ratio.whole(10))}" == "80pt"
  expect "{length.squeezed(Ratio.whole(60))}" == "-20pt"
}

test "overriding stretch leaves shrink alone, and the other way around" {
  both = stretch(1).plus(shrink(1))
  expect both.plus(stretch(2, rank: 2)) == stretch(2, rank: 2).plus(shrink(1))
  expect both.plus(shrink(2, rank: 2)) == stretch(1).plus(shrink(2, rank: 2))
}

test "shrink that cancels still overrides, and an amount of 0 doesn't" {
  length = points(100).plus(shrink(1))
  higher = shrink(1, rank: 2)
  expect "{length.plus(higher).minus(higher)}" == "100pt + shrink(0, rank: 2)"
  expect length.plus(shrink(0, rank: 2)) == length
  expect length.plus(higher.times(0)) == length
}

test "limits hold while a length shrinks" {
  length = points(200).plus(shrink(2)).max(unit(15, em))
  font = Sizes.of(em, 12)
  expect length.squeezed(Ratio(5, 2)).resolve(font) == Ratio.whole(195)
  expect length.squeezed(Ratio.whole(500)).resolve(font) == Ratio.whole(180)
}

test "a length with shrink is supplied in any order, and fitted at its natural size" {
  column = percent(50).plus(shrink(1)).max(unit(10, em))
  font = Sizes.of(em, 12)
  page = Sizes.of(:container, 400)
  expect "{column.supply(font).fit_spans(points(300))}" == "[0pt to 600pt]"

  together = column.supply(font.also(:container, 400))
  expect column.supply(font).supply(page) == together
  expect column.supply(page).supply(font) == together
}

test "shrink prints as stretch does" {
  expect "{points(100).minus(shrink(Ratio(1, 3)))}" == "100pt + shrink(-1/3, rank: 1)"
  expect "{points(5).plus(shrink(1).max(points(-9)))}" == "5pt + max(-9pt, shrink(1, rank: 1))"
  expect "{points(5).minus(shrink(1).max(unit(1, em).minus(points(9))))}"
    == "5pt - max(1em - 9pt, shrink(1, rank: 1))"
}

test "shrink prints after stretch, even if either has cancelled" {
  no_stretch = stretch(1).minus(stretch(1))
  no_shrink = shrink(1).minus(shrink(1))
  expect "{sum([shrink(2), no_stretch, points(9)])}"
    == "9pt + stretch(0, rank: 1) + shrink(2, rank: 1)"
  expect "{no_shrink.plus(stretch(2))}" == "stretch(2, rank: 1) + shrink(0, rank: 1)"
  expect "{no_shrink.plus(no_stretch)}" == "0pt + stretch(0, rank: 1) + shrink(0, rank: 1)"
}

test "shrink plays no part in a row that fits" {
  row = [points(20).plus(shrink(1, rank: 9)), stretch(1).plus(shrink(1))]
  expect "{lay_out(row, Sizes.of(:container, 100))}" == "[20, 80]"
}
