// Worked examples, written as a user of the package would write them.

import flexlength {
  Length, Missing, Ratio, Sizes, Unit, centimeters, inches, millimeters, percent, picas, points,
  sum, unit,
}

const em: Unit = :named("em")
const ex: Unit = :named("ex")

test "fixed units convert exactly" {
  expect inches(1) == points(72) and picas(6) == inches(1)
  expect centimeters(Ratio(254, 100)) == inches(1)
  expect millimeters(127) == inches(5)
}

test "like terms are collected" {
  length = sum([points(10), percent(30), unit(1, em), percent(20), unit(-3, em), points(-10)])
  expect length == percent(50).minus(unit(2, em))
  expect length.minus(length) == points(0)
  expect sum([]) == points(0)
}

test "scaling doesn't round" {
  third = percent(100).plus(points(1)).times(Ratio(1, 3))
  expect sum([third, third, third]) == percent(100).plus(points(1))
  expect third.times(0) == points(0)
}

test "a length prints as a sum" {
  expect "{sum([points(3), unit(1, ex), unit(-2, em), percent(50)])}" == "50% - 2em + 1ex + 3pt"
  expect "{points(0)}" == "0pt"
  expect "{percent(Ratio(-100, 3)).minus(millimeters(1))}" == "-(100/3)% - (360/127)pt"
  expect "{unit(2, :named("3d")).plus(unit(1, :named("pt")))}" == "2[3d] + 1[pt]"
}

test "supplied units become points, and the rest are still needed" {
  length = sum([unit(1, ex), percent(50), unit(-2, em)])
  expect length.needs() == [:container, em, ex]

  partly = length.supply(Sizes.of(em, Ratio(21, 2)))
  expect "{partly}" == "50% + 1ex - 21pt"
  expect partly.needs() == [:container, ex]
  expect partly.resolve(Sizes.of(ex, Ratio(16, 3)).also(:container, 600)) == Ratio(853, 3)
}

test "a missing size is reported, and a unit that cancels isn't needed" {
  length = sum([unit(1, ex), percent(50), unit(2, em), unit(-1, ex)])
  expect length.resolve(Sizes()) fails Missing { units: [:container, :named("em")] }
  expect length.resolve(Sizes.of(em, 0).also(:container, 10)) == Ratio.whole(5)
  expect "{Missing { units: [:container, em] }}" == "no size was given for container, em"
}

test "a size can't be negative, or contradict another" {
  expect Sizes.of(em, Ratio(-1, 1000)) fails :negative(_)
  expect Sizes.of(em, 12).also(em, 10) fails :conflicting(_)
  expect Sizes.of(em, 12).also(em, 12).get(em) == Ratio.whole(12)
}
