// Worked examples, written as a user of the package would write them.

import flexlength {
  BadSize, Length, Missing, Ratio, Sizes, Unit, centimeters, inches, lay_out, millimeters, percent,
  picas, points, stretch, sum, unit,
}
import ./helpers { em, ex, refusal, row_widths }

test "fixed units convert exactly" {
  expect inches(1) == points(72) and picas(6) == inches(1)
  expect centimeters(Ratio(254, 100)) == inches(1)
  expect millimeters(127) == inches(5)
}

test "like terms are collected" {
  length = sum([points(10), percent(30), unit(1, em), percent(20), unit(-3, em), points(-10)])
  expect length == percent(50).minus(unit(2, em))
  expect length.minus(length) == points(0)
  expect sum([]) == points(0)
}

test "scaling doesn't round" {
  third = percent(100).plus(points(1)).times(Ratio(1, 3))
  expect sum([third, third, third]) == percent(100).plus(points(1))
  expect third.times(0) == points(0)
}

test "a length prints as a sum" {
  expect "{sum([points(3), unit(1, ex), unit(-2, em), percent(50)])}" == "50% - 2em + 1ex + 3pt"
  expect "{points(0)}" == "0pt"
  expect "{percent(Ratio(-100, 3)).minus(millimeters(1))}" == "-(100/3)% - (360/127)pt"
  expect "{unit(2, :named("3d")).plus(unit(1, :named("pt")))}" == "2[3d] + 1[pt]"
}

test "a bracket in a name doesn't make one unit print as two" {
  expect "{unit(1, :named("1")).plus(unit(1, :named("2")))}" == "1[1] + 1[2]"
  expect "{unit(1, :named("1] + 1[2"))}" == "1[1]] + 1[2]"
  expect "{unit(1, :named("]["))}" == "1[]][]"
}

test "a unit named container doesn't look like the container" {
  mistaken = unit(1, :named("container"))
  length = sum([percent(50), unit(1, :named("3d")), mistaken, unit(1, em)])
  expect "{length}" == "50% + 1[3d] + 1[container] + 1em"
  expect refusal(length, Sizes()) == "no size was given for container, [3d], [container], em"
  expect refusal(percent(50).plus(mistaken), Sizes.of(:container, 600))
    == "no size was given for [container]"
}

test "supplied units become points, and the rest are still needed" {
  length = sum([unit(1, ex), percent(50), unit(-2, em)])
  expect length.needs() == [:container, em, ex]

  partly = length.supply(Sizes.of(em, Ratio(21, 2)))
  expect "{partly}" == "50% + 1ex - 21pt"
  expect partly.needs() == [:container, ex]
  expect partly.resolve(Sizes.of(ex, Ratio(16, 3)).also(:container, 600)) == Ratio(853, 3)
}

test "a missing size is reported, and a unit that cancels isn't needed" {
  length = sum([unit(1, ex), percent(50), unit(2, em), unit(-1, ex)])
  expect length.resolve(Sizes()) fails Missing { units: [:container, :named("em")] }
  expect length.resolve(Sizes.of(em, 0).also(:container, 10)) == Ratio.whole(5)
  expect "{Missing { units: [:container, em] }}" == "no size was given for container, em"
}

test "needed units are listed once each, with the container first and then names in order" {
  length = sum([unit(1, ex).max(unit(1, em)), unit(1, :named("a")).min(percent(5)), unit(1, ex)])
  expect length.needs() == [:container, :named("a"), em, ex]
}

test "a unit named mm isn't a millimeter" {
  mm = Unit.named("mm")
  length = unit(3, mm)
  expect length.needs() == [mm] and length != millimeters(3)
  expect refusal(length, Sizes()) == "no size was given for mm"
  expect length.resolve(Sizes.of(mm, 2)) == Ratio.whole(6)
  expect length.plus(millimeters(3)).resolve(Sizes.of(mm, 2)) == Ratio(1842, 127)
}

test "a float comes in exactly as it is, which may not be the decimal that was written" {
  measured = Ratio.from_float(1.2) else panic("1.2 is finite")
  expect "{measured}" == "1.1999999999999999555910790149937383830547332763671875"
  expect measured != Ratio(6, 5)

  font = Sizes.of(em, 10)
  width = unit(measured, em).resolve(font)
  expect width.to_int(:floor) == 11 and width.to_int(:half_even) == 12
  expect unit(Ratio(6, 5), em).resolve(font) == Ratio.whole(12)
}

test "sizes are left as they were by a refusal, and by adding to a copy" {
  var sizes = Sizes.of(em, 12)
  expect sizes.add(em, 10) fails :conflicting(_)
  expect sizes.add(ex, -1) fails :negative(_)
  sizes.add(em, Ratio(24, 2))

  more = sizes.also(ex, 5)
  length = unit(1, em).plus(unit(1, ex))
  expect length.resolve(more) == Ratio.whole(17)
  expect "{length.supply(sizes)}" == "1ex + 12pt"
  expect refusal(length, sizes) == "no size was given for ex"
}

test "a size can't be negative, or contradict another" {
  expect Sizes.of(em, Ratio(-1, 1000)) fails :negative(_)
  expect Sizes.of(em, 12).also(em, 10) fails :conflicting(_)
  expect "{BadSize.negative(em)}" == "the size of em is negative"
  expect "{BadSize.conflicting(em)}" == "em was given two different sizes"
  expect Sizes.of(em, 12).also(em, 12).get(em) == Ratio.whole(12)
}

test "half the container minus two ems, but at least 100 points" {
  column = percent(50).minus(unit(2, em)).max(points(100))
  expect "{column}" == "max(50% - 2em, 100pt)"
  expect column.needs() == [:container, em]

  partly = column.supply(Sizes.of(em, 12))
  expect "{partly}" == "max(50% - 24pt, 100pt)"
  expect partly.resolve(Sizes.of(:container, 600)) == Ratio.whole(276)
  expect partly.resolve(Sizes.of(:container, 200)) == Ratio.whole(100)
}

test "a branch that can never matter is dropped" {
  expect percent(50).max(percent(30)) == percent(50)
  expect percent(50).min(percent(50).plus(unit(1, em))) == percent(50)
  expect unit(1, em).max(points(0)) == unit(1, em)
  expect percent(50).min(points(20)).max(points(30)) == points(30)
}

test "a branch that could matter is kept, however unlikely that is" {
  expect "{percent(100).max(points(Ratio(1, 1_000_000)))}" == "max(100%, 0.000001pt)"
  expect "{percent(1).min(points(Int.max_value()))}" == "min(1%, 9223372036854775807pt)"
  expect "{unit(1000, em).max(unit(1, ex))}" == "max(1000em, 1ex)"
}

test "supplying one unit can make another unnecessary" {
  length = percent(50).min(unit(2, em)).max(points(100))
  expect length.resolve(Sizes.of(em, 50)) == Ratio.whole(100)
  expect length.supply(Sizes.of(em, 51)).needs() == [:container]
}

test "equal limits are collected, and a negative factor turns a maximum into a minimum" {
  gap = percent(5).max(points(10))
  expect gap.plus(gap) == points(20).max(percent(10))
  expect gap.times(3).minus(gap).minus(gap) == gap
  expect "{gap.times(-2)}" == "min(-10%, -20pt)"
}

test "nested limits are merged, and compared branch by branch" {
  at_least = percent(50).max(points(100))
  expect "{at_least.max(unit(9, em))}" == "max(50%, 9em, 100pt)"
  expect "{at_least.plus(points(5)).max(percent(60).plus(points(5)))}" == "max(60% + 5pt, 105pt)"
  expect at_least.min(percent(50)) == percent(50)
  expect percent(50).min(points(300)).max(percent(100)) == percent(100)

  clamped = at_least.min(points(300))
  expect "{clamped}" == "min(300pt, max(50%, 100pt))"
  expect clamped.max(points(100)).min(points(300)) == clamped
}

test "stretch of one rank adds up, and a higher rank overrides it" {
  space = points(4).plus(stretch(2))
  expect "{space.plus(space)}" == "8pt + stretch(4, rank: 1)"

  spring = stretch(Ratio(1, 1000), rank: 2)
  expect space.times(1000).plus(spring) == points(4000).plus(spring)
  expect spring.plus(space).rank == 2
  expect stretch(1, rank: Int.min_value()).plus(points(1)).rank == Int.min_value()
}

test "an amount of 0 overrides nothing" {
  expect stretch(0, rank: 2).plus(stretch(1)) == stretch(1)
  expect stretch(1, rank: 2).times(0).plus(stretch(1)) == stretch(1)
}

test "stretch that cancels still overrides, so a sum's order doesn't matter" {
  spring = stretch(1, rank: 2)
  expect spring.minus(spring).plus(stretch(1)) == spring.plus(stretch(1)).minus(spring)
  expect "{spring.minus(spring)}" == "0pt + stretch(0, rank: 2)"
}

test "in a minimum or a maximum, the lower rank of stretch stays at its natural size" {
  shorter = stretch(3).min(stretch(1, rank: 2))
  expect "{shorter}" == "0pt + stretch(0, rank: 2)"
  expect "{stretch(3).max(stretch(1, rank: 2))}" == "stretch(1, rank: 2)"
  expect row_widths([shorter, stretch(1)], 100) == "[0, 0]"
}

test "limits hold while a length stretches" {
  length = stretch(2).max(unit(1, em)).min(points(300))
  sizes = Sizes.of(em, 12)
  expect length.resolve(sizes) == Ratio.whole(12)
  expect length.grown(Ratio.whole(50)).resolve(sizes) == Ratio.whole(100)
  expect length.grown(Ratio.whole(500)) == points(300)
}

fn fits(inner: Length, outer: Length) -> Text { "{inner.fit_spans(outer)}" }

test "the container sizes at which one length fits inside another" {
  column = percent(50).minus(points(24)).max(points(100))
  expect fits(column, percent(100)) == "[100pt or more]"
  expect fits(column, points(300)) == "[0pt to 648pt]"
  expect fits(points(100), percent(30)) == "[(1000/3)pt or more]"
  expect fits(column, points(99)) == "[]"
  expect fits(column, column) == "[0pt or more]"
}

test "a fit can have gaps, or be a single size" {
  capped = percent(100).min(points(300))
  expect fits(capped, percent(50).plus(points(50))) == "[0pt to 100pt, 500pt or more]"
  expect fits(capped, percent(50)) == "[exactly 0pt, 600pt or more]"
  expect fits(percent(100).max(points(80)), percent(100).min(points(80))) == "[exactly 80pt]"
}

test "a fraction at a span's end is in parentheses, and a decimal isn't" {
  expect fits(percent(30), points(100)) == "[0pt to (1000/3)pt]"
  expect fits(points(100), percent(30)) == "[(1000/3)pt or more]"

  gap = percent(30).minus(points(100)).max(points(100).minus(percent(30)))
  expect fits(gap, points(0)) == "[exactly (1000/3)pt]"
  expect fits(percent(40), points(1)) == "[0pt to 2.5pt]"
}

test "a fit needs the other units unless they cancel, and ignores stretch" {
  expect unit(2, em).fit_spans(percent(100)) fails Missing { units: [:named("em")] }
  expect fits(unit(2, em).plus(points(10)), unit(2, em).plus(percent(50))) == "[20pt or more]"
  expect fits(points(10).plus(stretch(1)), percent(100).plus(stretch(1, rank: 2)))
    == "[10pt or more]"
}

test "a row shares its spare room by amount, among its highest rank" {
  expect row_widths([percent(10), stretch(1), points(10).plus(stretch(2))], 100)
    == "[10, 80/3, 190/3]"
  expect row_widths([points(5).plus(stretch(1000)), stretch(1, rank: 2)], 100) == "[5, 95]"
  expect row_widths([], 100) == "[]"
}

test "room that a limit turns down goes to the others of that rank" {
  row = [stretch(1).min(points(100)), stretch(1), stretch(1).max(points(150))]
  expect row_widths(row, 250) == "[50, 50, 150]"
  expect row_widths(row, 380) == "[100, 130, 150]"
  expect row_widths(row, 900) == "[100, 400, 400]"
}

test "a row that can't fill its container, or is too long for it, is left that way" {
  expect row_widths([stretch(1, rank: 2).min(points(30)), stretch(1)], 100) == "[30, 0]"
  expect row_widths([points(20), stretch(-1)], 100) == "[20, 0]"
  expect row_widths([points(20), points(30)], 100) == "[20, 30]"
  expect row_widths([points(80), points(40).plus(stretch(1))], 100) == "[80, 40]"
}

test "a row stops at the first growth that fills it, or that comes closest" {
  // The total is 0pt, 10pt, 0pt and 10pt at growths of 0, 10, 20 and 30, and then stays there.
  up_to_10 = stretch(1).min(points(10))
  down_from_10 = points(10).minus(stretch(1)).min(points(0)).max(points(-10))
  up_from_20 = stretch(1).minus(points(20)).max(points(0)).min(points(10))
  row = [up_to_10, down_from_10, up_from_20]
  expect row_widths(row, 6) == "[6, 0, 0]"
  expect row_widths(row, 10) == "[10, 0, 0]"
  expect row_widths(row, 11) == "[10, 0, 0]"
  expect row_widths([stretch(1), stretch(-1)], 11) == "[0, 0]"
}

test "a row needs the container, and each length's units even if they cancel in the total" {
  row = [unit(1, em), unit(-1, em).plus(stretch(1))]
  expect lay_out(row, Sizes()) fails Missing { units: [:container, :named("em")] }
}

test "a limit that was subtracted prints that way" {
  gutter = unit(2, em).max(points(10))
  clamped = gutter.min(points(30))
  expect "{percent(100).minus(gutter)}" == "100% - max(2em, 10pt)"
  expect "{percent(100).minus(clamped)}" == "100% - min(30pt, max(2em, 10pt))"
  expect "{percent(100).plus(clamped)}" == "100% + min(30pt, max(2em, 10pt))"
  expect "{points(5).minus(stretch(1).min(points(9)))}" == "5pt - min(9pt, stretch(1, rank: 1))"
}
