// Makes each of the package's public calls, for test/import.sh to release as a user's program.

import flexlength {
  BadSize, Ratio, Sizes, Unit, centimeters, inches, lay_out, millimeters, percent, picas, points,
  shrink, stretch, sum, unit,
}

const em: Unit = :named("em")

fn main() {
  half = Ratio.from_float(0.5) else panic("0.5 is finite")
  ratio = half.plus(Ratio(1, 3)).minus(Ratio.whole(2)).times(half)
  Console.print("{ratio} {ratio.compare(half)} {ratio.is_zero()} {ratio.is_negative()}")
  Console.print("{ratio.to_float() is none} {ratio.to_int(:floor) is none}")

  var sizes = Sizes.of(em, 12).also(:container, 600)
  sizes.add(:named("ex"), half)
  Console.print("{sizes.get(em) is none} {BadSize.negative(em)}")

  fixed = sum([points(1), picas(1), inches(half), millimeters(1), centimeters(1)])
  length = percent(50).minus(unit(2, em)).plus(stretch(1)).times(half).max(fixed).min(points(300))
  Console.print("{length.needs()} {length.natural() == length.grown(Ratio.whole(5))}")
  Console.print("{length.supply(Sizes())} {length.resolve(sizes)} {lay_out([length], sizes)}")
  Console.print("{fixed.fit_spans(percent(100)).map(span => "{span} {span.has(half)}")}")
  Console.print("{percent(50).placed_in(length)}")

  narrow = points(700).plus(shrink(half, rank: 2))
  Console.print("{narrow.shrink_rank is none} {narrow.squeezed(half)} {lay_out([narrow], sizes)}")
}
