// Has claims that rest on the package's, for slow/own_claims.sh to prove as a user's program.

import flexlength { Length, Ratio, Sizes, Span, centimeters, lay_out, percent, points, stretch }

fn widths_of(row: [Length], sizes: Sizes) -> List<Ratio> {
  claim if succeeds { result.size == row.size }

  lay_out(row, sizes)
}

fn containers_for(length: Length) -> List<Span> {
  claim if succeeds {
    every span in result { span.from.numerator.value() >= 0 }
  }

  length.fit_spans(percent(100))
}

fn spring_between(low: Length, high: Length) -> Length {
  claim result.rank is not none

  stretch(1).max(low).min(high)
}

fn half_of(parent: Length) -> Length {
  claim result.rank is none

  percent(50).placed_in(parent)
}

fn margin_in_points(width: Int) -> Ratio {
  claim succeeds

  centimeters(width).max(points(10)).resolve(Sizes())
}

fn main() {
  Console.print("{margin_in_points(2)}")
  spring = spring_between(points(10), points(90))
  Console.print("{half_of(spring)}")
  Console.print("{containers_for(spring)} {widths_of([spring], Sizes.of(:container, 50))}")
}
