// Stretches a row that doesn't have to shrink, until it fills its container or comes closest.

part of flexlength

fn stretched(row: [Length], sizes: Sizes, measured: MeasuredRow) -> List<Ratio> fails Missing {
  proved require measured.is_measure_of(row, sizes)

  claim succeeds
  claim if succeeds {
    any growth: Ratio { is_laid_out(row, sizes, measured.ranks, growth, result) }
  }

  claim if succeeds and sizes.get(:container) is some(room) {
    added_up(result).is_at_most(exactly(room)) or are_natural(row, sizes, result)
  }

  claim if succeeds and has_only_units(sizes) {
    every at, width in result { at < row.size and row[at].allows(sizes, width) }
  }

  curve = Curve.of(measured.overflow.formula, :stretch)
  stop = curve.first_approach()
  spec growth = stop
  widths = widths_after(measured.lengths, :growth(stop))

  spec ranks = measured.ranks
  prove is_laid_out(row, sizes, ranks, growth, widths) by {
    widths_are_right(row, sizes, ranks, measured.lengths, growth, widths)
    growth_is_right(row, sizes, ranks, measured.overflow, curve, growth)
  }

  proof stays_in_container(row, sizes, ranks, growth, widths)
  proof stays_within_limits(row, sizes, ranks, growth, widths)
  widths
}
