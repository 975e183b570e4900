// Measures a row, before it's known whether it will stretch or shrink, and works out its widths
// once it has.

part of flexlength

// A row with its sizes put in and its shrink left out. `overflow` is how far it passes its
// container, which is a length since it depends on the growth.
data MeasuredRow { ranks: Ranks, lengths: List<Length>, overflow: Length }

fn measure(row: [Length], sizes: Sizes) -> MeasuredRow fails Missing {
  claim if succeeds {
    result.ranks == Ranks { stretch: top_rank(row) } and result.is_measure_of(row, sizes)
  }

  claim if sizes.get(:container) is not none
      and every length in row { length.is_covered_by(sizes) } {
    succeeds
  }

  claim if fails Missing(missing) {
    not missing.units.is_empty() and every kind in missing.units {
      sizes.get(kind) is none
        and (kind == :container or any length in row { length.has_unit(kind) })
    }
  }

  ranks = Ranks { stretch: top_rank(row) }
  lengths = row.map(length => length.in_row(sizes, ranks))
  container = container_in(sizes)
  check_sizes(row, sizes, lengths, container)

  overflow = overflow_of(lengths, container)
  proof overflow_of_row(row, sizes, ranks, lengths, container, overflow)
  MeasuredRow { ranks, lengths, overflow }
}

fn top_rank(lengths: [Length]) -> Int? {
  claim is_top_rank(result, lengths)

  var rank: Int? = none
  for length in lengths {
    if outranks(length.rank, rank) { rank = length.rank }
  }

  rank
}

// Puts in the sizes, and takes away all shrink, and any stretch that the row's rank overrides.
fn Length.in_row(self, sizes: Sizes, ranks: Ranks) -> Length {
  claim result.stands_in_for(self, sizes, ranks)
  claim result.is_left_of(self, sizes)

  supplied = @supply(sizes)
  length = supplied.settled(
    growth: zero_if_overridden(@rank, by: ranks.stretch),
    squeeze: if @shrink_rank is none { none } else { Ratio.whole(0) },
  )
  prove every world: World {
    if world.agrees_with(sizes) and world.squeeze == 0 {
      length.size(world).is_same(@size_under(ranks, world))
    }
  } by {
    prove world.at_rest().agrees_with(sizes)
    sameness_carries(
      length.size(world),
      supplied.size_under(ranks, world),
      @size_under(ranks, world),
    )
  }

  length
}

fn container_in(sizes: Sizes) -> Length {
  claim result.is_container_in(sizes)
  claim every kind: Unit {
    if result.has_unit(kind) { kind == :container and sizes.get(kind) is none }
  }

  unit(1, :container).supply(sizes)
}

// Fails if the container or any of the row's lengths still has a unit.
fn check_sizes(row: [Length], sizes: Sizes, lengths: [Length], container: Length) fails Missing {
  claim succeeds == (container.has_no_units() and every length in lengths { length.has_no_units() })
  claim if fails Missing(missing) {
    not missing.units.is_empty() and every kind in missing.units {
      container.has_unit(kind)
        or (any length in lengths { length.has_unit(kind) })
        or (sizes.get(kind) is none and any length in row { length.has_unit(kind) })
    }
  }

  if units_of(lengths).is_empty() and units_of([container]).is_empty() { return }

  // The row may turn out to be too long, so what its shrink needs is listed too.
  shrinkable = row.filter(length => length.shrink_rank is not none)
  tight = shrinkable.map(length => length.in_tight_row(sizes))
  fail Missing { units: units_of(lengths + [container] + tight) }
}

fn units_of(lengths: [Length]) -> List<Unit> {
  claim every kind: Unit {
    result.has(kind) == any length in lengths { length.has_unit(kind) }
  }

  claim result.is_empty() == every length in lengths { length.has_no_units() }

  units_in(lengths.map(length => length.formula))
}

fn overflow_of(lengths: [Length], container: Length) -> Length {
  claim if container.has_no_units() and every length in lengths { length.has_no_units() } {
    result.has_no_units()
  }

  claim every ranks: Ranks, world: World {
    if are_top_ranks(ranks, lengths) and container.is_rigid() {
      result.size(world)
        .is_same(total_size(lengths, ranks, world).minus(container.size_under(ranks, world)))
    }
  }

  total = sum(lengths)
  overflow = total.minus(container)
  prove every ranks: Ranks, world: World {
    if are_top_ranks(ranks, lengths) and container.is_rigid() {
      overflow.size(world)
        .is_same(total_size(lengths, ranks, world).minus(container.size_under(ranks, world)))
    }
  } by {
    room = container.size_under(ranks, world)
    minus_of_same(
      overflow.size(world),
      total.size(world),
      room,
      total_size(lengths, ranks, world),
      room,
    )
  }

  overflow
}

// How far a row's lengths have stretched or shrunk. They never do both.
type Movement = at_rest | growth(Ratio) | squeeze(Ratio)

fn widths_after(lengths: [Length], movement: Movement) -> List<Ratio> fails Missing {
  claim if every length in lengths { length.has_no_units() } { succeeds }
  claim if succeeds {
    result.size == lengths.size
      and every at, width in result { lengths[at].moves_to(movement, width) }
  }

  var widths = List<Ratio>()
  for length in lengths { widths.push(length.points_after(movement)) }

  widths
}

fn Length.points_after(self, movement: Movement) -> Ratio fails Missing {
  claim if @has_no_units() { succeeds }
  claim if succeeds { @moves_to(movement, result) }

  moved = match movement {
    :at_rest => @natural()
    :growth(growth) => @grown(growth)
    :squeeze(squeeze) => @squeezed(squeeze)
  }

  size = moved.resolve(Sizes())
  prove every world: World {
    if has_moved(world, movement) { @size(world).is_same(world.steps_in(size)) }
  } by {
    prove moved.size(world.at_rest()).is_same(world.steps_in(size))
  }

  size
}
