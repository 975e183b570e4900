// Terms and lemmas for the claims in rows.stet, which stretching and shrinking both use.

part of flexlength

// Whether this is the original as it is in a row of this rank.
spec fn Length.stands_in_for(self, original: Length, sizes: Sizes, ranks: Ranks) -> Bool {
  @rank == (if is_higher(ranks.stretch, original.rank) { none } else { original.rank })
    and @shrink_rank is none
    and every world: World {
      if world.agrees_with(sizes) and world.squeeze == 0 {
        @size(world).is_same(original.size_under(ranks, world))
      }
    }
}

spec fn Length.is_container_in(self, sizes: Sizes) -> Bool {
  @is_rigid() and every world: World {
    if world.agrees_with(sizes) { @size(world).is_same(whole(world.size_of(:container))) }
  }
}

spec fn has_moved(world: World, movement: Movement) -> Bool {
  match movement {
    :at_rest => world.growth == 0 and world.squeeze == 0
    :growth(growth) => world.has_grown(growth)
    :squeeze(squeeze) => world.is_squeezed(squeeze)
  }
}

spec fn Length.moves_to(self, movement: Movement, width: Ratio) -> Bool {
  every world: World {
    if has_moved(world, movement) { @size(world).is_same(world.steps_in(width)) }
  }
}

spec fn stand_in_for(lengths: [Length], row: [Length], sizes: Sizes, ranks: Ranks) -> Bool {
  lengths.size == row.size
    and every at in 0..row.size { lengths[at].stands_in_for(row[at], sizes, ranks) }
}

spec fn Length.is_overflow_of(self, row: [Length], sizes: Sizes, ranks: Ranks) -> Bool {
  every world: World {
    if world.agrees_with(sizes) and world.squeeze == 0 {
      @size(world).is_same(total_size(row, ranks, world).minus(whole(world.size_of(:container))))
    }
  }
}

spec fn MeasuredRow.is_measure_of(self, row: [Length], sizes: Sizes) -> Bool {
  stand_in_for(@lengths, row, sizes, @ranks)
    and @overflow.is_overflow_of(row, sizes, @ranks)
    and @overflow.has_no_units()
    and every length in @lengths { length.has_no_units() }
}

proof fn total_of_stand_ins(
  row: [Length],
  sizes: Sizes,
  ranks: Ranks,
  lengths: [Length],
  world: World,
) {
  require stand_in_for(lengths, row, sizes, ranks), world.agrees_with(sizes), world.squeeze == 0

  claim total_size(lengths, ranks, world).is_same(total_size(row, ranks, world))

  if row.size > 0 {
    last = row.size - 1
    total_of_stand_ins(row[..last], sizes, ranks, lengths[..last], world)
    prove world.at_rest().agrees_with(sizes)
    prove lengths[last].size_under(ranks, world).is_same(row[last].size_under(ranks, world))
  }
}

proof fn overflow_of_row(
  row: [Length],
  sizes: Sizes,
  ranks: Ranks,
  lengths: [Length],
  container: Length,
  overflow: Length,
) {
  require is_top_rank(ranks.stretch, row),
    ranks.shrink is none,
    stand_in_for(lengths, row, sizes, ranks),
    container.is_container_in(sizes)
  require every world: World {
    if are_top_ranks(ranks, lengths) {
      overflow.size(world)
        .is_same(total_size(lengths, ranks, world).minus(container.size_under(ranks, world)))
    }
  }

  claim overflow.is_overflow_of(row, sizes, ranks)

  prove are_top_ranks(ranks, lengths)
  prove every world: World {
    if world.agrees_with(sizes) and world.squeeze == 0 {
      overflow.size(world)
        .is_same(total_size(row, ranks, world).minus(whole(world.size_of(:container))))
    }
  } by {
    prove world.at_rest().agrees_with(sizes)
    total_of_stand_ins(row, sizes, ranks, lengths, world)
    minus_of_same(
      overflow.size(world),
      total_size(lengths, ranks, world),
      container.size_under(ranks, world),
      total_size(row, ranks, world),
      whole(world.size_of(:container)),
    )
  }
}

proof fn widths_add_up(row: [Length], ranks: Ranks, world: World, widths: [Ratio]) {
  require has_widths(row, ranks, world, widths)

  claim total_size(row, ranks, world).is_same(added_up(widths).part(world.point, 1))

  if row.size > 0 {
    last = row.size - 1
    widths_add_up(row[..last], ranks, world, widths[..last])
  }
}
