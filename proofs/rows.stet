// Lemmas for the claims on `lay_out`.

part of flexlength

// Whether this is the original as it is in a row of this rank.
spec fn Length.stands_in_for(self, original: Length, sizes: Sizes, ranks: Ranks) -> Bool {
  @rank == (if is_higher(ranks.stretch, original.rank) { none } else { original.rank })
    and @shrink_rank is none
    and every world: World {
      if world.agrees_with(sizes) and world.squeeze == 0 {
        @size(world).is_same(original.size_under(ranks, world))
      }
    }
}

spec fn Length.is_container_in(self, sizes: Sizes) -> Bool {
  @is_rigid() and every world: World {
    if world.agrees_with(sizes) { @size(world).is_same(whole(world.size_of(:container))) }
  }
}

spec fn has_moved(world: World, movement: Movement) -> Bool {
  match movement {
    :at_rest => world.growth == 0 and world.squeeze == 0
    :growth(growth) => world.has_grown(growth)
    :squeeze(squeeze) => world.is_squeezed(squeeze)
  }
}

spec fn Length.moves_to(self, movement: Movement, width: Ratio) -> Bool {
  every world: World {
    if has_moved(world, movement) { @size(world).is_same(world.steps_in(width)) }
  }
}

spec fn stand_in_for(lengths: [Length], row: [Length], sizes: Sizes, ranks: Ranks) -> Bool {
  lengths.size == row.size
    and every at in 0..row.size { lengths[at].stands_in_for(row[at], sizes, ranks) }
}

spec fn Length.is_overflow_of(self, row: [Length], sizes: Sizes, ranks: Ranks) -> Bool {
  every world: World {
    if world.agrees_with(sizes) and world.squeeze == 0 {
      @size(world).is_same(total_size(row, ranks, world).minus(whole(world.size_of(:container))))
    }
  }
}

proof fn widths_are_right(
  row: [Length],
  sizes: Sizes,
  ranks: Ranks,
  lengths: [Length],
  growth: Ratio,
  widths: [Ratio],
) {
  require stand_in_for(lengths, row, sizes, ranks), widths.size == row.size
  require every at in 0..row.size { lengths[at].moves_to(:growth(growth), widths[at]) }

  claim every world: World {
    if world.agrees_with(sizes) and world.has_grown(growth) {
      has_widths(row, ranks, world, widths)
    }
  }
}

proof fn total_of_stand_ins(
  row: [Length],
  sizes: Sizes,
  ranks: Ranks,
  lengths: [Length],
  world: World,
) {
  require stand_in_for(lengths, row, sizes, ranks), world.agrees_with(sizes), world.squeeze == 0

  claim total_size(lengths, ranks, world).is_same(total_size(row, ranks, world))

  if row.size > 0 {
    last = row.size - 1
    total_of_stand_ins(row[..last], sizes, ranks, lengths[..last], world)
    prove world.at_rest().agrees_with(sizes)
    prove lengths[last].size_under(ranks, world).is_same(row[last].size_under(ranks, world))
  }
}

proof fn overflow_of_row(
  row: [Length],
  sizes: Sizes,
  ranks: Ranks,
  lengths: [Length],
  container: Length,
  overflow: Length,
) {
  require is_top_rank(ranks.stretch, row),
    ranks.shrink is none,
    stand_in_for(lengths, row, sizes, ranks),
    container.is_container_in(sizes)
  require every world: World {
    if are_top_ranks(ranks, lengths) {
      overflow.size(world)
        .is_same(total_size(lengths, ranks, world).minus(container.size_under(ranks, world)))
    }
  }

  claim overflow.is_overflow_of(row, sizes, ranks)

  prove are_top_ranks(ranks, lengths)
  prove every world: World {
    if world.agrees_with(sizes) and world.squeeze == 0 {
      overflow.size(world)
        .is_same(total_size(row, ranks, world).minus(whole(world.size_of(:container))))
    }
  } by {
    prove world.at_rest().agrees_with(sizes)
    total_of_stand_ins(row, sizes, ranks, lengths, world)
    minus_of_same(
      overflow.size(world),
      total_size(lengths, ranks, world),
      container.size_under(ranks, world),
      total_size(row, ranks, world),
      whole(world.size_of(:container)),
    )
  }
}

proof fn growth_is_right(
  row: [Length],
  sizes: Sizes,
  ranks: Ranks,
  overflow: Length,
  curve: Curve,
  growth: Ratio,
) {
  require overflow.is_overflow_of(row, sizes, ranks), curve.is_first_approach(exactly(growth))
  require every world: World {
    curve.height(place_of(:stretch, world)) == value(overflow.formula, world)
  }

  claim every world: World {
    if world.agrees_with(sizes) and world.has_grown(growth) { stops_in(row, ranks, world) }
  } by {
    here = place_of(:stretch, world)
    approach_at_same_place(curve, exactly(growth), here)
    container = whole(world.size_of(:container))
    total = total_size(row, ranks, world)
    prove every other: World {
      if identical(other, World { ..world, growth: other.growth }) {
        other_total = total_size(row, ranks, other)
        (other.growth >= world.growth
            or not (container.is_at_most(other_total) or total.is_at_most(other_total)))
          and (container.is_at_most(total) or other_total.is_at_most(total))
      }
    } by {
      there = place_of(:stretch, other)
      prove other.agrees_with(sizes)
      sign_of_difference(overflow.size(other), total_size(row, ranks, other), container)
      order_less_same(
        total,
        total_size(row, ranks, other),
        container,
        overflow.size(world),
        overflow.size(other),
      )
      prove here.is_at_most(there) == (world.growth <= other.growth)
      same_bottom(curve.level(here), curve.level(there))
      same_bottom(overflow.size(world), overflow.size(other))
    }
  }
}

proof fn widths_add_up(row: [Length], ranks: Ranks, world: World, widths: [Ratio]) {
  require has_widths(row, ranks, world, widths)

  claim total_size(row, ranks, world).is_same(added_up(widths).part(world.point, 1))

  if row.size > 0 {
    last = row.size - 1
    widths_add_up(row[..last], ranks, world, widths[..last])
  }
}

proof fn stays_in_container(
  row: [Length],
  sizes: Sizes,
  ranks: Ranks,
  growth: Ratio,
  widths: [Ratio],
) {
  require is_laid_out(row, sizes, ranks, growth, widths)

  claim if sizes.get(:container) is some(room) {
    added_up(widths).is_at_most(exactly(room)) or are_natural(row, sizes, widths)
  }

  if exactly(growth).top == 0 {
    prove are_natural(row, sizes, widths)
  } else if has_only_units(sizes) and sizes.get(:container) is some(room) {
    world = world_with(sizes, growth)
    prove world.growth != 0 and stops_in(row, ranks, world)
    widths_add_up(row, ranks, world, widths)
    order_in_steps(
      added_up(widths),
      exactly(room),
      world.point,
      total_size(row, ranks, world),
      whole(world.size_of(:container)),
    )
  }
}

proof fn stays_within_limits(
  row: [Length],
  sizes: Sizes,
  ranks: Ranks,
  growth: Ratio,
  widths: [Ratio],
) {
  require is_laid_out(row, sizes, ranks, growth, widths)

  claim if has_only_units(sizes) {
    every at, width in widths { row[at].allows(sizes, width) }
  }

  if has_only_units(sizes) {
    world = world_with(sizes, growth)
    prove has_widths(row, ranks, world, widths) and world.at_rest().agrees_with(sizes)
    prove every at, width in widths { row[at].allows(sizes, width) } by {
      own_size_is_allowed(row[at], sizes, width, overridden(world, row[at].ranks(), ranks))
    }
  }
}

proof fn own_size_is_allowed(length: Length, sizes: Sizes, width: Ratio, world: World) {
  require world.agrees_with(sizes), length.size(world).is_same(world.steps_in(width))

  claim length.allows(sizes, width)

  prove every limit: Ratio {
    exactly(width).is_at_most(exactly(limit))
        == length.size(world).is_at_most(world.steps_in(limit))
      and exactly(limit).is_at_most(exactly(width))
        == world.steps_in(limit).is_at_most(length.size(world))
  } by {
    order_in_steps(
      exactly(width),
      exactly(limit),
      world.point,
      length.size(world),
      world.steps_in(limit),
    )
  }
}
