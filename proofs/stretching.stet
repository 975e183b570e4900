// Lemmas for the claims in stretching.stet.

part of flexlength

proof fn widths_are_right(
  row: [Length],
  sizes: Sizes,
  ranks: Ranks,
  lengths: [Length],
  growth: Ratio,
  widths: [Ratio],
) {
  require stand_in_for(lengths, row, sizes, ranks), widths.size == row.size
  require every at in 0..row.size { lengths[at].moves_to(:growth(growth), widths[at]) }

  claim every world: World {
    if world.agrees_with(sizes) and world.has_grown(growth) {
      has_widths(row, ranks, world, widths)
    }
  }
}

proof fn growth_is_right(
  row: [Length],
  sizes: Sizes,
  ranks: Ranks,
  overflow: Length,
  curve: Curve,
  growth: Ratio,
) {
  require overflow.is_overflow_of(row, sizes, ranks), curve.is_first_approach(exactly(growth))
  require every world: World {
    curve.height(place_of(:stretch, world)) == value(overflow.formula, world)
  }

  claim every world: World {
    if world.agrees_with(sizes) and world.has_grown(growth) { stops_in(row, ranks, world) }
  } by {
    here = place_of(:stretch, world)
    approach_at_same_place(curve, exactly(growth), here)
    container = whole(world.size_of(:container))
    total = total_size(row, ranks, world)
    prove every other: World {
      if identical(other, World { ..world, growth: other.growth }) {
        other_total = total_size(row, ranks, other)
        (other.growth >= world.growth
            or not (container.is_at_most(other_total) or total.is_at_most(other_total)))
          and (container.is_at_most(total) or other_total.is_at_most(total))
      }
    } by {
      there = place_of(:stretch, other)
      prove other.agrees_with(sizes)
      sign_of_difference(overflow.size(other), total_size(row, ranks, other), container)
      order_less_same(
        total,
        total_size(row, ranks, other),
        container,
        overflow.size(world),
        overflow.size(other),
      )
      prove here.is_at_most(there) == (world.growth <= other.growth)
      same_bottom(curve.level(here), curve.level(there))
      same_bottom(overflow.size(world), overflow.size(other))
    }
  }
}

proof fn stays_in_container(
  row: [Length],
  sizes: Sizes,
  ranks: Ranks,
  growth: Ratio,
  widths: [Ratio],
) {
  require is_laid_out(row, sizes, ranks, growth, widths)

  claim if sizes.get(:container) is some(room) {
    added_up(widths).is_at_most(exactly(room)) or are_natural(row, sizes, widths)
  }

  if exactly(growth).top == 0 {
    prove are_natural(row, sizes, widths)
  } else if has_only_units(sizes) and sizes.get(:container) is some(room) {
    world = world_with(sizes, growth)
    widths_add_up(row, ranks, world, widths)
    order_in_steps(
      added_up(widths),
      exactly(room),
      world.point,
      total_size(row, ranks, world),
      whole(world.size_of(:container)),
    )
  }
}

proof fn stays_within_limits(
  row: [Length],
  sizes: Sizes,
  ranks: Ranks,
  growth: Ratio,
  widths: [Ratio],
) {
  require is_laid_out(row, sizes, ranks, growth, widths)

  claim if has_only_units(sizes) {
    every at, width in widths { row[at].allows(sizes, width) }
  }

  if has_only_units(sizes) {
    world = world_with(sizes, growth)
    prove has_widths(row, ranks, world, widths) and world.at_rest().agrees_with(sizes)
    prove every at, width in widths { row[at].allows(sizes, width) } by {
      own_size_is_allowed(row[at], sizes, width, overridden(world, row[at].ranks(), ranks))
    }
  }
}

proof fn own_size_is_allowed(length: Length, sizes: Sizes, width: Ratio, world: World) {
  require world.agrees_with(sizes), length.size(world).is_same(world.steps_in(width))

  claim length.allows(sizes, width)

  prove every limit: Ratio {
    exactly(width).is_at_most(exactly(limit))
        == length.size(world).is_at_most(world.steps_in(limit))
      and exactly(limit).is_at_most(exactly(width))
        == world.steps_in(limit).is_at_most(length.size(world))
  } by {
    order_in_steps(
      exactly(width),
      exactly(limit),
      world.point,
      length.size(world),
      world.steps_in(limit),
    )
  }
}
