// Terms and lemmas for the claims in shrinking.stet. The argument about a whole turn is in
// turns.stet.

part of flexlength

spec fn is_at_rest_in(sizes: Sizes, world: World) -> Bool {
  world.agrees_with(sizes) and world.growth == 0 and world.squeeze == 0
}

spec fn is_natural_excess(row: [Length], sizes: Sizes, excess: Ratio) -> Bool {
  every world: World {
    if is_at_rest_in(sizes, world) {
      world.steps_in(excess)
        .is_same(total_size(row, Ranks {}, world).minus(whole(world.size_of(:container))))
    }
  }
}

// Whether the container is this many points long.
spec fn is_room_in(sizes: Sizes, room: Fraction) -> Bool {
  every world: World {
    if world.agrees_with(sizes) {
      whole(world.size_of(:container)).is_same(room.part(world.point, 1))
    }
  }
}

spec fn is_excess(excess: Ratio, widths: [Ratio], room: Fraction) -> Bool {
  exactly(excess).top >= 0 and exactly(excess).is_same(added_up(widths).minus(room))
}

spec fn Length.is_tight_form_of(self, original: Length, sizes: Sizes) -> Bool {
  @ranks() == Ranks { shrink: original.shrink_rank } and every world: World {
    if world.agrees_with(sizes) and world.growth == 0 { @size(world).is_same(original.size(world)) }
  }
}

spec fn are_tight_forms_of(lengths: [Length], row: [Length], sizes: Sizes) -> Bool {
  lengths.size == row.size
    and every at in 0..row.size { lengths[at].is_tight_form_of(row[at], sizes) }
}

spec fn Length.is_held_form_of(self, original: Length) -> Bool {
  @ranks() == original.ranks()
    and (not original.has_no_units() or @has_no_units())
    and every world: World { @size(world).is_same(original.held_size(world)) }
}

spec fn are_rising(positions: [Int]) -> Bool {
  every later in 0..positions.size {
    every earlier in 0..later { positions[earlier] < positions[later] }
  }
}

spec fn are_positions_of(positions: [Int], row: [Length], rank: Int) -> Bool {
  are_rising(positions)
    and (every at in positions { 0 <= at < row.size and row[at].shrinks_at(rank) })
    and every at, length in row { not length.shrinks_at(rank) or positions.has(at) }
}

spec fn are_turns_of(turns: [Turn], row: [Length]) -> Bool {
  (every turn in turns { are_positions_of(turn.positions, row, turn.rank) })
    and (every length in row {
      length.shrink_rank is none or any turn in turns { length.shrinks_at(turn.rank) }
    })
    and every later in 0..turns.size {
      every earlier in 0..later { turns[earlier].rank > turns[later].rank }
    }
}

spec fn rank_at(turns: [Turn], at: Int) -> Int? { turns.get(at)?.rank }

spec fn is_put_at(before: [Ratio], positions: [Int], values: [Ratio], after: [Ratio]) -> Bool {
  after.size == before.size
    and values.size == positions.size
    and (every index, at in positions { 0 <= at < after.size and after[at] == values[index] })
    and every at in 0..after.size { positions.has(at) or after[at] == before[at] }
}

// Whether this is how much shorter the group is than its natural size, if it all has the same
// ranks.
spec fn Length.is_given_by(self, group: [Length]) -> Bool {
  every ranks: Ranks, world: World {
    if every length in group { length.ranks() == ranks } {
      @size(world)
        .is_same(total_size(group, ranks, world.at_rest()).minus(total_size(group, ranks, world)))
    }
  }
}

// Whether this first gives the excess at this squeeze, or never does and first gives most there.
spec fn Length.gives_until(self, excess: Ratio, squeeze: Ratio) -> Bool {
  exactly(squeeze).top >= 0 and every world: World {
    if world.is_squeezed(squeeze) { @stops_giving(world.steps_in(excess), world) }
  }
}

spec fn Length.stops_giving(self, excess: Fraction, world: World) -> Bool {
  (world.squeeze == 0 or @size(world).is_at_most(excess)) and every other: World {
    if identical(other, World { ..world, squeeze: other.squeeze }) {
      (other.squeeze >= world.squeeze or not @size(world).is_at_most(@size(other)))
        and (excess.is_at_most(@size(world)) or @size(other).is_at_most(@size(world)))
    }
  }
}

spec fn Length.leaves(self, excess: Ratio, squeeze: Ratio, left: Ratio) -> Bool {
  every world: World {
    if world.is_squeezed(squeeze) {
      world.steps_in(left).is_same(world.steps_in(excess).minus(@size(world)))
    }
  }
}

spec fn Outcome.is_outcome_of(self, group: [Length], given: Length, excess: Ratio) -> Bool {
  given.is_given_by(group)
    and given.gives_until(excess, @squeeze)
    and given.leaves(excess, @squeeze, @excess)
    and @widths.size == group.size
    and every index in 0..group.size { group[index].moves_to(:squeeze(@squeeze), @widths[index]) }
}

proof fn held_size_is_right(
  length: Length,
  natural: Length,
  nothing: Length,
  floor: Length,
  held: Length,
) {
  require every world: World { natural.size(world).is_same(length.size(world.at_rest())) }
  require every world: World { nothing.size(world).is_same(whole(0)) }
  require every world: World {
    floor.size(world).is_same(natural.size(world).min(nothing.size(world)))
  }

  require every world: World {
    held.size(world).is_same(length.size(world).max(floor.size_beside(length, world)))
  }

  claim every world: World { held.size(world).is_same(length.held_size(world)) } by {
    beside = overridden(world, floor.ranks(), length.ranks())
    rest = length.size(world.at_rest())
    limits_of_same(natural.size(beside), nothing.size(beside), rest, whole(0))
    sameness_carries(
      floor.size(beside),
      natural.size(beside).min(nothing.size(beside)),
      rest.min(whole(0)),
    )
  }
}

proof fn given_is_right(group: [Length], total: Length, natural: Length, given: Length) {
  require are_top_ranks(total.ranks(), group)
  require every world: World {
    total.size(world).is_same(total_size(group, total.ranks(), world))
  }

  require every world: World { natural.size(world).is_same(total.size(world.at_rest())) }
  require every world: World {
    given.size(world).is_same(natural.size_beside(total, world).minus(total.size(world)))
  }

  claim given.is_given_by(group)

  prove every ranks: Ranks, world: World {
    if every length in group { length.ranks() == ranks } {
      given.size(world)
        .is_same(total_size(group, ranks, world.at_rest()).minus(total_size(group, ranks, world)))
    }
  } by {
    prove group.is_empty() or ranks == total.ranks()
    beside = overridden(world, natural.ranks(), total.ranks())
    prove identical(beside.at_rest(), world.at_rest())
    rest = total_size(group, ranks, world.at_rest())
    sameness_carries(natural.size(beside), total.size(world.at_rest()), rest)
    minus_of_same(
      given.size(world),
      natural.size(beside),
      total.size(world),
      rest,
      total_size(group, ranks, world),
    )
  }
}

proof fn spare_is_right(given: Length, excess: Ratio, wanted: Length, spare: Length) {
  require every world: World { wanted.size(world).is_same(world.steps_in(excess)) }
  require every world: World {
    spare.size(world).is_same(given.size(world).minus(wanted.size_beside(given, world)))
  }

  claim every world: World {
    spare.size(world).is_same(given.size(world).minus(world.steps_in(excess)))
  } by {
    minus_of_same(
      spare.size(world),
      given.size(world),
      wanted.size_beside(given, world),
      given.size(world),
      world.steps_in(excess),
    )
  }
}

proof fn squeeze_is_right(
  given: Length,
  excess: Ratio,
  spare: Length,
  curve: Curve,
  squeeze: Ratio,
) {
  require curve.is_first_approach(exactly(squeeze))
  require every world: World {
    spare.size(world).is_same(given.size(world).minus(world.steps_in(excess)))
  }

  require every world: World {
    curve.height(place_of(:squeeze, world)) == value(spare.formula, world)
  }

  claim given.gives_until(excess, squeeze)

  prove every world: World {
    if world.is_squeezed(squeeze) { given.stops_giving(world.steps_in(excess), world) }
  } by {
    here = place_of(:squeeze, world)
    wanted = world.steps_in(excess)
    approach_at_same_place(curve, exactly(squeeze), here)
    sign_of_difference(spare.size(world), given.size(world), wanted)
    prove every other: World {
      if identical(other, World { ..world, squeeze: other.squeeze }) {
        (other.squeeze >= world.squeeze or not given.size(world).is_at_most(given.size(other)))
          and (wanted.is_at_most(given.size(world))
            or given.size(other).is_at_most(given.size(world)))
      }
    } by {
      there = place_of(:squeeze, other)
      order_less_same(
        given.size(world),
        given.size(other),
        wanted,
        spare.size(world),
        spare.size(other),
      )
      same_bottom(here, there)
      same_bottom(curve.level(here), curve.level(there))
      same_bottom(spare.size(world), spare.size(other))
    }
  }
}

proof fn stops_short_alike(
  given: Length,
  squeeze: Ratio,
  gift: Ratio,
  rough: Ratio,
  excess: Ratio,
) {
  require given.gives_until(rough, squeeze), given.moves_to(:squeeze(squeeze), gift)
  require exactly(gift).is_below(exactly(rough)), exactly(gift).is_below(exactly(excess))

  claim given.gives_until(excess, squeeze)

  prove every world: World {
    if world.is_squeezed(squeeze) { given.stops_giving(world.steps_in(excess), world) }
  } by {
    order_in_steps(
      exactly(gift),
      exactly(rough),
      world.point,
      given.size(world),
      world.steps_in(rough),
    )
    order_in_steps(
      exactly(gift),
      exactly(excess),
      world.point,
      given.size(world),
      world.steps_in(excess),
    )
  }
}

proof fn excess_is_left(given: Length, squeeze: Ratio, gift: Ratio, excess: Ratio, left: Ratio) {
  require given.moves_to(:squeeze(squeeze), gift),
    exactly(left).is_same(exactly(excess).minus(exactly(gift)))

  claim given.leaves(excess, squeeze, left)

  prove every world: World {
    if world.is_squeezed(squeeze) {
      world.steps_in(left).is_same(world.steps_in(excess).minus(given.size(world)))
    }
  } by {
    difference_in_steps(
      exactly(left),
      exactly(excess),
      exactly(gift),
      world.point,
      world.steps_in(excess),
      given.size(world),
    )
  }
}

proof fn ranks_are_idle(row: [Length], ranks: Ranks, world: World) {
  require world.growth == 0, world.squeeze == 0

  claim total_size(row, ranks, world) == total_size(row, Ranks {}, world)

  if row.size > 0 { ranks_are_idle(row[..row.size - 1], ranks, world) }
}

proof fn excess_at_rest(
  row: [Length],
  sizes: Sizes,
  ranks: Ranks,
  overflow: Length,
  excess: Ratio,
) {
  require overflow.is_overflow_of(row, sizes, ranks), overflow.moves_to(:at_rest, excess)

  claim is_natural_excess(row, sizes, excess)

  prove every world: World {
    if is_at_rest_in(sizes, world) {
      world.steps_in(excess)
        .is_same(total_size(row, Ranks {}, world).minus(whole(world.size_of(:container))))
    }
  } by {
    ranks_are_idle(row, ranks, world)
  }
}

proof fn sign_of_excess(row: [Length], sizes: Sizes, excess: Ratio) {
  require is_natural_excess(row, sizes, excess)

  claim is_too_long(row, sizes) == (has_only_units(sizes) and exactly(excess).top > 0)

  prove every world: World {
    if world.agrees_with(sizes) { is_too_long_in(row, world) == (exactly(excess).top > 0) }
  } by {
    rest = world.at_rest()
    prove is_at_rest_in(sizes, rest)
    sign_of_difference(
      rest.steps_in(excess),
      total_size(row, Ranks {}, rest),
      whole(rest.size_of(:container)),
    )
  }

  if has_only_units(sizes) and exactly(excess).top > 0 {
    prove is_too_long_in(row, world_with(sizes, excess))
  }
}

proof fn before_any_turn(
  row: [Length],
  sizes: Sizes,
  lengths: [Length],
  widths: [Ratio],
  excess: Ratio,
  room: Fraction,
) {
  require are_tight_forms_of(lengths, row, sizes), is_natural_excess(row, sizes, excess)
  require widths.size == row.size, room == added_up(widths).minus(exactly(excess))
  require every at, width in widths { lengths[at].moves_to(:at_rest, width) }

  claim every at, length in row { length.rests_at(sizes, widths[at]) }
  claim is_room_in(sizes, room) and exactly(excess).is_same(added_up(widths).minus(room))

  prove every at, length in row { length.rests_at(sizes, widths[at]) } by {
    prove every world: World {
      if world.agrees_with(sizes) {
        length.size(world.at_rest()).is_same(world.steps_in(widths[at]))
      }
    } by {
      rest = world.at_rest()
      prove rest.agrees_with(sizes)
    }
  }

  prove every world: World {
    if world.agrees_with(sizes) {
      whole(world.size_of(:container)).is_same(room.part(world.point, 1))
    }
  } by {
    rest = world.at_rest()
    total = total_size(row, Ranks {}, rest)
    container = whole(world.size_of(:container))
    prove is_at_rest_in(sizes, rest)
    widths_add_up(row, Ranks {}, rest, widths)
    sameness_carries(container, total.minus(rest.steps_in(excess)), room.part(world.point, 1))
  }
}

proof fn excess_fills_container(sizes: Sizes, widths: [Ratio], excess: Ratio, room: Fraction) {
  require is_room_in(sizes, room)

  claim if has_only_units(sizes) and is_excess(excess, widths, room) {
    fills_container(sizes, widths)
  }

  if has_only_units(sizes)
      and is_excess(excess, widths, room)
      and sizes.get(:container) is some(size) {
    world = world_with(sizes, excess)
    sign_of_difference(exactly(excess), added_up(widths), room)
    container = whole(world.size_of(:container))
    order_in_steps(room, exactly(size), world.point, container, container)
  }
}

proof fn held_size_is_allowed(length: Length, sizes: Sizes, width: Ratio, world: World) {
  require world.agrees_with(sizes), length.held_size(world).is_same(world.steps_in(width))

  claim length.allows(sizes, width) and length.keeps_floor(sizes, width)

  rest = world.at_rest()
  held = length.held_size(world)
  prove rest.agrees_with(sizes)
  prove every limit: Ratio {
    (exactly(width).is_at_most(exactly(limit))
        or not length.size(world).is_at_most(world.steps_in(limit))
        or not length.size(rest).is_at_most(rest.steps_in(limit)))
      and (exactly(limit).is_at_most(exactly(width))
        or not world.steps_in(limit).is_at_most(length.size(world))
        or not rest.steps_in(limit).is_at_most(length.size(rest)))
  } by {
    order_in_steps(exactly(width), exactly(limit), world.point, held, world.steps_in(limit))
  }

  prove (held.top >= 0) == (exactly(width).top >= 0)
}

proof fn shrinks_within_limits(row: [Length], sizes: Sizes, widths: [Ratio]) {
  require widths.size == row.size, not has_only_units(sizes) or is_shrunk(row, sizes, widths)

  claim every at, width in widths {
    if has_only_units(sizes) {
      row[at].allows(sizes, width) and row[at].keeps_floor(sizes, width)
    }
  } by {
    if row[at].shrink_rank is some(rank) {
      prove every squeeze: Ratio {
        if takes_turn(row, sizes, rank, squeeze, widths) {
          row[at].allows(sizes, width) and row[at].keeps_floor(sizes, width)
        }
      } by {
        world = world_squeezed(sizes, squeeze)
        held_size_is_allowed(row[at], sizes, width, world)
      }
    } else {
      rest = world_with(sizes, Ratio.whole(0)).at_rest()
      prove row[at].held_size(rest) == row[at].size(rest)
    }
  }
}
