// Lemmas for the claims on a row that shrinks.

part of flexlength

spec fn is_at_rest_in(sizes: Sizes, world: World) -> Bool {
  world.agrees_with(sizes) and world.growth == 0 and world.squeeze == 0
}

spec fn is_natural_excess(row: [Length], sizes: Sizes, excess: Ratio) -> Bool {
  every world: World {
    if is_at_rest_in(sizes, world) {
      world.steps_in(excess)
        .is_same(total_size(row, Ranks {}, world).minus(whole(world.size_of(:container))))
    }
  }
}

// Whether the container is this many points long.
spec fn is_room_in(sizes: Sizes, room: Fraction) -> Bool {
  every world: World {
    if world.agrees_with(sizes) {
      whole(world.size_of(:container)).is_same(room.part(world.point, 1))
    }
  }
}

spec fn is_excess(excess: Ratio, widths: [Ratio], room: Fraction) -> Bool {
  exactly(excess).top >= 0 and exactly(excess).is_same(added_up(widths).minus(room))
}

spec fn Length.is_tight_form_of(self, original: Length, sizes: Sizes) -> Bool {
  @ranks() == Ranks { shrink: original.shrink_rank } and every world: World {
    if world.agrees_with(sizes) and world.growth == 0 { @size(world).is_same(original.size(world)) }
  }
}

spec fn are_tight_forms_of(lengths: [Length], row: [Length], sizes: Sizes) -> Bool {
  lengths.size == row.size
    and every at in 0..row.size { lengths[at].is_tight_form_of(row[at], sizes) }
}

spec fn Length.is_held_form_of(self, original: Length) -> Bool {
  @ranks() == original.ranks()
    and (not original.has_no_units() or @has_no_units())
    and every world: World { @size(world).is_same(original.held_size(world)) }
}

spec fn are_rising(positions: [Int]) -> Bool {
  every later in 0..positions.size {
    every earlier in 0..later { positions[earlier] < positions[later] }
  }
}

spec fn are_positions_of(positions: [Int], row: [Length], rank: Int) -> Bool {
  are_rising(positions)
    and (every at in positions { 0 <= at < row.size and row[at].shrinks_at(rank) })
    and every at, length in row { not length.shrinks_at(rank) or positions.has(at) }
}

spec fn are_turns_of(turns: [Turn], row: [Length]) -> Bool {
  (every turn in turns { are_positions_of(turn.positions, row, turn.rank) })
    and (every length in row {
      length.shrink_rank is none or any turn in turns { length.shrinks_at(turn.rank) }
    })
    and every later in 0..turns.size {
      every earlier in 0..later { turns[earlier].rank > turns[later].rank }
    }
}

spec fn rank_at(turns: [Turn], at: Int) -> Int? { turns.get(at)?.rank }

spec fn is_put_at(before: [Ratio], positions: [Int], values: [Ratio], after: [Ratio]) -> Bool {
  after.size == before.size
    and values.size == positions.size
    and (every index, at in positions { 0 <= at < after.size and after[at] == values[index] })
    and every at in 0..after.size { positions.has(at) or after[at] == before[at] }
}

// Whether this is how much shorter the group is than its natural size, if it all has the same
// ranks.
spec fn Length.is_given_by(self, group: [Length]) -> Bool {
  every ranks: Ranks, world: World {
    if every length in group { length.ranks() == ranks } {
      @size(world)
        .is_same(total_size(group, ranks, world.at_rest()).minus(total_size(group, ranks, world)))
    }
  }
}

// Whether this first gives the excess at this squeeze, or never does and first gives most there.
spec fn Length.gives_until(self, excess: Ratio, squeeze: Ratio) -> Bool {
  exactly(squeeze).top >= 0 and every world: World {
    if world.is_squeezed(squeeze) { @stops_giving(world.steps_in(excess), world) }
  }
}

spec fn Length.stops_giving(self, excess: Fraction, world: World) -> Bool {
  (world.squeeze == 0 or @size(world).is_at_most(excess)) and every other: World {
    if identical(other, World { ..world, squeeze: other.squeeze }) {
      (other.squeeze >= world.squeeze or not @size(world).is_at_most(@size(other)))
        and (excess.is_at_most(@size(world)) or @size(other).is_at_most(@size(world)))
    }
  }
}

spec fn Length.leaves(self, excess: Ratio, squeeze: Ratio, left: Ratio) -> Bool {
  every world: World {
    if world.is_squeezed(squeeze) {
      world.steps_in(left).is_same(world.steps_in(excess).minus(@size(world)))
    }
  }
}

spec fn Outcome.is_outcome_of(self, group: [Length], given: Length, excess: Ratio) -> Bool {
  given.is_given_by(group)
    and given.gives_until(excess, @squeeze)
    and given.leaves(excess, @squeeze, @excess)
    and @widths.size == group.size
    and every index in 0..group.size { group[index].moves_to(:squeeze(@squeeze), @widths[index]) }
}

// The part of `total_in_turn` that doesn't change during the turn.
spec fn others_in_turn(row: [Length], widths: [Ratio], rank: Int, world: World) -> Fraction {
  if row.is_empty() or widths.size != row.size { return whole(0) }
  last = row.size - 1
  before = others_in_turn(row[..last], widths[..last], rank, world)
  if row[last].shrinks_at(rank) { return before }
  before.plus(row[last].size_in_turn(widths[last], rank, world))
}

proof fn held_size_is_right(
  length: Length,
  natural: Length,
  nothing: Length,
  floor: Length,
  held: Length,
) {
  require every world: World { natural.size(world).is_same(length.size(world.at_rest())) }
  require every world: World { nothing.size(world).is_same(whole(0)) }
  require every world: World {
    floor.size(world).is_same(natural.size(world).min(nothing.size(world)))
  }

  require every world: World {
    held.size(world).is_same(length.size(world).max(floor.size_beside(length, world)))
  }

  claim every world: World { held.size(world).is_same(length.held_size(world)) } by {
    beside = overridden(world, floor.ranks(), length.ranks())
    rest = length.size(world.at_rest())
    limits_of_same(natural.size(beside), nothing.size(beside), rest, whole(0))
    sameness_carries(
      floor.size(beside),
      natural.size(beside).min(nothing.size(beside)),
      rest.min(whole(0)),
    )
  }
}

proof fn given_is_right(group: [Length], total: Length, natural: Length, given: Length) {
  require are_top_ranks(total.ranks(), group)
  require every world: World {
    total.size(world).is_same(total_size(group, total.ranks(), world))
  }

  require every world: World { natural.size(world).is_same(total.size(world.at_rest())) }
  require every world: World {
    given.size(world).is_same(natural.size_beside(total, world).minus(total.size(world)))
  }

  claim given.is_given_by(group)

  prove every ranks: Ranks, world: World {
    if every length in group { length.ranks() == ranks } {
      given.size(world)
        .is_same(total_size(group, ranks, world.at_rest()).minus(total_size(group, ranks, world)))
    }
  } by {
    prove group.is_empty() or ranks == total.ranks()
    beside = overridden(world, natural.ranks(), total.ranks())
    prove identical(beside.at_rest(), world.at_rest())
    rest = total_size(group, ranks, world.at_rest())
    sameness_carries(natural.size(beside), total.size(world.at_rest()), rest)
    minus_of_same(
      given.size(world),
      natural.size(beside),
      total.size(world),
      rest,
      total_size(group, ranks, world),
    )
  }
}

proof fn spare_is_right(given: Length, excess: Ratio, wanted: Length, spare: Length) {
  require every world: World { wanted.size(world).is_same(world.steps_in(excess)) }
  require every world: World {
    spare.size(world).is_same(given.size(world).minus(wanted.size_beside(given, world)))
  }

  claim every world: World {
    spare.size(world).is_same(given.size(world).minus(world.steps_in(excess)))
  } by {
    minus_of_same(
      spare.size(world),
      given.size(world),
      wanted.size_beside(given, world),
      given.size(world),
      world.steps_in(excess),
    )
  }
}

proof fn squeeze_is_right(
  given: Length,
  excess: Ratio,
  spare: Length,
  curve: Curve,
  squeeze: Ratio,
) {
  require curve.is_first_approach(exactly(squeeze))
  require every world: World {
    spare.size(world).is_same(given.size(world).minus(world.steps_in(excess)))
  }

  require every world: World {
    curve.height(place_of(:squeeze, world)) == value(spare.formula, world)
  }

  claim given.gives_until(excess, squeeze)

  prove every world: World {
    if world.is_squeezed(squeeze) { given.stops_giving(world.steps_in(excess), world) }
  } by {
    here = place_of(:squeeze, world)
    wanted = world.steps_in(excess)
    approach_at_same_place(curve, exactly(squeeze), here)
    sign_of_difference(spare.size(world), given.size(world), wanted)
    prove every other: World {
      if identical(other, World { ..world, squeeze: other.squeeze }) {
        (other.squeeze >= world.squeeze or not given.size(world).is_at_most(given.size(other)))
          and (wanted.is_at_most(given.size(world))
            or given.size(other).is_at_most(given.size(world)))
      }
    } by {
      there = place_of(:squeeze, other)
      order_less_same(
        given.size(world),
        given.size(other),
        wanted,
        spare.size(world),
        spare.size(other),
      )
      same_bottom(here, there)
      same_bottom(curve.level(here), curve.level(there))
      same_bottom(spare.size(world), spare.size(other))
    }
  }
}

proof fn stops_short_alike(
  given: Length,
  squeeze: Ratio,
  gift: Ratio,
  rough: Ratio,
  excess: Ratio,
) {
  require given.gives_until(rough, squeeze), given.moves_to(:squeeze(squeeze), gift)
  require exactly(gift).is_below(exactly(rough)), exactly(gift).is_below(exactly(excess))

  claim given.gives_until(excess, squeeze)

  prove every world: World {
    if world.is_squeezed(squeeze) { given.stops_giving(world.steps_in(excess), world) }
  } by {
    order_in_steps(
      exactly(gift),
      exactly(rough),
      world.point,
      given.size(world),
      world.steps_in(rough),
    )
    order_in_steps(
      exactly(gift),
      exactly(excess),
      world.point,
      given.size(world),
      world.steps_in(excess),
    )
  }
}

proof fn excess_is_left(given: Length, squeeze: Ratio, gift: Ratio, excess: Ratio, left: Ratio) {
  require given.moves_to(:squeeze(squeeze), gift),
    exactly(left).is_same(exactly(excess).minus(exactly(gift)))

  claim given.leaves(excess, squeeze, left)

  prove every world: World {
    if world.is_squeezed(squeeze) {
      world.steps_in(left).is_same(world.steps_in(excess).minus(given.size(world)))
    }
  } by {
    difference_in_steps(
      exactly(left),
      exactly(excess),
      exactly(gift),
      world.point,
      world.steps_in(excess),
      given.size(world),
    )
  }
}

proof fn ranks_are_idle(row: [Length], ranks: Ranks, world: World) {
  require world.growth == 0, world.squeeze == 0

  claim total_size(row, ranks, world) == total_size(row, Ranks {}, world)

  if row.size > 0 { ranks_are_idle(row[..row.size - 1], ranks, world) }
}

proof fn excess_at_rest(
  row: [Length],
  sizes: Sizes,
  ranks: Ranks,
  overflow: Length,
  excess: Ratio,
) {
  require overflow.is_overflow_of(row, sizes, ranks), overflow.moves_to(:at_rest, excess)

  claim is_natural_excess(row, sizes, excess)

  prove every world: World {
    if is_at_rest_in(sizes, world) {
      world.steps_in(excess)
        .is_same(total_size(row, Ranks {}, world).minus(whole(world.size_of(:container))))
    }
  } by {
    ranks_are_idle(row, ranks, world)
  }
}

proof fn sign_of_excess(row: [Length], sizes: Sizes, excess: Ratio) {
  require is_natural_excess(row, sizes, excess)

  claim is_too_long(row, sizes) == (has_only_units(sizes) and exactly(excess).top > 0)

  prove every world: World {
    if world.agrees_with(sizes) { is_too_long_in(row, world) == (exactly(excess).top > 0) }
  } by {
    rest = world.at_rest()
    prove is_at_rest_in(sizes, rest)
    sign_of_difference(
      rest.steps_in(excess),
      total_size(row, Ranks {}, rest),
      whole(rest.size_of(:container)),
    )
  }

  if has_only_units(sizes) and exactly(excess).top > 0 {
    prove is_too_long_in(row, world_with(sizes, excess))
  }
}

proof fn before_any_turn(
  row: [Length],
  sizes: Sizes,
  lengths: [Length],
  widths: [Ratio],
  excess: Ratio,
  room: Fraction,
) {
  require are_tight_forms_of(lengths, row, sizes), is_natural_excess(row, sizes, excess)
  require widths.size == row.size, room == added_up(widths).minus(exactly(excess))
  require every at, width in widths { lengths[at].moves_to(:at_rest, width) }

  claim every at, length in row { length.rests_at(sizes, widths[at]) }
  claim is_room_in(sizes, room) and exactly(excess).is_same(added_up(widths).minus(room))

  prove every at, length in row { length.rests_at(sizes, widths[at]) } by {
    prove every world: World {
      if world.agrees_with(sizes) {
        length.size(world.at_rest()).is_same(world.steps_in(widths[at]))
      }
    } by {
      rest = world.at_rest()
      prove rest.agrees_with(sizes)
      sameness_carries(length.size(rest), lengths[at].size(rest), rest.steps_in(widths[at]))
    }
  }

  prove every world: World {
    if world.agrees_with(sizes) {
      whole(world.size_of(:container)).is_same(room.part(world.point, 1))
    }
  } by {
    rest = world.at_rest()
    total = total_size(row, Ranks {}, rest)
    container = whole(world.size_of(:container))
    prove is_at_rest_in(sizes, rest)
    widths_add_up(row, Ranks {}, rest, widths)
    sameness_carries(container, total.minus(rest.steps_in(excess)), room.part(world.point, 1))
  }
}

proof fn excess_fills_container(sizes: Sizes, widths: [Ratio], excess: Ratio, room: Fraction) {
  require is_room_in(sizes, room)

  claim if has_only_units(sizes) and is_excess(excess, widths, room) {
    fills_container(sizes, widths)
  }

  if has_only_units(sizes)
      and is_excess(excess, widths, room)
      and sizes.get(:container) is some(size) {
    world = world_with(sizes, excess)
    sign_of_difference(exactly(excess), added_up(widths), room)
    container = whole(world.size_of(:container))
    order_in_steps(room, exactly(size), world.point, container, container)
  }
}

// A turn's total only uses the widths of the ranks that went before.
proof fn same_higher_widths(row: [Length], a: [Ratio], b: [Ratio], rank: Int) {
  require a.size == row.size, b.size == row.size
  require every at, length in row { not length.shrinks_above(rank) or a[at] == b[at] }

  claim every world: World {
    total_in_turn(row, a, rank, world) == total_in_turn(row, b, rank, world)
  }

  if row.size > 0 {
    last = row.size - 1
    same_higher_widths(row[..last], a[..last], b[..last], rank)
  }
}

proof fn turn_stays_taken(row: [Length], sizes: Sizes, rank: Int, before: [Ratio], after: [Ratio]) {
  require before.size == row.size, after.size == row.size, has_had_turn(row, sizes, rank, before)
  require every at, length in row {
    not (length.shrinks_above(rank) or length.shrinks_at(rank)) or before[at] == after[at]
  }

  claim has_had_turn(row, sizes, rank, after)

  same_higher_widths(row, before, after, rank)
}

proof fn turn_adds_up(row: [Length], widths: [Ratio], rank: Int, world: World, now: [Ratio]) {
  require widths.size == row.size, now.size == row.size
  require every at, length in row {
    length.size_in_turn(widths[at], rank, world).is_same(world.steps_in(now[at]))
  }

  claim total_in_turn(row, widths, rank, world).is_same(added_up(now).part(world.point, 1))

  if row.size > 0 {
    last = row.size - 1
    turn_adds_up(row[..last], widths[..last], rank, world, now[..last])
    before = added_up(now[..last])
    plus_of_same(
      total_in_turn(row[..last], widths[..last], rank, world),
      row[last].size_in_turn(widths[last], rank, world),
      before.part(world.point, 1),
      world.steps_in(now[last]),
    )
    prove before.part(world.point, 1).plus(world.steps_in(now[last]))
      == before.plus(exactly(now[last])).part(world.point, 1)
  }
}

// Whether the group has the row's lengths at these positions, as they're held in this world.
spec fn is_group_in(
  group: [Length],
  positions: [Int],
  row: [Length],
  ranks: Ranks,
  world: World,
) -> Bool {
  group.size == positions.size and every index, at in positions {
    0 <= at < row.size and group[index].size_under(ranks, world).is_same(row[at].held_size(world))
  }
}

proof fn turn_splits(
  row: [Length],
  widths: [Ratio],
  rank: Int,
  positions: [Int],
  group: [Length],
  ranks: Ranks,
  world: World,
) {
  require widths.size == row.size,
    are_positions_of(positions, row, rank),
    is_group_in(group, positions, row, ranks, world)

  claim total_in_turn(row, widths, rank, world).is_same(
    others_in_turn(row, widths, rank, world.at_rest()).plus(total_size(group, ranks, world))
  )

  if row.size > 0 {
    last = row.size - 1
    total = total_in_turn(row[..last], widths[..last], rank, world)
    others = others_in_turn(row[..last], widths[..last], rank, world.at_rest())
    more = row[last].size_in_turn(widths[last], rank, world)
    if row[last].shrinks_at(rank) {
      fewer = group.size - 1
      turn_splits(
        row[..last],
        widths[..last],
        rank,
        positions[..fewer],
        group[..fewer],
        ranks,
        world,
      )
      sum_regroups(
        total,
        others,
        total_size(group[..fewer], ranks, world),
        more,
        group[fewer].size_under(ranks, world),
      )
    } else {
      turn_splits(row[..last], widths[..last], rank, positions, group, ranks, world)
      sum_regroups(total, others, total_size(group, ranks, world), more, more)
    }
  }
}

proof fn held_of_same(length: Length, like: Length, world: World) {
  require length.size(world).is_same(like.size(world)),
    length.size(world.at_rest()).is_same(like.size(world.at_rest()))

  claim length.held_size(world).is_same(like.held_size(world))

  rest = world.at_rest()
  limits_of_same(length.size(rest), whole(0), like.size(rest), whole(0))
}

spec fn Turn.ranks(self) -> Ranks { Ranks { shrink: @rank } }

spec fn is_group_of(group: [Length], turn: Turn, row: [Length], sizes: Sizes) -> Bool {
  are_positions_of(turn.positions, row, turn.rank)
    and group.size == turn.positions.size
    and (every length in group { length.ranks() == turn.ranks() })
    and every world: World {
      if world.agrees_with(sizes) and world.growth == 0 {
        is_group_in(group, turn.positions, row, turn.ranks(), world)
      }
    }
}

proof fn group_is_right(
  row: [Length],
  sizes: Sizes,
  lengths: [Length],
  turn: Turn,
  group: [Length],
) {
  require are_tight_forms_of(lengths, row, sizes), are_positions_of(turn.positions, row, turn.rank)
  require group.size == turn.positions.size
  require every index, at in turn.positions { group[index].is_held_form_of(lengths[at]) }

  claim is_group_of(group, turn, row, sizes)

  prove every world: World {
    if world.agrees_with(sizes) and world.growth == 0 {
      is_group_in(group, turn.positions, row, turn.ranks(), world)
    }
  } by {
    prove world.at_rest().agrees_with(sizes)
    prove every index, at in turn.positions {
      group[index].size(world).is_same(row[at].held_size(world))
    } by {
      held_of_same(lengths[at], row[at], world)
    }
  }
}

// Whether the row is too long by the excess less what's given, all through this rank's turn.
spec fn Length.is_given_in_turn(
  self,
  row: [Length],
  sizes: Sizes,
  rank: Int,
  widths: [Ratio],
  excess: Ratio,
) -> Bool {
  every world: World {
    if world.agrees_with(sizes) and world.growth == 0 {
      world.steps_in(excess)
          .minus(@size(world))
          .is_same(total_in_turn(row, widths, rank, world).minus(whole(world.size_of(:container))))
        and (world.squeeze > 0 or @size(world).top == 0)
    }
  }
}

// Whether the lengths that haven't had a turn before this rank's still have their natural sizes.
spec fn are_waiting(row: [Length], sizes: Sizes, rank: Int, widths: [Ratio]) -> Bool {
  widths.size == row.size and every at, length in row {
    length.shrinks_above(rank) or length.rests_at(sizes, widths[at])
  }
}

proof fn during_turn(
  row: [Length],
  sizes: Sizes,
  turn: Turn,
  group: [Length],
  given: Length,
  widths: [Ratio],
  excess: Ratio,
  room: Fraction,
) {
  require is_group_of(group, turn, row, sizes), given.is_given_by(group)
  require are_waiting(row, sizes, turn.rank, widths),
    is_excess(excess, widths, room),
    is_room_in(sizes, room)

  claim given.is_given_in_turn(row, sizes, turn.rank, widths, excess)

  ranks = turn.ranks()
  prove every world: World {
    if world.agrees_with(sizes) and world.growth == 0 {
      world.steps_in(excess)
          .minus(given.size(world))
          .is_same(
            total_in_turn(row, widths, turn.rank, world).minus(whole(world.size_of(:container)))
          )
        and (world.squeeze > 0 or given.size(world).top == 0)
    }
  } by {
    rest = world.at_rest()
    total = total_in_turn(row, widths, turn.rank, world)
    natural = total_in_turn(row, widths, turn.rank, rest)
    container = whole(world.size_of(:container))
    prove is_at_rest_in(sizes, rest) and identical(rest.at_rest(), rest)
    prove every at, length in row {
      length.size_in_turn(widths[at], turn.rank, rest).is_same(rest.steps_in(widths[at]))
    }

    turn_adds_up(row, widths, turn.rank, rest, widths)
    difference_in_steps(exactly(excess), added_up(widths), room, world.point, natural, container)
    turn_splits(row, widths, turn.rank, turn.positions, group, ranks, world)
    turn_splits(row, widths, turn.rank, turn.positions, group, ranks, rest)
    difference_of_sums(
      total,
      natural,
      others_in_turn(row, widths, turn.rank, rest),
      total_size(group, ranks, world),
      total_size(group, ranks, rest),
      given.size(world),
    )
    difference_of_differences(world.steps_in(excess), given.size(world), natural, total, container)
    sign_of_difference(given.size(world), natural, total)
    prove world.squeeze > 0 or identical(world, rest)
  }
}

proof fn turn_ends(
  row: [Length],
  sizes: Sizes,
  rank: Int,
  widths: [Ratio],
  given: Length,
  excess: Ratio,
  world: World,
) {
  require given.is_given_in_turn(row, sizes, rank, widths, excess), exactly(excess).top >= 0
  require world.agrees_with(sizes),
    world.growth == 0,
    given.stops_giving(world.steps_in(excess), world)

  claim ends_turn(row, widths, rank, world)

  wanted = world.steps_in(excess)
  total = total_in_turn(row, widths, rank, world)
  container = whole(world.size_of(:container))
  sign_of_difference(wanted.minus(given.size(world)), total, container)
  prove every other: World {
    if identical(other, World { ..world, squeeze: other.squeeze }) {
      other_total = total_in_turn(row, widths, rank, other)
      (other.squeeze >= world.squeeze or not other_total.is_at_most(total))
        and (total.is_at_most(container) or total.is_at_most(other_total))
    }
  } by {
    prove other.agrees_with(sizes)
    order_of_remainders(
      wanted,
      container,
      given.size(world),
      given.size(other),
      total,
      total_in_turn(row, widths, rank, other),
    )
  }
}

proof fn widths_after_turn(
  row: [Length],
  sizes: Sizes,
  turn: Turn,
  group: [Length],
  outcome: Outcome,
  before: [Ratio],
  after: [Ratio],
  world: World,
) {
  require is_group_of(group, turn, row, sizes), are_waiting(row, sizes, turn.rank, before)
  require is_put_at(before, turn.positions, outcome.widths, after)
  require every index in 0..group.size {
    group[index].moves_to(:squeeze(outcome.squeeze), outcome.widths[index])
  }

  require world.agrees_with(sizes), world.is_squeezed(outcome.squeeze)

  claim every at, length in row {
    length.size_in_turn(before[at], turn.rank, world).is_same(world.steps_in(after[at]))
  }

  prove is_group_in(group, turn.positions, row, turn.ranks(), world)
  prove every index, at in turn.positions {
    row[at].held_size(world).is_same(world.steps_in(after[at]))
  } by {
    prove group[index].size_under(turn.ranks(), world) == group[index].size(world)
  }
}

proof fn excess_after_turn(
  row: [Length],
  rank: Int,
  before: [Ratio],
  after: [Ratio],
  remaining: Fraction,
  left: Ratio,
  room: Fraction,
  world: World,
) {
  spec container = whole(world.size_of(:container))
  spec total = total_in_turn(row, before, rank, world)

  require container.is_same(room.part(world.point, 1)), container.is_at_most(total)
  require total.is_same(added_up(after).part(world.point, 1))
  require world.steps_in(left).is_same(remaining), remaining.is_same(total.minus(container))

  claim is_excess(left, after, room)

  sameness_carries(world.steps_in(left), remaining, total.minus(container))
  sign_of_difference(world.steps_in(left), total, container)
  difference_in_steps(exactly(left), added_up(after), room, world.point, total, container)
}

proof fn turn_is_taken(
  row: [Length],
  sizes: Sizes,
  turn: Turn,
  group: [Length],
  given: Length,
  room: Fraction,
  excess: Ratio,
  outcome: Outcome,
  before: [Ratio],
  after: [Ratio],
) {
  require has_only_units(sizes), is_room_in(sizes, room), is_excess(excess, before, room)
  require is_group_of(group, turn, row, sizes), are_waiting(row, sizes, turn.rank, before)
  require outcome.is_outcome_of(group, given, excess),
    is_put_at(before, turn.positions, outcome.widths, after)

  claim has_had_turn(row, sizes, turn.rank, after) and is_excess(outcome.excess, after, room)

  during_turn(row, sizes, turn, group, given, before, excess, room)
  same_higher_widths(row, before, after, turn.rank)
  prove every world: World {
    if world.agrees_with(sizes) and world.is_squeezed(outcome.squeeze) {
      has_held_widths(row, after, turn.rank, world) and ends_turn(row, after, turn.rank, world)
    }
  } by {
    widths_after_turn(row, sizes, turn, group, outcome, before, after, world)
    turn_ends(row, sizes, turn.rank, before, given, excess, world)
  }

  squeezed = world_squeezed(sizes, outcome.squeeze)
  turn_adds_up(row, before, turn.rank, squeezed, after)
  remaining = squeezed.steps_in(excess).minus(given.size(squeezed))
  excess_after_turn(row, turn.rank, before, after, remaining, outcome.excess, room, squeezed)
}

proof fn one_more_rank(
  row: [Length],
  sizes: Sizes,
  rank: Int,
  next: Int?,
  before: [Ratio],
  after: [Ratio],
) {
  require is_shrunk_above(row, sizes, some(rank), before),
    has_had_turn(row, sizes, rank, after),
    after.size == row.size
  require every at, length in row { length.shrinks_at(rank) or after[at] == before[at] }
  require every length in row {
    is_higher(length.shrink_rank, next) == (length.shrinks_above(rank) or length.shrinks_at(rank))
  }

  claim is_shrunk_above(row, sizes, next, after)

  prove every length in row {
    if length.shrink_rank is some(own) and own > rank { has_had_turn(row, sizes, own, after) }
  } by {
    if length.shrink_rank is some(higher) { turn_stays_taken(row, sizes, higher, before, after) }
  }
}

proof fn after_turn(
  row: [Length],
  sizes: Sizes,
  lengths: [Length],
  turns: [Turn],
  done: Int,
  group: [Length],
  room: Fraction,
  excess: Ratio,
  outcome: Outcome,
  before: [Ratio],
  after: [Ratio],
) {
  require are_tight_forms_of(lengths, row, sizes), is_room_in(sizes, room)
  require are_turns_of(turns, row), 0 <= done < turns.size, group.size == turns[done].positions.size
  require every index, at in turns[done].positions { group[index].is_held_form_of(lengths[at]) }
  require any given: Length { outcome.is_outcome_of(group, given, excess) }
  require is_put_at(before, turns[done].positions, outcome.widths, after)
  require if has_only_units(sizes) {
    is_shrunk_above(row, sizes, rank_at(turns, done), before) and is_excess(excess, before, room)
  }

  claim if has_only_units(sizes) {
    is_shrunk_above(row, sizes, rank_at(turns, done + 1), after)
      and is_excess(outcome.excess, after, room)
  }

  if has_only_units(sizes) {
    turn = turns[done]
    group_is_right(row, sizes, lengths, turn, group)
    prove every given: Length {
      if outcome.is_outcome_of(group, given, excess) {
        has_had_turn(row, sizes, turn.rank, after) and is_excess(outcome.excess, after, room)
      }
    } by {
      turn_is_taken(row, sizes, turn, group, given, room, excess, outcome, before, after)
    }

    one_more_rank(row, sizes, turn.rank, rank_at(turns, done + 1), before, after)
  }
}

proof fn held_size_is_allowed(length: Length, sizes: Sizes, width: Ratio, world: World) {
  require world.agrees_with(sizes), length.held_size(world).is_same(world.steps_in(width))

  claim length.allows(sizes, width) and length.keeps_floor(sizes, width)

  rest = world.at_rest()
  held = length.held_size(world)
  prove rest.agrees_with(sizes)
  prove every limit: Ratio {
    (exactly(width).is_at_most(exactly(limit))
        or not length.size(world).is_at_most(world.steps_in(limit))
        or not length.size(rest).is_at_most(rest.steps_in(limit)))
      and (exactly(limit).is_at_most(exactly(width))
        or not world.steps_in(limit).is_at_most(length.size(world))
        or not rest.steps_in(limit).is_at_most(length.size(rest)))
  } by {
    order_in_steps(exactly(width), exactly(limit), world.point, held, world.steps_in(limit))
  }

  order_of_same(length.size(rest), held, length.size(rest), world.steps_in(width))
  prove (held.top >= 0) == (exactly(width).top >= 0)
}

proof fn shrinks_within_limits(row: [Length], sizes: Sizes, widths: [Ratio]) {
  require widths.size == row.size, not has_only_units(sizes) or is_shrunk(row, sizes, widths)

  claim every at, width in widths {
    if has_only_units(sizes) {
      row[at].allows(sizes, width) and row[at].keeps_floor(sizes, width)
    }
  } by {
    if row[at].shrink_rank is some(rank) {
      prove every squeeze: Ratio {
        if takes_turn(row, sizes, rank, squeeze, widths) {
          row[at].allows(sizes, width) and row[at].keeps_floor(sizes, width)
        }
      } by {
        world = world_squeezed(sizes, squeeze)
        held_size_is_allowed(row[at], sizes, width, world)
      }
    } else {
      rest = world_with(sizes, Ratio.whole(0)).at_rest()
      prove row[at].held_size(rest) == row[at].size(rest)
    }
  }
}
