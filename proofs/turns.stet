// Shows that each pass of the loop in `shrunk` takes one rank's turn. `after_turn`, at the end,
// puts these steps together:
//
// 1. The group has the row's lengths of that rank, each held at its floor (`group_is_right`).
// 2. Nothing else moves in the turn, so the row is too long by the excess less what the group has
//    given (`during_turn`).
// 3. So the squeeze at which the group stops giving is the one that ends the turn (`turn_ends`),
//    and what's left is the new excess (`turn_is_taken`).
// 4. The turn changes no width of a higher rank, so the earlier turns stay taken (`one_more_rank`).

part of flexlength

// A turn's total only uses the widths of the ranks that went before.
proof fn same_higher_widths(row: [Length], a: [Ratio], b: [Ratio], rank: Int) {
  require a.size == row.size, b.size == row.size
  require every at, length in row { not length.shrinks_above(rank) or a[at] == b[at] }

  claim every world: World {
    total_in_turn(row, a, rank, world) == total_in_turn(row, b, rank, world)
  }

  if row.size > 0 {
    last = row.size - 1
    same_higher_widths(row[..last], a[..last], b[..last], rank)
  }
}

proof fn turn_stays_taken(row: [Length], sizes: Sizes, rank: Int, before: [Ratio], after: [Ratio]) {
  require before.size == row.size, after.size == row.size, has_had_turn(row, sizes, rank, before)
  require every at, length in row {
    not (length.shrinks_above(rank) or length.shrinks_at(rank)) or before[at] == after[at]
  }

  claim has_had_turn(row, sizes, rank, after)

  same_higher_widths(row, before, after, rank)
}

proof fn turn_adds_up(row: [Length], widths: [Ratio], rank: Int, world: World, now: [Ratio]) {
  require widths.size == row.size, now.size == row.size
  require every at, length in row {
    length.size_in_turn(widths[at], rank, world).is_same(world.steps_in(now[at]))
  }

  claim total_in_turn(row, widths, rank, world).is_same(added_up(now).part(world.point, 1))

  if row.size > 0 {
    last = row.size - 1
    turn_adds_up(row[..last], widths[..last], rank, world, now[..last])
    before = added_up(now[..last])
    plus_of_same(
      total_in_turn(row[..last], widths[..last], rank, world),
      row[last].size_in_turn(widths[last], rank, world),
      before.part(world.point, 1),
      world.steps_in(now[last]),
    )
    prove before.part(world.point, 1).plus(world.steps_in(now[last]))
      == before.plus(exactly(now[last])).part(world.point, 1)
  }
}

// Whether the group has the row's lengths at these positions, as they're held in this world.
spec fn is_group_in(
  group: [Length],
  positions: [Int],
  row: [Length],
  ranks: Ranks,
  world: World,
) -> Bool {
  group.size == positions.size and every index, at in positions {
    0 <= at < row.size and group[index].size_under(ranks, world).is_same(row[at].held_size(world))
  }
}

// The part of `total_in_turn` that doesn't change during the turn.
spec fn others_in_turn(row: [Length], widths: [Ratio], rank: Int, world: World) -> Fraction {
  if row.is_empty() or widths.size != row.size { return whole(0) }
  last = row.size - 1
  before = others_in_turn(row[..last], widths[..last], rank, world)
  if row[last].shrinks_at(rank) { return before }
  before.plus(row[last].size_in_turn(widths[last], rank, world))
}

proof fn turn_splits(
  row: [Length],
  widths: [Ratio],
  rank: Int,
  positions: [Int],
  group: [Length],
  ranks: Ranks,
  world: World,
) {
  require widths.size == row.size,
    are_positions_of(positions, row, rank),
    is_group_in(group, positions, row, ranks, world)

  claim total_in_turn(row, widths, rank, world).is_same(
    others_in_turn(row, widths, rank, world.at_rest()).plus(total_size(group, ranks, world))
  )

  if row.size > 0 {
    last = row.size - 1
    total = total_in_turn(row[..last], widths[..last], rank, world)
    others = others_in_turn(row[..last], widths[..last], rank, world.at_rest())
    more = row[last].size_in_turn(widths[last], rank, world)
    if row[last].shrinks_at(rank) {
      fewer = group.size - 1
      turn_splits(
        row[..last],
        widths[..last],
        rank,
        positions[..fewer],
        group[..fewer],
        ranks,
        world,
      )
      sum_regroups(
        total,
        others,
        total_size(group[..fewer], ranks, world),
        more,
        group[fewer].size_under(ranks, world),
      )
    } else {
      turn_splits(row[..last], widths[..last], rank, positions, group, ranks, world)
      sum_regroups(total, others, total_size(group, ranks, world), more, more)
    }
  }
}

proof fn held_of_same(length: Length, like: Length, world: World) {
  require length.size(world).is_same(like.size(world)),
    length.size(world.at_rest()).is_same(like.size(world.at_rest()))

  claim length.held_size(world).is_same(like.held_size(world))

  rest = world.at_rest()
  limits_of_same(length.size(rest), whole(0), like.size(rest), whole(0))
}

spec fn Turn.ranks(self) -> Ranks { Ranks { shrink: @rank } }

spec fn is_group_of(group: [Length], turn: Turn, row: [Length], sizes: Sizes) -> Bool {
  are_positions_of(turn.positions, row, turn.rank)
    and group.size == turn.positions.size
    and (every length in group { length.ranks() == turn.ranks() })
    and every world: World {
      if world.agrees_with(sizes) and world.growth == 0 {
        is_group_in(group, turn.positions, row, turn.ranks(), world)
      }
    }
}

proof fn group_is_right(
  row: [Length],
  sizes: Sizes,
  lengths: [Length],
  turn: Turn,
  group: [Length],
) {
  require are_tight_forms_of(lengths, row, sizes), are_positions_of(turn.positions, row, turn.rank)
  require group.size == turn.positions.size
  require every index, at in turn.positions { group[index].is_held_form_of(lengths[at]) }

  claim is_group_of(group, turn, row, sizes)

  prove every world: World {
    if world.agrees_with(sizes) and world.growth == 0 {
      is_group_in(group, turn.positions, row, turn.ranks(), world)
    }
  } by {
    prove world.at_rest().agrees_with(sizes)
    prove every index, at in turn.positions {
      group[index].size(world).is_same(row[at].held_size(world))
    } by {
      held_of_same(lengths[at], row[at], world)
    }
  }
}

// Whether the row is too long by the excess less what's given, all through this rank's turn.
spec fn Length.is_given_in_turn(
  self,
  row: [Length],
  sizes: Sizes,
  rank: Int,
  widths: [Ratio],
  excess: Ratio,
) -> Bool {
  every world: World {
    if world.agrees_with(sizes) and world.growth == 0 {
      world.steps_in(excess)
          .minus(@size(world))
          .is_same(total_in_turn(row, widths, rank, world).minus(whole(world.size_of(:container))))
        and (world.squeeze > 0 or @size(world).top == 0)
    }
  }
}

// Whether the lengths that haven't had a turn before this rank's still have their natural sizes.
spec fn are_waiting(row: [Length], sizes: Sizes, rank: Int, widths: [Ratio]) -> Bool {
  widths.size == row.size and every at, length in row {
    length.shrinks_above(rank) or length.rests_at(sizes, widths[at])
  }
}

proof fn during_turn(
  row: [Length],
  sizes: Sizes,
  turn: Turn,
  group: [Length],
  given: Length,
  widths: [Ratio],
  excess: Ratio,
  room: Fraction,
) {
  require is_group_of(group, turn, row, sizes), given.is_given_by(group)
  require are_waiting(row, sizes, turn.rank, widths),
    is_excess(excess, widths, room),
    is_room_in(sizes, room)

  claim given.is_given_in_turn(row, sizes, turn.rank, widths, excess)

  ranks = turn.ranks()
  prove every world: World {
    if world.agrees_with(sizes) and world.growth == 0 {
      world.steps_in(excess)
          .minus(given.size(world))
          .is_same(
            total_in_turn(row, widths, turn.rank, world).minus(whole(world.size_of(:container)))
          )
        and (world.squeeze > 0 or given.size(world).top == 0)
    }
  } by {
    rest = world.at_rest()
    total = total_in_turn(row, widths, turn.rank, world)
    natural = total_in_turn(row, widths, turn.rank, rest)
    container = whole(world.size_of(:container))
    prove is_at_rest_in(sizes, rest) and identical(rest.at_rest(), rest)
    prove every at, length in row {
      length.size_in_turn(widths[at], turn.rank, rest).is_same(rest.steps_in(widths[at]))
    }

    turn_adds_up(row, widths, turn.rank, rest, widths)
    difference_in_steps(exactly(excess), added_up(widths), room, world.point, natural, container)
    turn_splits(row, widths, turn.rank, turn.positions, group, ranks, world)
    turn_splits(row, widths, turn.rank, turn.positions, group, ranks, rest)
    difference_of_sums(
      total,
      natural,
      others_in_turn(row, widths, turn.rank, rest),
      total_size(group, ranks, world),
      total_size(group, ranks, rest),
      given.size(world),
    )
    difference_of_differences(world.steps_in(excess), given.size(world), natural, total, container)
    sign_of_difference(given.size(world), natural, total)
    prove world.squeeze > 0 or identical(world, rest)
  }
}

proof fn turn_ends(
  row: [Length],
  sizes: Sizes,
  rank: Int,
  widths: [Ratio],
  given: Length,
  excess: Ratio,
  world: World,
) {
  require given.is_given_in_turn(row, sizes, rank, widths, excess), exactly(excess).top >= 0
  require world.agrees_with(sizes),
    world.growth == 0,
    given.stops_giving(world.steps_in(excess), world)

  claim ends_turn(row, widths, rank, world)

  wanted = world.steps_in(excess)
  total = total_in_turn(row, widths, rank, world)
  container = whole(world.size_of(:container))
  sign_of_difference(wanted.minus(given.size(world)), total, container)
  prove every other: World {
    if identical(other, World { ..world, squeeze: other.squeeze }) {
      other_total = total_in_turn(row, widths, rank, other)
      (other.squeeze >= world.squeeze or not other_total.is_at_most(total))
        and (total.is_at_most(container) or total.is_at_most(other_total))
    }
  } by {
    prove other.agrees_with(sizes)
    order_of_remainders(
      wanted,
      container,
      given.size(world),
      given.size(other),
      total,
      total_in_turn(row, widths, rank, other),
    )
  }
}

proof fn widths_after_turn(
  row: [Length],
  sizes: Sizes,
  turn: Turn,
  group: [Length],
  outcome: Outcome,
  before: [Ratio],
  after: [Ratio],
  world: World,
) {
  require is_group_of(group, turn, row, sizes), are_waiting(row, sizes, turn.rank, before)
  require is_put_at(before, turn.positions, outcome.widths, after)
  require every index in 0..group.size {
    group[index].moves_to(:squeeze(outcome.squeeze), outcome.widths[index])
  }

  require world.agrees_with(sizes), world.is_squeezed(outcome.squeeze)

  claim every at, length in row {
    length.size_in_turn(before[at], turn.rank, world).is_same(world.steps_in(after[at]))
  }

  prove every index, at in turn.positions {
    row[at].held_size(world).is_same(world.steps_in(after[at]))
  } by {
    prove group[index].size_under(turn.ranks(), world) == group[index].size(world)
  }
}

proof fn excess_after_turn(
  row: [Length],
  rank: Int,
  before: [Ratio],
  after: [Ratio],
  remaining: Fraction,
  left: Ratio,
  room: Fraction,
  world: World,
) {
  spec container = whole(world.size_of(:container))
  spec total = total_in_turn(row, before, rank, world)

  require container.is_same(room.part(world.point, 1)), container.is_at_most(total)
  require total.is_same(added_up(after).part(world.point, 1))
  require world.steps_in(left).is_same(remaining), remaining.is_same(total.minus(container))

  claim is_excess(left, after, room)

  sameness_carries(world.steps_in(left), remaining, total.minus(container))
  sign_of_difference(world.steps_in(left), total, container)
  difference_in_steps(exactly(left), added_up(after), room, world.point, total, container)
}

proof fn turn_is_taken(
  row: [Length],
  sizes: Sizes,
  turn: Turn,
  group: [Length],
  given: Length,
  room: Fraction,
  excess: Ratio,
  outcome: Outcome,
  before: [Ratio],
  after: [Ratio],
) {
  require has_only_units(sizes), is_room_in(sizes, room), is_excess(excess, before, room)
  require is_group_of(group, turn, row, sizes), are_waiting(row, sizes, turn.rank, before)
  require outcome.is_outcome_of(group, given, excess),
    is_put_at(before, turn.positions, outcome.widths, after)

  claim has_had_turn(row, sizes, turn.rank, after) and is_excess(outcome.excess, after, room)

  during_turn(row, sizes, turn, group, given, before, excess, room)
  same_higher_widths(row, before, after, turn.rank)
  prove every world: World {
    if world.agrees_with(sizes) and world.is_squeezed(outcome.squeeze) {
      has_held_widths(row, after, turn.rank, world) and ends_turn(row, after, turn.rank, world)
    }
  } by {
    widths_after_turn(row, sizes, turn, group, outcome, before, after, world)
    turn_ends(row, sizes, turn.rank, before, given, excess, world)
  }

  squeezed = world_squeezed(sizes, outcome.squeeze)
  turn_adds_up(row, before, turn.rank, squeezed, after)
  remaining = squeezed.steps_in(excess).minus(given.size(squeezed))
  excess_after_turn(row, turn.rank, before, after, remaining, outcome.excess, room, squeezed)
}

proof fn one_more_rank(
  row: [Length],
  sizes: Sizes,
  rank: Int,
  next: Int?,
  before: [Ratio],
  after: [Ratio],
) {
  require is_shrunk_above(row, sizes, some(rank), before),
    has_had_turn(row, sizes, rank, after),
    after.size == row.size
  require every at, length in row { length.shrinks_at(rank) or after[at] == before[at] }
  require every length in row {
    is_higher(length.shrink_rank, next) == (length.shrinks_above(rank) or length.shrinks_at(rank))
  }

  claim is_shrunk_above(row, sizes, next, after)

  prove every length in row {
    if length.shrink_rank is some(own) and own > rank { has_had_turn(row, sizes, own, after) }
  } by {
    if length.shrink_rank is some(higher) { turn_stays_taken(row, sizes, higher, before, after) }
  }
}

proof fn after_turn(
  row: [Length],
  sizes: Sizes,
  lengths: [Length],
  turns: [Turn],
  done: Int,
  group: [Length],
  room: Fraction,
  excess: Ratio,
  outcome: Outcome,
  before: [Ratio],
  after: [Ratio],
) {
  require are_tight_forms_of(lengths, row, sizes), is_room_in(sizes, room)
  require are_turns_of(turns, row), 0 <= done < turns.size, group.size == turns[done].positions.size
  require every index, at in turns[done].positions { group[index].is_held_form_of(lengths[at]) }
  require any given: Length { outcome.is_outcome_of(group, given, excess) }
  require is_put_at(before, turns[done].positions, outcome.widths, after)
  require if has_only_units(sizes) {
    is_shrunk_above(row, sizes, rank_at(turns, done), before) and is_excess(excess, before, room)
  }

  claim if has_only_units(sizes) {
    is_shrunk_above(row, sizes, rank_at(turns, done + 1), after)
      and is_excess(outcome.excess, after, room)
  }

  if has_only_units(sizes) {
    turn = turns[done]
    group_is_right(row, sizes, lengths, turn, group)
    prove every given: Length {
      if outcome.is_outcome_of(group, given, excess) {
        has_had_turn(row, sizes, turn.rank, after) and is_excess(outcome.excess, after, room)
      }
    } by {
      turn_is_taken(row, sizes, turn, group, given, room, excess, outcome, before, after)
    }

    one_more_rank(row, sizes, turn.rank, rank_at(turns, done + 1), before, after)
  }
}
