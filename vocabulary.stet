// The terms that the claims in flexlength.stet are written in. None of this runs.

part of flexlength

// How long this is in a given world.
spec fn Length.size(self, world: World) -> Fraction { fraction(@formula, @denominator, world) }

// How long this is beside some ranks. Its stretch or shrink doesn't move if that's the lower rank.
spec fn Length.size_under(self, ranks: Ranks, world: World) -> Fraction {
  @size(overridden(world, @ranks(), ranks))
}

spec fn overridden(world: World, own: Ranks, others: Ranks) -> World {
  World {
    ..world,
    growth: if is_higher(others.stretch, own.stretch) { 0 } else { world.growth },
    squeeze: if is_higher(others.shrink, own.shrink) { 0 } else { world.squeeze },
  }
}

spec fn Length.is_rigid(self) -> Bool { @rank is none and @shrink_rank is none }

spec fn Length.size_beside(self, other: Length, world: World) -> Fraction {
  @size_under(other.ranks(), world)
}

// How long a container this is for a length that's placed in it.
spec fn Length.room_in(self, world: World) -> Fraction { @size(world.at_rest()).max(whole(0)) }

// Whether `needs` lists this unit.
spec fn Length.has_unit(self, kind: Unit) -> Bool { mentions(@formula, :unit(kind)) }

spec fn Length.has_no_units(self) -> Bool {
  every kind: Unit { not @has_unit(kind) }
}

// Whether `needs` lists no unit but this one.
spec fn Length.has_at_most(self, only: Unit) -> Bool {
  every kind: Unit { kind == only or not @has_unit(kind) }
}

// Whether there's a size for each unit that `needs` lists.
spec fn Length.is_covered_by(self, sizes: Sizes) -> Bool {
  every kind: Unit {
    if @has_unit(kind) { sizes.get(kind) is not none }
  }
}

// Whether this has no unit, stretch or shrink but those of the original that weren't supplied.
spec fn Length.is_left_of(self, original: Length, sizes: Sizes) -> Bool {
  every unknown: Atom {
    if mentions(@formula, unknown) {
      mentions(original.formula, unknown) and not is_supplied(unknown, sizes)
    }
  }
}

// Whether each unit, stretch or shrink in this is in one of the parts.
spec fn Length.is_made_from(self, parts: [Length]) -> Bool {
  every unknown: Atom {
    if mentions(@formula, unknown) {
      any part in parts { mentions(part.formula, unknown) }
    }
  }
}

// Whether this has no stretch or shrink, and no unit that the original doesn't.
spec fn Length.is_rigid_part_of(self, original: Length) -> Bool {
  @is_rigid() and is_worked_out(@formula) and every unknown: Atom {
    if mentions(@formula, unknown) { unknown is :unit(kind) and original.has_unit(kind) }
  }
}

// Whether this lists some units, each of which is in one of the lengths and has no size.
spec fn Missing.is_lacked_by(self, lengths: [Length], sizes: Sizes) -> Bool {
  not @units.is_empty() and every kind in @units {
    sizes.get(kind) is none and any length in lengths { length.has_unit(kind) }
  }
}

spec fn is_higher(rank: Int?, other: Int?) -> Bool {
  rank is some(ours) and not (other is some(theirs) and theirs >= ours)
}

spec fn is_top_rank(rank: Int?, lengths: [Length]) -> Bool {
  (rank is none or any length in lengths { length.rank == rank })
    and every length in lengths { not is_higher(length.rank, rank) }
}

spec fn are_top_ranks(ranks: Ranks, lengths: [Length]) -> Bool {
  is_top_rank(ranks.stretch, lengths)
    and (ranks.shrink is none or any length in lengths { length.shrink_rank == ranks.shrink })
    and every length in lengths { not is_higher(length.shrink_rank, ranks.shrink) }
}

// The sizes of some lengths added up, when only these ranks move.
spec fn total_size(lengths: [Length], ranks: Ranks, world: World) -> Fraction {
  last = lengths.last() else return whole(0)
  total_size(lengths[..lengths.size - 1], ranks, world).plus(last.size_under(ranks, world))
}

// Whether the widths are the row's sizes at this one growth, and the row should stop there.
spec fn is_laid_out(
  row: [Length],
  sizes: Sizes,
  ranks: Ranks,
  growth: Ratio,
  widths: [Ratio],
) -> Bool {
  exactly(growth).top >= 0 and widths.size == row.size and every world: World {
    if world.agrees_with(sizes) and world.has_grown(growth) {
      has_widths(row, ranks, world, widths) and stops_in(row, ranks, world)
    }
  }
}

spec fn has_widths(row: [Length], ranks: Ranks, world: World, widths: [Ratio]) -> Bool {
  widths.size == row.size and every at, length in row {
    length.size_under(ranks, world).is_same(world.steps_in(widths[at]))
  }
}

// Whether this world's growth is the first that fills the container, or failing that, the first
// that comes closest.
spec fn stops_in(row: [Length], ranks: Ranks, world: World) -> Bool {
  container = whole(world.size_of(:container))
  total = total_size(row, ranks, world)
  (world.growth == 0 or total.is_at_most(container)) and every other: World {
    if identical(other, World { ..world, growth: other.growth }) {
      other_total = total_size(row, ranks, other)
      (other.growth >= world.growth
          or not (container.is_at_most(other_total) or total.is_at_most(other_total)))
        and (container.is_at_most(total) or other_total.is_at_most(total))
    }
  }
}

spec fn added_up(widths: [Ratio]) -> Fraction {
  last = widths.last() else return whole(0)
  added_up(widths[..widths.size - 1]).plus(exactly(last))
}

spec fn are_natural(row: [Length], sizes: Sizes, widths: [Ratio]) -> Bool {
  every world: World {
    if world.agrees_with(sizes) and world.growth == 0 and world.squeeze == 0 {
      has_widths(row, Ranks {}, world, widths)
    }
  }
}

// Whether the width keeps to each limit that this has at these sizes, however it's stretched or
// squeezed.
spec fn Length.allows(self, sizes: Sizes, width: Ratio) -> Bool {
  every limit: Ratio {
    (exactly(width).is_at_most(exactly(limit)) or any world: World {
      world.agrees_with(sizes) and not @size(world).is_at_most(world.steps_in(limit))
    })
      and (exactly(limit).is_at_most(exactly(width)) or any world: World {
        world.agrees_with(sizes) and not world.steps_in(limit).is_at_most(@size(world))
      })
  }
}

spec fn has_to_shrink(row: [Length], sizes: Sizes) -> Bool {
  (any length in row { length.shrink_rank is not none }) and is_too_long(row, sizes)
}

spec fn is_too_long(row: [Length], sizes: Sizes) -> Bool {
  any world: World { world.agrees_with(sizes) and is_too_long_in(row, world) }
}

spec fn is_too_long_in(row: [Length], world: World) -> Bool {
  not total_size(row, Ranks {}, world.at_rest()).is_at_most(whole(world.size_of(:container)))
}

// Whether each rank of shrink has had its turn, and a length with none has its natural size.
spec fn is_shrunk(row: [Length], sizes: Sizes, widths: [Ratio]) -> Bool {
  is_shrunk_above(row, sizes, none, widths)
}

spec fn is_shrunk_above(row: [Length], sizes: Sizes, next: Int?, widths: [Ratio]) -> Bool {
  widths.size == row.size and every at, length in row {
    if length.shrink_rank is some(rank) and is_higher(length.shrink_rank, next) {
      has_had_turn(row, sizes, rank, widths)
    } else {
      length.rests_at(sizes, widths[at])
    }
  }
}

spec fn Length.rests_at(self, sizes: Sizes, width: Ratio) -> Bool {
  every world: World {
    if world.agrees_with(sizes) { @size(world.at_rest()).is_same(world.steps_in(width)) }
  }
}

spec fn has_had_turn(row: [Length], sizes: Sizes, rank: Int, widths: [Ratio]) -> Bool {
  any squeeze: Ratio { takes_turn(row, sizes, rank, squeeze, widths) }
}

// Whether this rank's widths are its sizes at this one squeeze, and it should stop there.
spec fn takes_turn(
  row: [Length],
  sizes: Sizes,
  rank: Int,
  squeeze: Ratio,
  widths: [Ratio],
) -> Bool {
  exactly(squeeze).top >= 0 and every world: World {
    if world.agrees_with(sizes) and world.is_squeezed(squeeze) {
      has_held_widths(row, widths, rank, world) and ends_turn(row, widths, rank, world)
    }
  }
}

spec fn has_held_widths(row: [Length], widths: [Ratio], rank: Int, world: World) -> Bool {
  widths.size == row.size and every at, length in row {
    if length.shrinks_at(rank) { length.held_size(world).is_same(world.steps_in(widths[at])) }
  }
}

// Whether this world's squeeze is the first that makes the row fit, or failing that, the first that
// makes it shortest.
spec fn ends_turn(row: [Length], widths: [Ratio], rank: Int, world: World) -> Bool {
  container = whole(world.size_of(:container))
  total = total_in_turn(row, widths, rank, world)
  container.is_at_most(total) and every other: World {
    if identical(other, World { ..world, squeeze: other.squeeze }) {
      other_total = total_in_turn(row, widths, rank, other)
      (other.squeeze >= world.squeeze or not other_total.is_at_most(total))
        and (total.is_at_most(container) or total.is_at_most(other_total))
    }
  }
}

spec fn total_in_turn(row: [Length], widths: [Ratio], rank: Int, world: World) -> Fraction {
  if row.is_empty() or widths.size != row.size { return whole(0) }
  last = row.size - 1
  total_in_turn(row[..last], widths[..last], rank, world)
    .plus(row[last].size_in_turn(widths[last], rank, world))
}

// During a rank's turn, higher ranks have their final widths, and lower ones their natural sizes.
spec fn Length.size_in_turn(self, width: Ratio, rank: Int, world: World) -> Fraction {
  if @shrinks_above(rank) { return world.steps_in(width) }
  if @shrinks_at(rank) { @held_size(world) } else { @size(world.at_rest()) }
}

spec fn Length.shrinks_at(self, rank: Int) -> Bool { @shrink_rank is some(own) and own == rank }

spec fn Length.shrinks_above(self, rank: Int) -> Bool { @shrink_rank is some(own) and own > rank }

// How long this is in a row, where it's held at 0pt or at a natural size that's negative.
spec fn Length.held_size(self, world: World) -> Fraction {
  @size(world).max(@size(world.at_rest()).min(whole(0)))
}

// Whether the width is at least 0pt, or else at least the natural size.
spec fn Length.keeps_floor(self, sizes: Sizes, width: Ratio) -> Bool {
  exactly(width).top >= 0 or any world: World {
    world.agrees_with(sizes) and @size(world.at_rest()).is_at_most(world.steps_in(width))
  }
}

spec fn fills_container(sizes: Sizes, widths: [Ratio]) -> Bool {
  sizes.get(:container) is not some(room) or exactly(room).is_at_most(added_up(widths))
}

spec fn Length.has_higher_ranks_of(self, a: Length, b: Length) -> Bool {
  is_higher_of(@rank, a.rank, b.rank) and is_higher_of(@shrink_rank, a.shrink_rank, b.shrink_rank)
}

spec fn is_higher_of(rank: Int?, a: Int?, b: Int?) -> Bool {
  match (a, b) {
    (some(left), some(right)) => rank is some(higher) and higher == max(left, right)
    (some(_), none) => rank == a
    (none, _) => rank == b
  }
}

// Whether this is always `amount` of a unit that's `top / bottom` points long.
spec fn Length.is_fixed_at(self, amount: Ratio, top: Int, bottom: Int) -> Bool {
  require bottom > 0

  @is_rigid() and @has_no_units() and every world: World {
    @size(world).is_same(world.steps_in(amount).part(top, bottom))
  }
}
