// Lemmas for the claims in flexlength.stet.

part of flexlength

proof fn total_splits(lengths: [Length], middle: Int, ranks: Ranks, world: World) {
  require 0 <= middle <= lengths.size

  claim total_size(lengths, ranks, world)
    == total_size(lengths[..middle], ranks, world).plus(total_size(lengths[middle..], ranks, world))

  if middle < lengths.size {
    last = lengths.size - 1
    total_splits(lengths[..last], middle, ranks, world)
  }
}

proof fn halves_add_up(
  lengths: [Length],
  middle: Int,
  ranks: Ranks,
  world: World,
  left: Fraction,
  right: Fraction,
  both: Fraction,
) {
  require 0 <= middle <= lengths.size
  require left.is_same(total_size(lengths[..middle], ranks, world))
  require right.is_same(total_size(lengths[middle..], ranks, world))
  require both.is_same(left.plus(right))

  claim both.is_same(total_size(lengths, ranks, world))

  total_splits(lengths, middle, ranks, world)
}

spec fn overrides(ranks: Ranks, other: Ranks) -> Bool {
  is_higher(ranks.stretch, other.stretch) or is_higher(ranks.shrink, other.shrink)
}

proof fn overridden_total(lengths: [Length], ranks: Ranks, higher: Ranks, world: World) {
  require not overrides(ranks, higher),
    every length in lengths { not overrides(length.ranks(), ranks) }

  claim total_size(lengths, higher, world)
    == total_size(lengths, ranks, overridden(world, ranks, higher))

  if lengths.size > 0 {
    overridden_total(lengths[..lengths.size - 1], ranks, higher, world)
  }
}

// Overriding a sum's stretch or shrink is the same as overriding that of each length in it.
proof fn part_of_sum(lengths: [Length], part: Length, ranks: Ranks, world: World) {
  require are_top_ranks(part.ranks(), lengths), not overrides(part.ranks(), ranks)
  require every each: World {
    part.size(each).is_same(total_size(lengths, part.ranks(), each))
  }

  claim part.size_under(ranks, world).is_same(total_size(lengths, ranks, world))

  overridden_total(lengths, part.ranks(), ranks, world)
}
