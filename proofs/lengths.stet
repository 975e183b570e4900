// Lemmas for the claims in flexlength.stet.

part of flexlength

proof fn total_splits(lengths: [Length], middle: Int, rank: Int?, world: World) {
  require 0 <= middle <= lengths.size

  claim total_size(lengths, rank, world)
    == total_size(lengths[..middle], rank, world).plus(total_size(lengths[middle..], rank, world))

  if middle < lengths.size {
    last = lengths.size - 1
    total_splits(lengths[..last], middle, rank, world)
  }
}

proof fn halves_add_up(
  lengths: [Length],
  middle: Int,
  rank: Int?,
  world: World,
  left: Fraction,
  right: Fraction,
  both: Fraction,
) {
  require 0 <= middle <= lengths.size
  require left.is_same(total_size(lengths[..middle], rank, world))
  require right.is_same(total_size(lengths[middle..], rank, world))
  require both.is_same(left.plus(right))

  claim both.is_same(total_size(lengths, rank, world))

  total_splits(lengths, middle, rank, world)
}

proof fn overridden_total(lengths: [Length], rank: Int?, higher: Int?, world: World) {
  require is_higher(higher, rank), every length in lengths { not is_higher(length.rank, rank) }

  claim total_size(lengths, higher, world) == total_size(lengths, rank, world.unstretched())

  if lengths.size > 0 {
    overridden_total(lengths[..lengths.size - 1], rank, higher, world)
  }
}

// Overriding a sum's stretch is the same as overriding that of each length in it.
proof fn part_of_sum(lengths: [Length], part: Length, rank: Int?, world: World) {
  require is_top_rank(part.rank, lengths), not is_higher(part.rank, rank)
  require every each: World {
    part.size(each).is_same(total_size(lengths, part.rank, each))
  }

  claim part.size_under(rank, world).is_same(total_size(lengths, rank, world))

  if is_higher(rank, part.rank) { overridden_total(lengths, part.rank, rank, world) }
}
