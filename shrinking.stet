// Shrinks a row that's too long for its container, one rank at a time.

part of flexlength

// Returns how many points the row's natural sizes pass its container by, or none if they fit or
// nothing in the row has shrink.
fn excess_to_shrink(row: [Length], sizes: Sizes, measured: MeasuredRow) -> Ratio? fails Missing {
  proved require measured.is_measure_of(row, sizes)

  claim succeeds
  claim if succeeds {
    has_to_shrink(row, sizes) == (result is not none and has_only_units(sizes))
  }

  claim if succeeds and result is some(excess) {
    is_natural_excess(row, sizes, excess) and exactly(excess).top >= 0
  }

  if row.all(length => length.shrink_rank is none) { return none }
  excess = measured.overflow.points_after(:at_rest)
  proof excess_at_rest(row, sizes, measured.ranks, measured.overflow, excess)
  proof sign_of_excess(row, sizes, excess)
  if excess.compare(Ratio.whole(0)) > 0 { excess } else { none }
}

fn shrunk(row: [Length], sizes: Sizes, excess: Ratio) -> List<Ratio> fails Missing {
  proved require is_natural_excess(row, sizes, excess) and exactly(excess).top >= 0

  claim if every length in row { length.is_covered_by(sizes) } { succeeds }
  claim if fails Missing(missing) { missing.is_lacked_by(row, sizes) }
  claim if succeeds { result.size == row.size }
  claim if succeeds and has_only_units(sizes) {
    is_shrunk(row, sizes, result) and fills_container(sizes, result)
  }

  claim if succeeds and has_only_units(sizes) {
    every at, width in result {
      at < row.size and row[at].allows(sizes, width) and row[at].keeps_floor(sizes, width)
    }
  }

  lengths = row.map(length => length.in_tight_row(sizes))
  missing = units_of(lengths)
  if not missing.is_empty() { fail Missing { units: missing } }

  var widths = widths_after(lengths, :at_rest), to_give = excess
  spec room = added_up(widths).minus(exactly(excess))
  proof before_any_turn(row, sizes, lengths, widths, excess, room)

  turns = turns_of(row)
  for done, turn in turns {
    // The higher ranks are done, the rest have their natural sizes, and `to_give` is what's left.
    invariant if has_only_units(sizes) {
      is_shrunk_above(row, sizes, rank_at(turns, done), widths) and is_excess(to_give, widths, room)
    }

    group = held_at(lengths, turn.positions)
    outcome = give_way(group, to_give)
    spec before = widths
    put_at(edit widths, turn.positions, outcome.widths)
    proof after_turn(
      row, sizes, lengths, turns, done, group, room, to_give, outcome, before, widths,
    )
    to_give = outcome.excess
  }

  proof excess_fills_container(sizes, widths, to_give, room)
  proof shrinks_within_limits(row, sizes, widths)
  widths
}

// Puts in the sizes, and takes away all stretch.
fn Length.in_tight_row(self, sizes: Sizes) -> Length {
  claim result.is_tight_form_of(self, sizes)
  claim every kind: Unit {
    if result.has_unit(kind) { @has_unit(kind) and sizes.get(kind) is none }
  }

  supplied = @supply(sizes)
  length = supplied.settled(growth: Ratio.whole(0))
  prove every world: World {
    if world.agrees_with(sizes) and world.growth == 0 { length.size(world).is_same(@size(world)) }
  }

  length
}

// A rank of shrink, and where in the row its lengths are.
data Turn { rank: Int, positions: List<Int> }

// Returns a turn for each rank, from the highest down.
fn turns_of(row: [Length]) -> List<Turn> {
  claim are_turns_of(result, row)

  var by_rank = Map<Int, List<Int>>()
  for at, length in row {
    invariant every rank, positions in by_rank { are_positions_of(positions, row[..at], rank) }
    invariant every each in row[..at] { each.shrink_rank is not some(rank) or by_rank.has(rank) }

    if length.shrink_rank is some(rank) { by_rank.get_or_insert(rank, []).push(at) }
  }

  var ranks = by_rank.keys()
  ranks.sort_with((a, b) => a > b)
  ranks.map(rank => Turn { rank, positions: by_rank[rank] })
}

fn held_at(lengths: [Length], positions: [Int]) -> List<Length> {
  proved require every at in positions { 0 <= at < lengths.size }

  claim result.size == positions.size
  claim every index, at in positions { result[index].is_held_form_of(lengths[at]) }

  positions.map(at => lengths[at].held())
}

// Keeps a length from shrinking below 0pt, or at all below a natural size that's negative.
fn Length.held(self) -> Length {
  claim result.is_held_form_of(self)

  natural = @natural()
  nothing = points(0)
  floor = natural.min(nothing)
  length = @max(floor)
  proof held_size_is_right(self, natural, nothing, floor, length)
  length
}

fn put_at(edit widths: List<Ratio>, positions: [Int], values: [Ratio]) {
  proved require positions.size == values.size and are_rising(positions)
  proved require every at in positions { 0 <= at < widths.size }

  claim is_put_at(old widths, positions, values, widths)

  for index, at in positions { widths[at] = values[index] }
}

// Where a turn leaves the lengths that took it, and how much too long the row still is.
data Outcome { squeeze: Ratio, widths: List<Ratio>, excess: Ratio }

// Squeezes the lengths of one rank. Once there's no excess, they stay as they are.
fn give_way(group: [Length], excess: Ratio) -> Outcome fails Missing {
  claim if every length in group { length.has_no_units() } { succeeds }
  claim if succeeds {
    any given: Length { result.is_outcome_of(group, given, excess) }
  }

  given = given_by(group)
  squeeze = squeeze_for(given, excess)
  gift = given.points_after(:squeeze(squeeze))
  left = ratio.difference(excess, gift)
  proof excess_is_left(given, squeeze, gift, excess, left)
  Outcome { squeeze, widths: widths_after(group, :squeeze(squeeze)), excess: left }
}

// Returns how much shorter the group gets as it's squeezed.
fn given_by(group: [Length]) -> Length {
  claim result.is_given_by(group)
  claim if every length in group { length.has_no_units() } { result.has_no_units() }

  total = sum(group)
  natural = total.natural()
  given = natural.minus(total)
  proof given_is_right(group, total, natural, given)
  given
}

// Returns the first squeeze that gives the excess or, if none does, the first that gives most.
fn squeeze_for(given: Length, excess: Ratio) -> Ratio fails Missing {
  claim if given.has_no_units() { succeeds }
  claim if succeeds { given.gives_until(excess, result) }

  // After many turns, the excess may have a huge denominator. Only the last turn needs it, since a
  // rank that can't give it all stops in the same place for any larger excess.
  rough = ratio.rounded_up(excess)
  squeeze = first_squeeze(given, rough)
  if rough == excess { return squeeze }

  gift = given.points_after(:squeeze(squeeze))
  if gift.compare(excess) >= 0 { return first_squeeze(given, excess) }
  proof stops_short_alike(given, squeeze, gift, rough, excess)
  squeeze
}

fn first_squeeze(given: Length, excess: Ratio) -> Ratio {
  claim given.gives_until(excess, result)

  wanted = points(excess)
  spare = given.minus(wanted)
  curve = Curve.of(spare.formula, :squeeze)
  squeeze = curve.first_approach()
  proof spare_is_right(given, excess, wanted, spare)
  proof squeeze_is_right(given, excess, spare, curve, squeeze)
  squeeze
}
