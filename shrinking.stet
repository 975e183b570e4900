// Shrinks a row that's too long for its container, one rank at a time.

part of flexlength

// `overflow` is how far the row's natural sizes pass its container.
fn shrunk(row: [Length], sizes: Sizes, overflow: Ratio) -> List<Ratio> fails Missing {
  lengths = row.map(length => length.in_tight_row(sizes))
  missing = units_in(lengths.map(length => length.formula))
  if not missing.is_empty() { fail Missing { units: missing } }

  var widths = widths_at(lengths, Ratio.whole(0)), excess = overflow
  for turn in turns_of(row) {
    group = turn.positions.map(at => lengths[at].held())
    given = given_by(group)
    squeeze = squeeze_for(given, excess)
    for index, at in turn.positions { widths[at] = group[index].points_squeezed(squeeze) }

    excess = ratio.difference(excess, given.points_squeezed(squeeze))
    if excess.is_zero() { break }
  }

  widths
}

// Puts in the sizes, and takes away all stretch.
fn Length.in_tight_row(self, sizes: Sizes) -> Length { @supply(sizes).without(true, false) }

// A rank of shrink, and where in the row its lengths are.
data Turn { rank: Int, positions: List<Int> }

// Returns a turn for each rank, from the highest down.
fn turns_of(row: [Length]) -> List<Turn> {
  positions = List.filled_by(row.size, at => at).group_by(at => row[at].shrink_rank)
  var ranks = positions.keys().filter_map(rank => rank)
  ranks.sort_with((a, b) => a > b)
  ranks.map(rank => Turn { rank, positions: positions[some(rank)] })
}

// Keeps a length from shrinking below 0pt, or at all below a natural size that's negative.
fn Length.held(self) -> Length { @max(@natural().min(points(0))) }

// Returns how much shorter the group gets as it's squeezed.
fn given_by(group: [Length]) -> Length {
  total = sum(group)
  total.natural().minus(total)
}

// Returns the first squeeze that gives the excess or, if none does, the first that gives most.
fn squeeze_for(given: Length, excess: Ratio) -> Ratio fails Missing {
  // After many turns, the excess may have a huge denominator. Only the last turn needs it, since a
  // rank that can't give it all stops in the same place for any larger excess.
  rough = ratio.rounded_up(excess)
  squeeze = first_squeeze(given, rough)
  if rough == excess or given.points_squeezed(squeeze).compare(excess) < 0 { return squeeze }
  first_squeeze(given, excess)
}

fn first_squeeze(given: Length, excess: Ratio) -> Ratio {
  Curve.of(given.minus(points(excess)).formula, :squeeze).first_approach()
}

fn Length.points_squeezed(self, squeeze: Ratio) -> Ratio fails Missing {
  require not squeeze.is_negative()

  @squeezed(squeeze).resolve(Sizes())
}
