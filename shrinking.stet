// Shrinks a row that's too long for its container, one rank at a time.

part of flexlength

// `overflow` is how far the row's natural sizes pass its container.
fn shrunk(row: [Length], sizes: Sizes, overflow: Ratio) -> List<Ratio> fails Missing {
  lengths = row.map(length => length.in_tight_row(sizes))
  missing = units_in(lengths.map(length => length.formula))
  if not missing.is_empty() { fail Missing { units: missing } }

  var widths = widths_at(lengths, Ratio.whole(0)), excess = overflow
  for turn in turns_of(row) {
    group = turn.positions.map(at => lengths[at].held())
    spare = room_left_by(group, excess)
    squeeze = Curve.of(spare.formula, :squeeze).first_approach()
    for index, at in turn.positions { widths[at] = group[index].points_squeezed(squeeze) }

    excess = Ratio.whole(0).minus(spare.points_squeezed(squeeze))
    if excess.is_zero() { break }
  }

  widths
}

// Puts in the sizes, and takes away all stretch.
fn Length.in_tight_row(self, sizes: Sizes) -> Length { @supply(sizes).without(true, false) }

// A rank of shrink, and where in the row its lengths are.
data Turn { rank: Int, positions: List<Int> }

// Returns a turn for each rank, from the highest down.
fn turns_of(row: [Length]) -> List<Turn> {
  positions = List.filled_by(row.size, at => at).group_by(at => row[at].shrink_rank)
  var ranks = positions.keys().filter_map(rank => rank)
  ranks.sort_with((a, b) => a > b)
  ranks.map(rank => Turn { rank, positions: positions[some(rank)] })
}

// Keeps a length from shrinking below 0pt, or at all below a natural size that's negative.
fn Length.held(self) -> Length { @max(@natural().min(points(0))) }

// Returns the room that's spare in the container as the group is squeezed. It starts at `-excess`.
fn room_left_by(group: [Length], excess: Ratio) -> Length {
  total = sum(group)
  total.natural().minus(points(excess)).minus(total)
}

fn Length.points_squeezed(self, squeeze: Ratio) -> Ratio fails Missing {
  require not squeeze.is_negative()

  @squeezed(squeeze).resolve(Sizes())
}
