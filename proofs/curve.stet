// What a curve's pieces mean, and lemmas for the claims in curve.stet.

part of curve

spec data Height { steps: Int }

// The line's height at x, multiplied by x's bottom.
spec fn Line.at(self, x: Fraction) -> Int { @slope.value() * x.top + @intercept.value() * x.bottom }

// The position of the last piece that starts at or before x.
spec fn piece_at(pieces: [Piece], x: Fraction) -> Int {
  claim result == 0 or (0 < result < pieces.size and exactly(pieces[result].start).is_at_most(x))
  claim every later in result + 1..pieces.size { not exactly(pieces[later].start).is_at_most(x) }

  last = pieces.size - 1
  if last <= 0 { return 0 }
  if exactly(pieces[last].start).is_at_most(x) { last } else { piece_at(pieces[..last], x) }
}

spec fn height_of(pieces: [Piece], x: Fraction) -> Int {
  if pieces.is_empty() { 0 } else { pieces[piece_at(pieces, x)].line.at(x) }
}

spec fn is_before(start: Ratio, end: Ratio?) -> Bool {
  end is not some(edge) or not exactly(edge).is_at_most(exactly(start))
}

// Whether these pieces run in order from 0 to `end`, and each has some width.
spec fn is_in_order(pieces: [Piece], end: Ratio?) -> Bool {
  (if pieces.is_empty() {
    end is some(edge) and exactly(edge).top == 0
  } else {
    exactly(pieces[0].start).top == 0
  })
    and (every piece in pieces { is_before(piece.start, end) })
    and every later in 0..pieces.size {
      every earlier in 0..later { is_before(pieces[earlier].start, pieces[later].start) }
    }
}

// Whether x is on this piece, counting both of its ends. The last piece runs to `end`.
spec fn covers(pieces: [Piece], end: Ratio?, at: Int, x: Fraction) -> Bool {
  0 <= at < pieces.size
    and exactly(pieces[at].start).is_at_most(x)
    and if at + 1 < pieces.size {
      x.is_at_most(exactly(pieces[at + 1].start))
    } else {
      end is not some(edge) or x.is_at_most(exactly(edge))
    }
}

// Whether each piece that covers x has this height there. Two do where they meet, so a curve that
// reaches some height at every x has no jumps.
spec fn reaches(pieces: [Piece], end: Ratio?, x: Fraction, height: Int) -> Bool {
  every at, piece in pieces {
    if covers(pieces, end, at, x) { piece.line.at(x) == height }
  }
}

// Whether this piece carries on from `start`.
spec fn Curve.is_on(self, at: Int, start: Ratio) -> Bool {
  0 <= at < @pieces.size
    and exactly(@pieces[at].start).is_at_most(exactly(start))
    and (at + 1 == @pieces.size or is_before(start, @pieces[at + 1].start))
}

spec fn merged_height(a: Curve, b: Curve, how: Merge, x: Fraction) -> Int {
  match how {
    :sum => a.height(x) + b.height(x)
    :maximum => max(a.height(x), b.height(x))
  }
}

proof fn sign_beside_root(line: Line, root: Fraction, x: Fraction) {
  require line.at(root) == 0

  claim if line.slope.value() > 0 {
    (line.at(x) >= 0) == root.is_at_most(x) and (line.at(x) <= 0) == x.is_at_most(root)
  }

  claim if line.slope.value() < 0 {
    (line.at(x) >= 0) == x.is_at_most(root) and (line.at(x) <= 0) == root.is_at_most(x)
  }

  prove line.at(x) * root.bottom == line.slope.value() * (x.top * root.bottom - root.top * x.bottom)
}

proof fn on_piece(curve: Curve, at: Int, span: Span, x: Fraction) {
  require curve.is_on(at, span.from), span.holds(x)
  require at + 1 == curve.pieces.size or not is_before(curve.pieces[at + 1].start, span.to)

  claim curve.pieces[at].line.at(x) == curve.height(x)

  prove covers(curve.pieces, none, at, x)
}

proof fn reached_height(pieces: [Piece], x: Fraction, height: Int) {
  require is_in_order(pieces, none), reaches(pieces, none, x, height)

  claim reaches(pieces, none, x, height_of(pieces, x))
  claim if x.top >= 0 { height_of(pieces, x) == height }

  covers_from_zero(pieces, x)
}

proof fn scaling_keeps_shape(before: [Piece], after: [Piece], factor: Int) {
  require after.size == before.size
  require every at in 0..before.size {
    after[at].start == before[at].start
      and every x: Fraction { after[at].line.at(x) == factor * before[at].line.at(x) }
  }

  claim every x: Fraction { height_of(after, x) == factor * height_of(before, x) }

  prove every x: Fraction { piece_at(after, x) == piece_at(before, x) }
}

proof fn heights_add_up(curves: [Curve], terms: [Term], unknown: Atom) {
  require curves.size == terms.size
  require every at in 0..terms.size {
    every world: World {
      curves[at].height(place_of(unknown, world)) == term_value(terms[at], world)
    }
  }

  claim every world: World {
    curves.sum(curve => curve.height(place_of(unknown, world)))
      == terms.sum(term => term_value(term, world))
  }

  if terms.size > 0 {
    heights_add_up(curves[..terms.size - 1], terms[..terms.size - 1], unknown)
  }
}

proof fn covers_from_zero(pieces: [Piece], x: Fraction) {
  require is_in_order(pieces, none)

  claim if x.top >= 0 {
    covers(pieces, none, piece_at(pieces, x), x)
  } else {
    every at in 0..pieces.size { not covers(pieces, none, at, x) }
  }

  prove every piece in pieces { exactly(piece.start).top >= 0 }
}
