// What a curve's pieces mean, and lemmas for the claims in curve.stet.

part of curve

spec data Height { steps: Int }

// The line's height at x, multiplied by x's bottom.
spec fn Line.at(self, x: Fraction) -> Int { @slope.value() * x.top + @intercept.value() * x.bottom }

// The position of the last piece that starts at or before x.
spec fn piece_at(pieces: [Piece], x: Fraction) -> Int {
  claim result == 0 or (0 < result < pieces.size and exactly(pieces[result].start).is_at_most(x))
  claim every later in result + 1..pieces.size { not exactly(pieces[later].start).is_at_most(x) }

  last = pieces.size - 1
  if last <= 0 { return 0 }
  if exactly(pieces[last].start).is_at_most(x) { last } else { piece_at(pieces[..last], x) }
}

spec fn height_of(pieces: [Piece], x: Fraction) -> Int {
  if pieces.is_empty() { 0 } else { pieces[piece_at(pieces, x)].line.at(x) }
}

spec fn is_before(start: Ratio, end: Ratio?) -> Bool {
  end is not some(edge) or not exactly(edge).is_at_most(exactly(start))
}

// Whether these pieces run in order from 0 to `end`, and each has some width.
spec fn is_in_order(pieces: [Piece], end: Ratio?) -> Bool {
  (if pieces.is_empty() {
    end is some(edge) and exactly(edge).top == 0
  } else {
    exactly(pieces[0].start).top == 0
  })
    and (every piece in pieces { is_before(piece.start, end) })
    and every later in 0..pieces.size {
      every earlier in 0..later { is_before(pieces[earlier].start, pieces[later].start) }
    }
}

// Whether x is on this piece, counting both of its ends. The last piece runs to `end`.
spec fn covers(pieces: [Piece], end: Ratio?, at: Int, x: Fraction) -> Bool {
  0 <= at < pieces.size
    and exactly(pieces[at].start).is_at_most(x)
    and if at + 1 < pieces.size {
      x.is_at_most(exactly(pieces[at + 1].start))
    } else {
      end is not some(edge) or x.is_at_most(exactly(edge))
    }
}

// Whether each piece that covers x has this height there. Two do where they meet, so a curve that
// reaches some height at every x has no jumps.
spec fn reaches(pieces: [Piece], end: Ratio?, x: Fraction, height: Int) -> Bool {
  every at, piece in pieces {
    if covers(pieces, end, at, x) { piece.line.at(x) == height }
  }
}

// Whether this piece carries on from `start`.
spec fn Curve.is_on(self, at: Int, start: Ratio) -> Bool {
  0 <= at < @pieces.size
    and exactly(@pieces[at].start).is_at_most(exactly(start))
    and (at + 1 == @pieces.size or is_before(start, @pieces[at + 1].start))
}

spec fn merged_height(a: Curve, b: Curve, how: Merge, x: Fraction) -> Int {
  match how {
    :sum => a.height(x) + b.height(x)
    :maximum => max(a.height(x), b.height(x))
  }
}

proof fn sign_beside_root(line: Line, root: Fraction, x: Fraction) {
  require line.at(root) == 0

  claim if line.slope.value() > 0 {
    (line.at(x) >= 0) == root.is_at_most(x) and (line.at(x) <= 0) == x.is_at_most(root)
  }

  claim if line.slope.value() < 0 {
    (line.at(x) >= 0) == x.is_at_most(root) and (line.at(x) <= 0) == root.is_at_most(x)
  }

  prove line.at(x) * root.bottom == line.slope.value() * (x.top * root.bottom - root.top * x.bottom)
}

proof fn on_piece(curve: Curve, at: Int, span: Span, x: Fraction) {
  require curve.is_on(at, span.from), span.holds(x)
  require at + 1 == curve.pieces.size or not is_before(curve.pieces[at + 1].start, span.to)

  claim curve.pieces[at].line.at(x) == curve.height(x)
}

proof fn reached_height(pieces: [Piece], x: Fraction, height: Int) {
  require is_in_order(pieces, none), reaches(pieces, none, x, height)

  claim reaches(pieces, none, x, height_of(pieces, x))
  claim if x.top >= 0 { height_of(pieces, x) == height }
}

proof fn scaling_keeps_shape(before: [Piece], after: [Piece], factor: Int) {
  require after.size == before.size
  require every at in 0..before.size {
    after[at].start == before[at].start
      and every x: Fraction { after[at].line.at(x) == factor * before[at].line.at(x) }
  }

  claim every x: Fraction { height_of(after, x) == factor * height_of(before, x) }
}

proof fn heights_add_up(curves: [Curve], terms: [Term], unknown: Atom) {
  require curves.size == terms.size
  require every at in 0..terms.size {
    every world: World {
      curves[at].height(place_of(unknown, world)) == term_value(terms[at], world)
    }
  }

  claim every world: World {
    curves.sum(curve => curve.height(place_of(unknown, world)))
      == terms.sum(term => term_value(term, world))
  }

  if terms.size > 0 {
    heights_add_up(curves[..terms.size - 1], terms[..terms.size - 1], unknown)
  }
}

proof fn covers_from_zero(pieces: [Piece], x: Fraction) {
  require is_in_order(pieces, none)

  claim if x.top >= 0 {
    covers(pieces, none, piece_at(pieces, x), x)
  } else {
    every at in 0..pieces.size { not covers(pieces, none, at, x) }
  }
}

spec fn Line.level(self, x: Fraction) -> Fraction { Fraction { top: @at(x), bottom: x.bottom } }

spec fn Piece.level(self) -> Fraction { @line.level(exactly(@start)) }

// Whether the curve is below 0 all along its first pieces.
spec fn Curve.is_negative_on(self, count: Int) -> Bool {
  every x: Fraction {
    every at in 0..count {
      if covers(@pieces, none, at, x) { @height(x) < 0 }
    }
  }
}

// Whether this is the first piece to start highest, among the first `count` of them.
spec fn Curve.is_first_peak(self, peak: Int, count: Int) -> Bool {
  0 <= peak < @pieces.size
    and count <= @pieces.size
    and (every at in 0..count { @pieces[at].level().is_at_most(@pieces[peak].level()) })
    and every at in 0..peak { not @pieces[peak].level().is_at_most(@pieces[at].level()) }
}

// A line rises or falls by its slope.
proof fn along_line(line: Line, a: Fraction, b: Fraction) {
  require a.is_at_most(b)

  claim if line.slope.value() <= 0 { line.level(b).is_at_most(line.level(a)) }
  claim if line.slope.value() >= 0 { line.level(a).is_at_most(line.level(b)) }
  claim if line.slope.value() > 0 and not b.is_at_most(a) {
    not line.level(b).is_at_most(line.level(a))
  }
}

// A piece's start is on that piece, and on the one before it.
proof fn at_start(curve: Curve, at: Int) {
  require 0 <= at < curve.pieces.size

  spec start = exactly(curve.pieces[at].start)

  claim start.top >= 0
    and covers(curve.pieces, none, at, start)
    and curve.level(start) == curve.pieces[at].level()
  claim if at > 0 {
    covers(curve.pieces, none, at - 1, start)
      and curve.level(start) == curve.pieces[at - 1].line.level(start)
  }

  prove covers(curve.pieces, none, at, start)
}

proof fn first_root(curve: Curve, at: Int, span: Span) {
  require 0 <= at < curve.pieces.size, curve.is_negative_on(at), span.holds(exactly(span.from))
  require every x: Fraction {
    span.holds(x) == (covers(curve.pieces, none, at, x) and curve.height(x) >= 0)
  }

  require span.from == curve.pieces[at].start or curve.pieces[at].line.at(exactly(span.from)) == 0

  claim curve.is_first_approach(exactly(span.from))

  root = exactly(span.from)
  at_start(curve, at)
  covers_from_zero(curve.pieces, root)
  prove curve.height(root) >= 0 and (root.top == 0 or curve.height(root) == 0)
  prove every x: Fraction {
    if x.top >= 0 and not root.is_at_most(x) {
      curve.height(x) < 0 and not curve.level(root).is_at_most(curve.level(x))
    }
  } by {
    covers_from_zero(curve.pieces, x)
    prove piece_at(curve.pieces, x) <= at
    prove not span.holds(x)
  }
}

proof fn last_piece_never_rises(curve: Curve) {
  require curve.is_negative_on(curve.pieces.size)

  spec last = curve.pieces[curve.pieces.size - 1]

  claim last.line.slope.value() <= 0

  // If it did rise, it would have reached 0 by here.
  start = exactly(last.start)
  far = Fraction { top: start.top + max(-last.line.at(start), 0), bottom: start.bottom }
  prove last.line.at(far) < 0
}

proof fn below_peak(curve: Curve, peak: Int, x: Fraction) {
  require curve.is_negative_on(curve.pieces.size),
    curve.is_first_peak(peak, curve.pieces.size),
    x.top >= 0

  spec top = curve.pieces[peak]

  claim curve.height(x) < 0 and curve.level(x).is_at_most(top.level())
  claim exactly(top.start).is_at_most(x) or not top.level().is_at_most(curve.level(x))

  covers_from_zero(curve.pieces, x)
  at = piece_at(curve.pieces, x)
  piece = curve.pieces[at]
  prove curve.level(x) == piece.line.level(x)
  prove exactly(top.start).is_at_most(x) or at < peak
  if piece.line.slope.value() <= 0 {
    along_line(piece.line, exactly(piece.start), x)
    order_carries(curve.level(x), piece.level(), top.level())
  } else {
    last_piece_never_rises(curve)
    next = curve.pieces[at + 1]
    at_start(curve, at + 1)
    along_line(piece.line, x, exactly(next.start))
    order_carries(curve.level(x), next.level(), top.level())
  }
}

proof fn peak_is_closest(curve: Curve, peak: Int) {
  require curve.is_negative_on(curve.pieces.size), curve.is_first_peak(peak, curve.pieces.size)

  spec top = curve.pieces[peak]

  claim curve.is_first_approach(exactly(top.start))

  at_start(curve, peak)
  prove every x: Fraction {
    if x.top >= 0 {
      curve.height(x) < 0
        and curve.level(x).is_at_most(top.level())
        and (exactly(top.start).is_at_most(x) or not top.level().is_at_most(curve.level(x)))
    }
  } by {
    below_peak(curve, peak, x)
  }
}

// It doesn't matter how a place is written.
pub proof fn approach_at_same_place(curve: Curve, place: Fraction, same: Fraction) {
  require curve.is_first_approach(place), same.is_same(place)

  claim curve.is_first_approach(same)

  prove same.top >= 0 and (same.top == 0) == (place.top == 0)
  prove piece_at(curve.pieces, same) == piece_at(curve.pieces, place)

  line = curve.pieces[piece_at(curve.pieces, place)].line
  along_line(line, same, place)
  along_line(line, place, same)
  prove curve.level(same).is_at_most(curve.level(place))
    and curve.level(place).is_at_most(curve.level(same))
  prove (curve.height(same) < 0) == (curve.height(place) < 0)
    and (curve.height(same) <= 0) == (curve.height(place) <= 0)
}
