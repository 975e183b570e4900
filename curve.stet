// The graph of a formula that has one unknown, from 0 upward. It's made of straight pieces, so
// questions about it have exact answers.

import big { Integer }
import ./formula { Atom, Formula }
import ./integers { one, zero }
import ./ratio { Ratio, quotient }

// All sizes from one number of points to another, including both. It has no end if `to` is none.
pub data Span { from: Ratio, to: Ratio? }

pub fn Span.has(self, size: Ratio) -> Bool {
  @from.compare(size) <= 0 and not (@to is some(end) and end.compare(size) < 0)
}

Span is Shown {
  fn text(self) -> Text {
    end = @to else return "{@from}pt or more"
    if end == @from { "exactly {end}pt" } else { "{@from}pt to {end}pt" }
  }
}

data Line { slope: Integer, intercept: Integer }
data Piece { start: Ratio, line: Line }

// The first piece starts at 0, and each runs until the next starts, where the two meet.
pub type Curve { pieces: List<Piece> } where not pieces.is_empty()

// The formula mustn't have any unknown but this one.
pub fn Curve.of(formula: Formula, unknown: Atom) -> Curve {
  merge_all(formula.terms.map(term => curve_of_atom(term.atom, unknown).times(term.weight)), :sum)
}

fn curve_of_atom(atom: Atom, unknown: Atom) -> Curve {
  match atom {
    :point => straight(zero(), one())
    :unit(_) | :stretch => {
      if atom != unknown { panic("a curve has one unknown") }
      straight(one(), zero())
    }
    :greatest(branches) => merge_all(branches.map(branch => Curve.of(branch, unknown)), :maximum)
  }
}

fn straight(slope: Integer, intercept: Integer) -> Curve {
  Curve { pieces: [Piece { start: Ratio.whole(0), line: Line { slope, intercept } }] }
}

fn Curve.times(self, factor: Integer) -> Curve {
  Curve { pieces: @pieces.map(piece => Piece { ..piece, line: piece.line.times(factor) }) }
}

type Merge = sum | maximum

// Merging by halves takes n log n steps for a row of n limits.
fn merge_all(curves: [Curve], how: Merge) -> Curve {
  claim terminates

  if curves.size <= 1 { return curves.first() else straight(zero(), zero()) }
  middle = curves.size / 2

  // allow(deep-input): each call halves the list.
  merge(merge_all(curves[..middle], how), merge_all(curves[middle..], how), how)
}

// Walks along both curves, stopping wherever either of them bends.
fn merge(a: Curve, b: Curve, how: Merge) -> Curve {
  var pieces = List<Piece>(), start = Ratio.whole(0), in_a = 0, in_b = 0
  loop {
    decreases a.pieces.size + b.pieces.size - in_a - in_b
    invariant 0 <= in_a < a.pieces.size and 0 <= in_b < b.pieces.size

    end_a = a.end_of(in_a)
    end_b = b.end_of(in_b)
    order = compare_ends(end_a, end_b)
    span = Span { from: start, to: if order <= 0 { end_a } else { end_b } }
    left = a.pieces[in_a].line
    right = b.pieces[in_b].line
    match how {
      :sum => extend(edit pieces, span, left.plus(right))
      :maximum => extend_by_higher(edit pieces, span, left, right)
    }

    start = span.to else return Curve { pieces }
    if order <= 0 { in_a += 1 }
    if order >= 0 { in_b += 1 }
  }
}

// Returns -1, 0 or 1. No end at all comes after every other.
fn compare_ends(a: Ratio?, b: Ratio?) -> Int {
  left = a else return if b is none { 0 } else { 1 }
  right = b else return -1
  left.compare(right)
}

fn extend(edit pieces: List<Piece>, span: Span, line: Line) {
  if pieces.last()?.line != line { pieces.push(Piece { start: span.from, line }) }
}

fn extend_by_higher(edit pieces: List<Piece>, span: Span, a: Line, b: Line) {
  (gentle, steep) = if a.slope.compare(b.slope) <= 0 { (a, b) } else { (b, a) }
  lead = steep.plus(gentle.times(Integer.from_int(-1)))

  // The gentler line is higher until they cross, and the steeper one is from there on.
  overtaken = lead.nonnegative_part(span) else return extend(edit pieces, span, gentle)
  if overtaken.from.compare(span.from) == 0 { return extend(edit pieces, span, steep) }
  if compare_ends(overtaken.from, span.to) == 0 { return extend(edit pieces, span, gentle) }
  extend(edit pieces, Span { ..span, to: overtaken.from }, gentle)
  extend(edit pieces, Span { ..span, from: overtaken.from }, steep)
}

fn Curve.end_of(self, at: Int) -> Ratio? { @pieces.get(at + 1)?.start }

// Returns everywhere that the curve is at least 0, in order, as spans that don't touch.
pub fn Curve.nonnegative_spans(self) -> List<Span> {
  var spans = List<Span>()
  for at, piece in @pieces {
    span = piece.line.nonnegative_part(Span { from: piece.start, to: @end_of(at) }) else continue
    if edit spans.last() is some(last) and compare_ends(last.to, span.from) == 0 {
      last.to = span.to
    } else {
      spans.push(span)
    }
  }

  spans
}

// Returns the first place where the curve is at least 0. If it never is, this returns the first
// place where it comes closest.
pub fn Curve.first_approach(self) -> Ratio {
  if @nonnegative_spans().first() is some(span) { return span.from }

  // The last piece can't be rising, so the peak is at the start of some piece.
  var peak = @pieces[0]
  for piece in @pieces {
    if piece.height().compare(peak.height()) > 0 { peak = piece }
  }

  peak.start
}

fn Piece.height(self) -> Ratio {
  @start.times(quotient(@line.slope, one())).plus(quotient(@line.intercept, one()))
}

fn Line.plus(self, other: Line) -> Line {
  Line { slope: @slope.add(other.slope), intercept: @intercept.add(other.intercept) }
}

fn Line.times(self, factor: Integer) -> Line {
  Line { slope: @slope.mul(factor), intercept: @intercept.mul(factor) }
}

// Returns the part of the span where the line is at least 0.
fn Line.nonnegative_part(self, span: Span) -> Span? {
  if @slope.is_zero() {
    return if @intercept.negative { none } else { span }
  }

  root = quotient(@intercept.neg(), @slope)
  if span.has(root) {
    return if @slope.negative { Span { ..span, to: root } } else { Span { ..span, from: root } }
  }

  is_root_later = span.from.compare(root) < 0
  if is_root_later == @slope.negative { span } else { none }
}
