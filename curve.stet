// The graph of a formula that has one unknown, from 0 upward. It's made of straight pieces, so
// questions about it have exact answers.

part proofs/curve

import big { Integer }
import ./formula { Atom, Formula, Term }
import ./fractions { Fraction, exactly, order_carries, order_of_same }
import ./integers { is_negative, one, zero }
import ./meaning { World, atom_value, term_value, value }
import ./printing { points_text }
import ./ratio { Ratio, quotient }
import ./unknowns { atom_mentions, mentions }

// All sizes from one number of points to another, including both. It has no end if `to` is none.
pub data Span { from: Ratio, to: Ratio? }

internal spec fn Span.holds(self, x: Fraction) -> Bool {
  exactly(@from).is_at_most(x) and (@to is not some(end) or x.is_at_most(exactly(end)))
}

// Whether these spans are in order from 0 up, with none empty and a gap between each and the next.
pub spec fn are_apart(spans: [Span]) -> Bool {
  (every span in spans {
    exactly(span.from).top >= 0 and span.holds(exactly(span.from))
  })
    and every at in 1..spans.size {
      spans[at - 1].to is some(end) and not exactly(spans[at].from).is_at_most(exactly(end))
    }
}

pub fn Span.has(self, size: Ratio) -> Bool {
  claim result == @holds(exactly(size))

  @from.compare(size) <= 0 and not (@to is some(end) and end.compare(size) < 0)
}

Span is Shown {
  fn text(self) -> Text {
    start = points_text(@from)
    end = @to else return "{start} or more"
    if end == @from { "exactly {start}" } else { "{start} to {points_text(end)}" }
  }
}

data Line { slope: Integer, intercept: Integer }
data Piece { start: Ratio, line: Line }

// The first piece starts at 0, and each runs until the next starts, where the two meet.
pub type Curve { pieces: List<Piece> } where not pieces.is_empty()
  claim is_in_order(@pieces, none)
  claim every x: Fraction { reaches(@pieces, none, x, height_of(@pieces, x)) }

// The curve's height at x, multiplied by x's bottom so that it's whole.
pub spec fn Curve.height(self, x: Fraction) -> Int { height_of(@pieces, x) }

pub spec fn Curve.level(self, x: Fraction) -> Fraction {
  Fraction { top: @height(x), bottom: x.bottom }
}

// Whether the curve first reaches 0 here, or never does and is first at its highest here.
pub spec fn Curve.is_first_approach(self, place: Fraction) -> Bool {
  place.top >= 0
    and (place.top == 0 or @height(place) <= 0)
    and (every x: Fraction {
      if x.top >= 0 and not place.is_at_most(x) {
        @height(x) < 0 and not @level(place).is_at_most(@level(x))
      }
    })
    and every x: Fraction {
      if x.top >= 0 and @height(place) < 0 { @level(x).is_at_most(@level(place)) }
    }
}

// The size of an unknown in points, which is where a world is along a curve.
pub spec fn place_of(unknown: Atom, world: World) -> Fraction {
  Fraction { top: atom_value(unknown, world), bottom: world.point }
}

// The formula mustn't have any unknown but this one.
pub fn Curve.of(formula: Formula, unknown: Atom) -> Curve {
  // If a pub function had a `proved require`, each importer would have to prove its callers again.
  require unknown is :unit(_) | :stretch | :squeeze

  claim every world: World {
    result.height(place_of(unknown, world)) == value(formula, world)
  }

  curves = formula.terms.map(term => curve_of_atom(term.atom, unknown).times(term.weight))
  proof heights_add_up(curves, formula.terms, unknown)
  merge_all(curves, :sum)
}

fn curve_of_atom(atom: Atom, unknown: Atom) -> Curve {
  require unknown is :unit(_) | :stretch | :squeeze

  claim every world: World {
    result.height(place_of(unknown, world)) == atom_value(atom, world)
  }

  match atom {
    :point => straight(zero(), one())
    :unit(_) | :stretch | :squeeze => {
      if atom != unknown { panic("a curve has one unknown") }
      straight(one(), zero())
    }
    :greatest(branches) => merge_all(branches.map(branch => Curve.of(branch, unknown)), :maximum)
  }
}

fn straight(slope: Integer, intercept: Integer) -> Curve {
  claim every x: Fraction { result.height(x) == Line { slope, intercept }.at(x) }

  Curve { pieces: [Piece { start: Ratio.whole(0), line: Line { slope, intercept } }] }
}

fn Curve.times(self, factor: Integer) -> Curve {
  claim every x: Fraction { result.height(x) == factor.value() * @height(x) }

  pieces = @pieces.map(piece => Piece { ..piece, line: piece.line.times(factor) })
  proof scaling_keeps_shape(@pieces, pieces, factor.value())
  Curve { pieces }
}

type Merge = sum | maximum

// Merging by halves takes n log n steps for a row of n limits.
fn merge_all(curves: [Curve], how: Merge) -> Curve {
  claim terminates
  claim every x: Fraction {
    if x.top >= 0 and how == :sum { result.height(x) == curves.sum(curve => curve.height(x)) }
  }

  claim every x: Fraction {
    if x.top >= 0 and how == :maximum {
      (every curve in curves { curve.height(x) <= result.height(x) })
        and if curves.is_empty() {
          result.height(x) == 0
        } else {
          any curve in curves { curve.height(x) == result.height(x) }
        }
    }
  }

  if curves.size <= 1 { return curves.first() else straight(zero(), zero()) }
  middle = curves.size / 2

  // allow(deep-input): each call halves the list.
  merge(merge_all(curves[..middle], how), merge_all(curves[middle..], how), how)
}

// Walks along both curves, stopping wherever either of them bends.
fn merge(a: Curve, b: Curve, how: Merge) -> Curve {
  claim every x: Fraction {
    if x.top >= 0 { result.height(x) == merged_height(a, b, how, x) }
  }

  var pieces = List<Piece>(), start = Ratio.whole(0), in_a = 0, in_b = 0
  loop {
    decreases a.pieces.size + b.pieces.size - in_a - in_b
    invariant a.is_on(in_a, start) and b.is_on(in_b, start)

    // The pieces so far run from 0 to `start`, and have the merged height all along.
    invariant is_in_order(pieces, start)
    invariant every x: Fraction { reaches(pieces, start, x, merged_height(a, b, how, x)) }

    end_a = a.end_of(in_a)
    end_b = b.end_of(in_b)
    order = compare_ends(end_a, end_b)
    span = Span { from: start, to: if order <= 0 { end_a } else { end_b } }
    left = a.pieces[in_a].line
    right = b.pieces[in_b].line
    prove is_before(span.from, span.to)
    prove every x: Fraction {
      if span.holds(x) { left.at(x) == a.height(x) and right.at(x) == b.height(x) }
    } by {
      on_piece(a, in_a, span, x)
      on_piece(b, in_b, span, x)
    }

    match how {
      :sum => extend(edit pieces, span, left.plus(right))
      :maximum => extend_by_higher(edit pieces, span, left, right)
    }

    prove every x: Fraction { reaches(pieces, span.to, x, merged_height(a, b, how, x)) }
    start = span.to else {
      prove every x: Fraction {
        reaches(pieces, none, x, height_of(pieces, x))
          and if x.top >= 0 { height_of(pieces, x) == merged_height(a, b, how, x) }
      } by {
        reached_height(pieces, x, merged_height(a, b, how, x))
      }

      return Curve { pieces }
    }

    if order <= 0 { in_a += 1 }
    if order >= 0 { in_b += 1 }
  }
}

// Returns -1, 0 or 1. No end at all comes after every other.
fn compare_ends(a: Ratio?, b: Ratio?) -> Int {
  claim (result < 0) == (a is some(end) and is_before(end, b))
  claim (result > 0) == (b is some(end) and is_before(end, a))

  left = a else return if b is none { 0 } else { 1 }
  right = b else return -1
  left.compare(right)
}

fn extend(edit pieces: List<Piece>, span: Span, line: Line) {
  proved require is_in_order(pieces, span.from) and is_before(span.from, span.to)

  claim is_in_order(pieces, span.to)
  claim every x: Fraction, y: Height {
    if reaches(old pieces, span.from, x, y.steps) and (not span.holds(x) or line.at(x) == y.steps) {
      reaches(pieces, span.to, x, y.steps)
    }
  }

  if pieces.last()?.line != line { pieces.push(Piece { start: span.from, line }) }
}

fn extend_by_higher(edit pieces: List<Piece>, span: Span, a: Line, b: Line) {
  proved require is_in_order(pieces, span.from) and is_before(span.from, span.to)

  claim is_in_order(pieces, span.to)
  claim every x: Fraction, y: Height {
    if reaches(old pieces, span.from, x, y.steps)
        and (not span.holds(x) or max(a.at(x), b.at(x)) == y.steps) {
      reaches(pieces, span.to, x, y.steps)
    }
  }

  (gentle, steep) = if a.slope.compare(b.slope) <= 0 { (a, b) } else { (b, a) }
  lead = steep.plus(gentle.times(Integer.from_int(-1)))

  // The gentler line is higher until they cross, and the steeper one is from there on.
  overtaken = lead.nonnegative_part(span) else return extend(edit pieces, span, gentle)
  if overtaken.from.compare(span.from) == 0 { return extend(edit pieces, span, steep) }
  if compare_ends(overtaken.from, span.to) == 0 { return extend(edit pieces, span, gentle) }
  extend(edit pieces, Span { ..span, to: overtaken.from }, gentle)
  extend(edit pieces, Span { ..span, from: overtaken.from }, steep)
}

fn Curve.end_of(self, at: Int) -> Ratio? { @pieces.get(at + 1)?.start }

// Returns everywhere that the curve is at least 0, in order, as spans that don't touch.
pub fn Curve.nonnegative_spans(self) -> List<Span> {
  claim are_apart(result)
  claim every x: Fraction {
    (any span in result { span.holds(x) }) == (x.top >= 0 and @height(x) >= 0)
  }

  var spans = List<Span>()
  for at in 0..@pieces.size {
    invariant if at < @pieces.size and spans.last() is some(last) {
      not is_before(@pieces[at].start, last.to)
    }

    invariant every x: Fraction {
      (any span in spans { span.holds(x) })
        == (@height(x) >= 0 and any done in 0..at { covers(@pieces, none, done, x) })
    }

    add_span(edit spans, @nonnegative_part(at) else continue)
  }

  prove every x: Fraction {
    (x.top >= 0) == any at in 0..@pieces.size { covers(@pieces, none, at, x) }
  } by {
    covers_from_zero(@pieces, x)
  }

  spans
}

// Returns the part of one piece where the curve is at least 0.
fn Curve.nonnegative_part(self, at: Int) -> Span? {
  require 0 <= at < @pieces.size

  claim every x: Fraction {
    (result is some(part) and part.holds(x)) == (covers(@pieces, none, at, x) and @height(x) >= 0)
  }

  claim if result is some(part) {
    part.holds(exactly(part.from))
      and (part.from == @pieces[at].start or @pieces[at].line.at(exactly(part.from)) == 0)
      and exactly(part.from).top >= 0
      and (at + 1 == @pieces.size or not is_before(@pieces[at + 1].start, part.to))
  }

  @pieces[at].line.nonnegative_part(Span { from: @pieces[at].start, to: @end_of(at) })
}

// Joins the span to the last one if they touch.
fn add_span(edit spans: List<Span>, span: Span) {
  proved require are_apart(spans) and are_apart([span])
  proved require if spans.last() is some(last) { not is_before(span.from, last.to) }

  claim are_apart(spans) and spans.last() is some(last) and last.to == span.to
  claim every x: Fraction {
    (any each in spans { each.holds(x) })
      == (span.holds(x) or any each in old spans { each.holds(x) })
  }

  if edit spans.last() is some(last) and compare_ends(last.to, span.from) == 0 {
    last.to = span.to
  } else {
    spans.push(span)
  }
}

// Returns the first place where the curve is at least 0. If it never is, this returns the first
// place where it comes closest.
pub fn Curve.first_approach(self) -> Ratio {
  claim @is_first_approach(exactly(result))

  for at in 0..@pieces.size {
    // No earlier piece reached 0, so the first place that does is on this one or a later one.
    invariant @is_negative_on(at)

    if @nonnegative_part(at) is some(span) {
      proof first_root(self, at, span)
      return span.from
    }
  }

  // The last piece can't be rising, so the peak is at the start of some piece.
  var peak = 0
  for at, piece in @pieces {
    invariant @is_first_peak(peak, at)

    height = piece.height()
    highest = @pieces[peak].height()
    proof order_of_same(exactly(height), exactly(highest), piece.level(), @pieces[peak].level())
    if height.compare(highest) > 0 { peak = at }
  }

  proof peak_is_closest(self, peak)
  @pieces[peak].start
}

fn Piece.height(self) -> Ratio {
  claim exactly(result).is_same(@level())

  top = @line.slope.mul(@start.numerator).add(@line.intercept.mul(@start.denominator))
  quotient(top, @start.denominator)
}

fn Line.plus(self, other: Line) -> Line {
  claim every x: Fraction { result.at(x) == @at(x) + other.at(x) }

  Line { slope: @slope.add(other.slope), intercept: @intercept.add(other.intercept) }
}

fn Line.times(self, factor: Integer) -> Line {
  claim every x: Fraction { result.at(x) == factor.value() * @at(x) }

  Line { slope: @slope.mul(factor), intercept: @intercept.mul(factor) }
}

// Returns the part of the span where the line is at least 0.
fn Line.nonnegative_part(self, span: Span) -> Span? {
  claim every x: Fraction {
    (result is some(part) and part.holds(x)) == (span.holds(x) and @at(x) >= 0)
  }

  claim if result is some(part) and span.holds(exactly(span.from)) {
    part.holds(exactly(part.from)) and (span.to is not some(end) or not is_before(end, part.to))
  }

  claim if result is some(part) { part.from == span.from or @at(exactly(part.from)) == 0 }

  if @slope.is_zero() {
    return if is_negative(@intercept) { none } else { span }
  }

  root = quotient(@intercept.neg(), @slope)
  is_falling = is_negative(@slope)
  prove every x: Fraction {
    (@at(x) >= 0)
      == if is_falling { x.is_at_most(exactly(root)) } else { exactly(root).is_at_most(x) }
  } by {
    sign_beside_root(self, exactly(root), x)
  }

  if span.has(root) {
    return if is_falling { Span { ..span, to: root } } else { Span { ..span, from: root } }
  }

  is_root_later = span.from.compare(root) < 0
  if is_root_later == is_falling { span } else { none }
}
