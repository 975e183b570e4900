// Lengths that mix fixed units, shares of an unknown container, limits, stretch and shrink.

pub module

part rows, stretching, shrinking, vocabulary
part proofs/lengths, proofs/rows, proofs/stretching, proofs/shrinking, proofs/turns

import big { Integer }
import ./curve { Curve, approach_at_same_place, are_apart, place_of }
import ./formula { Atom, Formula, units_in }
import ./fractions {
  Fraction, difference_in_steps, difference_of_differences, difference_of_sums, exactly,
  held_in_steps, limits_of_same, minus_of_same, multiples_of_same, order_in_steps, order_less_same,
  order_of_remainders, order_of_same, plus_of_same, same_bottom, sameness_carries,
  sign_of_difference, sum_regroups, whole,
}
import ./integers { Positive, divide_exactly, gcd, one }
import ./meaning { World, fraction, value }
import ./placement { resimplified, with_container }
import ./printing
import ./ranks { Ranks, outranks }
import ./ratio
import ./search/maximum { thorough_max }
import ./sizes as known { common_denominator, has_only_units, only_flex }
import ./substitution { substitute }
import ./units
import ./unknowns { has_no_new_unknowns, is_supplied, is_worked_out, mentions, others_are_ignored }
import ./worlds { world_squeezed, world_with, world_within }

pub type Ratio = ratio.Ratio
pub trait Amount = ratio.Amount
pub type Unit = units.Unit
pub type Sizes = known.Sizes
pub type BadSize = known.BadSize
pub type Span = curve.Span

// The units whose sizes a call needed and wasn't given.
pub data Missing { units: List<Unit> }

Missing is Shown {
  fn text(self) -> Text {
    "no size was given for {@units.map(each => "{each}").join(", ")}"
  }
}

// A length is always simplified, and `==` compares those simplified forms. All of its stretch has
// the same rank, since lower ranks have been overridden. `rank` is none if it never had any. The
// same goes for its shrink and `shrink_rank`.
pub type Length {
  formula: Formula,
  denominator: Positive,
  pub readonly rank: Int? = none,
  pub readonly shrink_rank: Int? = none,
}

fn Length.ranks(self) -> Ranks { Ranks { stretch: @rank, shrink: @shrink_rank } }

Length is Equal

Length is Shown {
  fn text(self) -> Text {
    printing.length_text(@formula, ratio.quotient(one(), @denominator), @ranks())
  }
}

pub fn points(amount: any Amount) -> Length {
  claim result.is_fixed_at(amount.to_ratio(), 1, 1)

  amount_of(:point, amount.to_ratio())
}

pub fn picas(amount: any Amount) -> Length {
  claim result.is_fixed_at(amount.to_ratio(), 12, 1)

  points(amount).times(12)
}

pub fn inches(amount: any Amount) -> Length {
  claim result.is_fixed_at(amount.to_ratio(), 72, 1)

  points(amount).times(72)
}

pub fn millimeters(amount: any Amount) -> Length {
  claim result.is_fixed_at(amount.to_ratio(), 720, 254)

  inches(amount).part(10, 254)
}

pub fn centimeters(amount: any Amount) -> Length {
  claim result.is_fixed_at(amount.to_ratio(), 7200, 254)

  millimeters(amount).times(10)
}

// A share of the container, so `percent(50)` is half of it.
pub fn percent(amount: any Amount) -> Length {
  claim result.has_at_most(:container)
  claim result.is_rigid()
  claim every world: World {
    result.size(world).is_same(exactly(amount.to_ratio()).part(world.size_of(:container), 100))
  }

  unit(amount, :container).part(1, 100)
}

// An amount of a unit whose size will be supplied later, as in `unit(2, :named("em"))`.
pub fn unit(amount: any Amount, kind: Unit) -> Length {
  claim result.has_at_most(kind)
  claim result.is_rigid()
  claim every world: World {
    result.size(world).is_same(whole(world.size_of(kind)).times(amount.to_ratio()))
  }

  amount_of(:unit(kind), amount.to_ratio())
}

// A length of 0 points that can grow. Stretches of the same rank grow in proportion to their
// amounts, and one doesn't grow at all beside a higher rank. An amount of 0 is no stretch, and has
// no rank.
pub fn stretch(amount: any Amount, rank: Int = 1) -> Length {
  claim result.has_no_units() and result.shrink_rank is none
  claim result.rank == if amount.to_ratio().numerator.value() == 0 { none } else { some(rank) }
  claim every world: World {
    result.size(world).is_same(whole(world.growth).times(amount.to_ratio()))
  }

  Length { ..amount_of(:stretch, Ratio.whole(1)), rank }.times(amount)
}

// A length of 0 points that can get shorter. At a squeeze of s points, it's `amount` times s
// shorter. Amounts and ranks work as they do for stretch.
pub fn shrink(amount: any Amount, rank: Int = 1) -> Length {
  claim result.has_no_units() and result.rank is none
  claim result.shrink_rank
    == if amount.to_ratio().numerator.value() == 0 { none } else { some(rank) }
  claim every world: World {
    result.size(world).is_same(whole(-world.squeeze).times(amount.to_ratio()))
  }

  Length { ..amount_of(:squeeze, Ratio.whole(-1)), shrink_rank: rank }.times(amount)
}

fn amount_of(atom: Atom, amount: Ratio) -> Length {
  Length { formula: Formula.of(atom, amount.numerator), denominator: amount.denominator }
}

pub fn Length.plus(self, other: Length) -> Length {
  claim result.is_made_from([self, other])
  claim result.has_higher_ranks_of(self, other)
  claim every world: World {
    result.size(world).is_same(@size_beside(other, world).plus(other.size_beside(self, world)))
  }

  pair = aligned(self, other)
  reduced(pair.left.plus(pair.right), pair.denominator, pair.ranks)
}

pub fn Length.minus(self, other: Length) -> Length {
  claim result.is_made_from([self, other])
  claim result.has_higher_ranks_of(self, other)
  claim every world: World {
    result.size(world).is_same(@size_beside(other, world).minus(other.size_beside(self, world)))
  }

  @plus(other.negated())
}

pub fn Length.times(self, factor: any Amount) -> Length {
  claim result.is_made_from([self])
  claim result.ranks() == if factor.to_ratio().numerator.value() == 0 { Ranks {} } else { @ranks() }
  claim every world: World {
    result.size(world).is_same(@size(world).times(factor.to_ratio()))
  }

  @scaled(factor.to_ratio())
}

fn Length.part(self, top: Int, bottom: Int) -> Length {
  require top > 0, bottom > 0

  claim result.is_made_from([self])
  claim result.ranks() == @ranks()
  claim every world: World { result.size(world).is_same(@size(world).part(top, bottom)) }

  @scaled(Ratio(top, bottom))
}

fn Length.scaled(self, factor: Ratio) -> Length {
  claim result.is_made_from([self])
  claim result.ranks() == if factor.numerator.value() == 0 { Ranks {} } else { @ranks() }
  claim every world: World { result.size(world).is_same(@size(world).times(factor)) }

  ranks = if factor.is_zero() { Ranks {} } else { @ranks() }
  reduced(@formula.times(factor.numerator), @denominator.mul(factor.denominator), ranks)
}

// The longer of two lengths, so `length.max(points(100))` is at least 100 points.
pub fn Length.max(self, other: Length) -> Length {
  claim result.is_made_from([self, other])
  claim result.has_higher_ranks_of(self, other)
  claim every world: World {
    result.size(world).is_same(@size_beside(other, world).max(other.size_beside(self, world)))
  }

  pair = aligned(self, other)
  formula = thorough_max(pair.left, pair.right)
  length = reduced(formula, pair.denominator, pair.ranks)
  prove every world: World {
    length.size(world).is_same(@size_beside(other, world).max(other.size_beside(self, world)))
  } by {
    ours = @size_beside(other, world)
    theirs = other.size_beside(self, world)
    limits_of_same(
      fraction(pair.left, pair.denominator, world),
      fraction(pair.right, pair.denominator, world),
      ours,
      theirs,
    )
  }

  length
}

// The shorter of two lengths, so `length.min(points(300))` is at most 300 points.
pub fn Length.min(self, other: Length) -> Length {
  claim result.is_made_from([self, other])
  claim result.has_higher_ranks_of(self, other)
  claim every world: World {
    result.size(world).is_same(@size_beside(other, world).min(other.size_beside(self, world)))
  }

  @negated().max(other.negated()).negated()
}

fn Length.negated(self) -> Length {
  claim result.denominator == @denominator and result.ranks() == @ranks()
  claim every world: World { value(result.formula, world) == -value(@formula, world) }
  claim result.is_made_from([self])

  Length {
    formula: @formula.times(Integer.from_int(-1)),
    denominator: copy @denominator,
    rank: @rank,
    shrink_rank: @shrink_rank,
  }
}

// Gives the same length as repeated `plus`, but is faster for a long list.
pub fn sum(lengths: [Length]) -> Length {
  // allow(deep-input): each call halves the list.
  claim terminates
  claim result.is_made_from(lengths)
  claim are_top_ranks(result.ranks(), lengths)
  claim every world: World {
    result.size(world).is_same(total_size(lengths, result.ranks(), world))
  }

  if lengths.size <= 1 { return lengths.first() else points(0) }
  middle = lengths.size / 2
  left = sum(lengths[..middle])
  right = sum(lengths[middle..])
  both = left.plus(right)
  prove every world: World {
    both.size(world).is_same(total_size(lengths, both.ranks(), world))
  } by {
    // Each half was added up under its own top ranks, which the other half may override.
    part_of_sum(lengths[..middle], left, both.ranks(), world)
    part_of_sum(lengths[middle..], right, both.ranks(), world)
    halves_add_up(
      lengths,
      middle,
      both.ranks(),
      world,
      left.size_under(both.ranks(), world),
      right.size_under(both.ranks(), world),
      both.size(world),
    )
  }

  both
}

// Replaces the units that have a size, and simplifies what's left. Other sizes are ignored.
pub fn Length.supply(self, sizes: Sizes) -> Length {
  claim result.ranks() == @ranks()
  claim result.is_left_of(self, sizes) and is_worked_out(result.formula)
  claim every world: World, later: World {
    if world.is_split_into(sizes, later) { result.size(later).is_same(@size(world)) }
  }

  reduced(substitute(@formula, sizes), @denominator.mul(common_denominator(sizes)), @ranks())
}

// Supplying two sets of sizes in turn gives the same size and ranks as supplying them together.
// That the two lengths are also `==` is only tested.
pub proof fn supplying_in_turn(length: Length, first: Sizes, second: Sizes, both: Sizes) {
  require has_only_units(first), has_only_units(second)
  require every kind: Unit {
    both.get(kind) == (first.get(kind) else second.get(kind))
      and (second.get(kind) is none or second.get(kind) == both.get(kind))
  }

  claim if length.supply(first) returns halfway
      and halfway.supply(second) returns in_turn
      and length.supply(both) returns together {
    in_turn.ranks() == together.ranks()
      and (every kind: Unit {
        both.get(kind) is none or not (in_turn.has_unit(kind) or together.has_unit(kind))
      })
      and every world: World {
        if world.agrees_with(both) { in_turn.size(world).is_same(together.size(world)) }
      }
  }

  if length.supply(first) returns halfway
      and halfway.supply(second) returns in_turn
      and length.supply(both) returns together {
    prove every world: World {
      if world.agrees_with(both) { in_turn.size(world).is_same(together.size(world)) }
    } by {
      prove world.agrees_with(first) and world.agrees_with(second)
      sameness_carries(in_turn.size(world), halfway.size(world), length.size(world))
      sameness_carries(in_turn.size(world), length.size(world), together.size(world))
    }
  }
}

// Returns this length with its shares taken of the parent's natural size, or of 0pt where that's
// negative. Any share in the result is of the parent's own container.
pub fn Length.placed_in(self, parent: Length) -> Length {
  claim result.ranks() == @ranks()
  claim @has_unit(:container) or identical(result, self)
  claim every kind: Unit {
    if result.has_unit(kind) {
      parent.has_unit(kind) or (kind != :container and @has_unit(kind))
    }
  }

  claim every world: World, inner: World {
    if world.surrounds(inner, parent.room_in(world)) { result.size(world).is_same(@size(inner)) }
  }

  if not @formula.has(:unit(:container)) {
    prove every world: World, inner: World {
      if world.differs_only_in_container(inner) { @size(world) == @size(inner) }
    } by {
      others_are_ignored(@formula, world, inner)
    }

    return self
  }

  width = parent.as_container()
  formula = with_container(@formula, width.formula, width.denominator)
  placed = reduced(formula, @denominator.mul(width.denominator), @ranks())
  prove every world: World, inner: World {
    if world.surrounds(inner, parent.room_in(world)) { placed.size(world).is_same(@size(inner)) }
  } by {
    sameness_carries(whole(inner.size_of(:container)), parent.room_in(world), width.size(world))
  }

  placed
}

// A child was simplified for containers that aren't negative, so max(50%, 0pt) is already just 50%.
// A negative one would take it past its limit.
fn Length.as_container(self) -> Length {
  claim every kind: Unit {
    if result.has_unit(kind) { @has_unit(kind) }
  }

  claim every world: World { result.size(world).is_same(@room_in(world)) }

  natural = @natural()
  simpler = reduced(resimplified(natural.formula, @formula), natural.denominator, Ranks {})
  prove every world: World { simpler.size(world).is_same(@size(world.at_rest())) } by {
    sameness_carries(simpler.size(world), natural.size(world), @size(world.at_rest()))
  }

  simpler.max(points(0))
}

// Resolving a placed length gives the same as resolving the parent, and then the child with that
// width, or 0pt, as its container.
pub proof fn resolving_in_turn(child: Length, parent: Length, outer: Sizes, inner: Sizes) {
  require has_only_units(outer), has_only_units(inner)
  require every kind: Unit { kind == :container or inner.get(kind) == outer.get(kind) }

  claim if parent.resolve(outer) returns width
      and inner.get(:container) is some(room)
      and exactly(room).is_same(exactly(width).max(whole(0)))
      and child.resolve(inner) returns in_turn
      and child.placed_in(parent) returns placed
      and placed.resolve(outer) returns at_once {
    exactly(at_once).is_same(exactly(in_turn))
  }

  if parent.resolve(outer) returns width
      and inner.get(:container) is some(room)
      and exactly(room).is_same(exactly(width).max(whole(0)))
      and child.resolve(inner) returns in_turn
      and child.placed_in(parent) returns placed
      and placed.resolve(outer) returns at_once {
    // Growing by `room` gives a world whose steps are fine enough to measure it.
    grown = world_with(outer, room)
    world = grown.at_rest()
    within = world_within(world, grown.growth)
    prove world.agrees_with(outer)
    prove within.agrees_with(inner)
    held_in_steps(parent.size(world), exactly(width), exactly(room), world.point)
    sameness_carries(whole(grown.growth), world.steps_in(room), parent.room_in(world))
    sameness_carries(world.steps_in(at_once), placed.size(world), child.size(within))
    sameness_carries(world.steps_in(at_once), child.size(within), world.steps_in(in_turn))
    multiples_of_same(exactly(at_once), exactly(in_turn), world.point)
  }
}

// Returns the length as it is before it stretches or shrinks.
pub fn Length.natural(self) -> Length {
  claim result.is_rigid_part_of(self)
  claim every world: World { result.size(world).is_same(@size(world.at_rest())) }

  @grown(Ratio.whole(0))
}

// Returns the length once a stretch of amount 1 has grown to so many points. It doesn't shrink.
pub fn Length.grown(self, growth: Ratio) -> Length {
  require not growth.is_negative()

  claim result.is_rigid_part_of(self)
  claim every world: World, later: World {
    if world.has_grown(growth) and identical(later.at_rest(), world.at_rest()) {
      result.size(later).is_same(@size(world))
    }
  }

  @settled(growth, Ratio.whole(0))
}

// Returns the length once a shrink of amount 1 is so many points shorter, which may be below 0pt.
// It doesn't stretch.
pub fn Length.squeezed(self, squeeze: Ratio) -> Length {
  require not squeeze.is_negative()

  claim result.is_rigid_part_of(self)
  claim every world: World, later: World {
    if world.is_squeezed(squeeze) and identical(later.at_rest(), world.at_rest()) {
      result.size(later).is_same(@size(world))
    }
  }

  @settled(Ratio.whole(0), squeeze)
}

// Puts in a growth, a squeeze or both. Stretch or shrink that's given neither is left as it is.
fn Length.settled(self, take growth: Ratio? = none, take squeeze: Ratio? = none) -> Length {
  if growth is none and squeeze is none { return self }
  rank = if growth is none { @rank } else { none }
  shrink_rank = if squeeze is none { @shrink_rank } else { none }
  Length { ..@supply(only_flex(growth, squeeze)), rank, shrink_rank }
}

// Lists the units that are still in the length, with the container first and then names in order.
pub fn Length.needs(self) -> List<Unit> {
  claim every kind: Unit { result.has(kind) == @has_unit(kind) }

  // A unit that isn't listed can't change the size.
  claim every a: World, b: World {
    if a.point == b.point
        and a.growth == b.growth
        and a.squeeze == b.squeeze
        and every kind in result { a.size_of(kind) == b.size_of(kind) } {
      @size(a) == @size(b)
    }
  } by {
    others_are_ignored(@formula, a, b)
  }

  units_in([@formula])
}

// Returns the natural length in points.
pub fn Length.resolve(self, sizes: Sizes) -> Ratio fails Missing {
  claim if @is_covered_by(sizes) { succeeds }
  claim if fails Missing(missing) { missing.is_lacked_by([self], sizes) }
  claim if succeeds {
    every world: World {
      if world.growth == 0 and world.squeeze == 0 and world.is_split_into(sizes, world) {
        @size(world).is_same(world.steps_in(result))
      }
    }
  }

  supplied = @supply(sizes)
  rest = supplied.natural()
  fixed = rest.formula.fixed_points() else fail Missing { units: rest.needs() }
  size = ratio.quotient(fixed, rest.denominator)
  prove every world: World {
    if world.growth == 0 and world.squeeze == 0 and world.is_split_into(sizes, world) {
      @size(world).is_same(world.steps_in(size))
    }
  } by {
    sameness_carries(@size(world), supplied.size(world), rest.size(world))
    sameness_carries(@size(world), rest.size(world), world.steps_in(size))
  }

  size
}

// Returns the container sizes at which this is no longer than `outer`, in order, as spans that
// don't touch. Both have their natural sizes. Other units have to be supplied first, unless they
// cancel.
pub fn Length.fit_spans(self, outer: Length) -> List<Span> fails Missing {
  claim if succeeds { are_apart(result) }
  claim if succeeds {
    every world: World {
      (any span in result { span.holds(place_of(:unit(:container), world)) })
        == @size(world.at_rest()).is_at_most(outer.size(world.at_rest()))
    }
  }

  claim if every kind: Unit {
    kind == :container or not (@has_unit(kind) or outer.has_unit(kind))
  } {
    succeeds
  }

  claim if fails Missing(missing) {
    missing.is_lacked_by([self, outer], Sizes()) and not missing.units.has(:container)
  }

  ours = @natural()
  theirs = outer.natural()
  room = theirs.minus(ours)
  prove every world: World {
    (value(room.formula, world) >= 0)
      == @size(world.at_rest()).is_at_most(outer.size(world.at_rest()))
  } by {
    sign_of_difference(room.size(world), theirs.size(world), ours.size(world))
  }

  others = room.needs().filter(each => each != :container)
  if not others.is_empty() { fail Missing { units: others } }
  Curve.of(room.formula, :unit(:container)).nonnegative_spans()
}

// Returns each length in points, once the row has stretched to fill the container. Only the row's
// highest rank stretches. If limits keep the row from filling the container, it grows as far as it
// can.
//
// A row that's too long shrinks instead. Each rank gives all that it can before the next one down
// gives anything, and no width goes below 0pt. The row may still be too long after that.
pub fn lay_out(row: [Length], sizes: Sizes) -> List<Ratio> fails Missing {
  claim if succeeds and has_to_shrink(row, sizes) { is_shrunk(row, sizes, result) }
  claim if succeeds and not has_to_shrink(row, sizes) {
    any growth: Ratio {
      is_laid_out(row, sizes, Ranks { stretch: top_rank(row) }, growth, result)
    }
  }

  claim if sizes.get(:container) is not none
      and every length in row { length.is_covered_by(sizes) } {
    succeeds
  }

  claim if fails Missing(missing) {
    not missing.units.is_empty() and every kind in missing.units {
      sizes.get(kind) is none
        and (kind == :container or any length in row { length.has_unit(kind) })
    }
  }

  // Stretching never takes a row past its container.
  claim if succeeds and not has_to_shrink(row, sizes) and sizes.get(:container) is some(room) {
    added_up(result).is_at_most(exactly(room)) or are_natural(row, sizes, result)
  }

  // Shrinking never leaves room to spare, or takes a width from positive to negative.
  claim if succeeds and has_to_shrink(row, sizes) {
    fills_container(sizes, result)
      and every at, width in result { at < row.size and row[at].keeps_floor(sizes, width) }
  }

  // Neither takes a length past a limit of its own.
  claim if succeeds and has_only_units(sizes) {
    every at, width in result { at < row.size and row[at].allows(sizes, width) }
  }

  measured = measure(row, sizes)
  if excess_to_shrink(row, sizes, measured) is some(excess) {
    shrunk(row, sizes, excess)
  } else {
    stretched(row, sizes, measured)
  }
}

// Two lengths, with one denominator and the same ranks.
data Pair { left: Formula, right: Formula, denominator: Positive, ranks: Ranks }

fn aligned(a: Length, b: Length) -> Pair {
  claim every unknown: Atom {
    if mentions(result.left, unknown) or mentions(result.right, unknown) {
      mentions(a.formula, unknown) or mentions(b.formula, unknown)
    }
  }

  claim every world: World {
    fraction(result.left, result.denominator, world).is_same(a.size_beside(b, world))
      and fraction(result.right, result.denominator, world).is_same(b.size_beside(a, world))
  }

  ranks = a.ranks().higher(b.ranks())
  left = a.under(ranks)
  right = b.under(ranks)
  prove every world: World {
    left.size(world).is_same(a.size_beside(b, world))
      and right.size(world).is_same(b.size_beside(a, world))
  }

  Pair {
    left: left.formula.times(right.denominator),
    right: right.formula.times(left.denominator),
    denominator: left.denominator.mul(right.denominator),
    ranks,
  }
}

// Takes away any stretch or shrink that these ranks override.
fn Length.under(self, ranks: Ranks) -> Length {
  claim has_no_new_unknowns(result.formula, @formula)
  claim every world: World { result.size(world).is_same(@size_under(ranks, world)) }

  @settled(
    growth: zero_if_overridden(@rank, by: ranks.stretch),
    squeeze: zero_if_overridden(@shrink_rank, by: ranks.shrink),
  )
}

// The growth or squeeze that a rank is held at beside another, or none if it's free to move.
fn zero_if_overridden(rank: Int?, by: Int?) -> Ratio? {
  if outranks(by, rank) { Ratio.whole(0) } else { none }
}

// Puts a length in lowest terms.
fn reduced(formula: Formula, denominator: Positive, ranks: Ranks) -> Length {
  claim result.ranks() == ranks
  claim if is_worked_out(formula) { is_worked_out(result.formula) }
  claim every unknown: Atom {
    mentions(result.formula, unknown) == mentions(formula, unknown)
  }

  claim every world: World {
    result.size(world).is_same(fraction(formula, denominator, world))
  }

  factor: Positive = gcd(formula.common_factor(), denominator)
  Length {
    formula: formula.divided_by(factor),
    denominator: divide_exactly(denominator, factor),
    rank: ranks.stretch,
    shrink_rank: ranks.shrink,
  }
}
