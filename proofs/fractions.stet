// Every lemma about plain fractions. Look here before writing another.

part of fractions

// A fraction can stand in for one that's the same, but in other terms.

pub proof fn sameness_carries(a: Fraction, b: Fraction, c: Fraction) {
  require a.is_same(b), b.is_same(c)

  claim a.is_same(c)
}

pub proof fn plus_of_same(a: Fraction, b: Fraction, like_a: Fraction, like_b: Fraction) {
  require a.is_same(like_a), b.is_same(like_b)

  claim a.plus(b).is_same(like_a.plus(like_b))
}

pub proof fn minus_of_same(
  difference: Fraction,
  a: Fraction,
  b: Fraction,
  like_a: Fraction,
  like_b: Fraction,
) {
  require difference.is_same(a.minus(b)), a.is_same(like_a), b.is_same(like_b)

  claim difference.is_same(like_a.minus(like_b))
}

pub proof fn limits_of_same(a: Fraction, b: Fraction, like_a: Fraction, like_b: Fraction) {
  require a.is_same(like_a), b.is_same(like_b)

  claim a.max(b).is_same(like_a.max(like_b)) and a.min(b).is_same(like_a.min(like_b))
}

pub proof fn order_of_same(a: Fraction, b: Fraction, like_a: Fraction, like_b: Fraction) {
  require a.is_same(like_a), b.is_same(like_b)

  claim a.is_at_most(b) == like_a.is_at_most(like_b)
    and b.is_at_most(a) == like_b.is_at_most(like_a)
}

pub proof fn multiples_of_same(a: Fraction, b: Fraction, factor: Int) {
  require factor > 0

  claim a.part(factor, 1).is_same(b.part(factor, 1)) == a.is_same(b)
}

// These are about order.

pub proof fn order_carries(a: Fraction, b: Fraction, c: Fraction) {
  about a.is_at_most(b), b.is_at_most(c)

  claim if a.is_at_most(b) and b.is_at_most(c) { a.is_at_most(c) }
  claim if a.is_at_most(b) and b.is_at_most(c) and c.is_at_most(a) {
    b.is_at_most(a) and c.is_at_most(b)
  }
}

pub proof fn same_bottom(a: Fraction, b: Fraction) {
  require a.bottom == b.bottom

  claim a.is_at_most(b) == (a.top <= b.top) and b.is_at_most(a) == (b.top <= a.top)
}

pub proof fn sign_of_difference(difference: Fraction, a: Fraction, b: Fraction) {
  require difference.is_same(a.minus(b))

  claim (difference.top >= 0) == b.is_at_most(a) and (difference.top <= 0) == a.is_at_most(b)
}

proof fn order_of_multiples(a: Fraction, b: Fraction, factor: Int) {
  require factor > 0

  claim a.part(factor, 1).is_at_most(b.part(factor, 1)) == a.is_at_most(b)
}

proof fn order_of_minus(a: Fraction, b: Fraction, c: Fraction) {
  claim a.minus(c).is_at_most(b.minus(c)) == a.is_at_most(b)
  claim c.minus(b).is_at_most(c.minus(a)) == a.is_at_most(b)
}

// Taking the same amount from two numbers leaves them in the same order.
pub proof fn order_less_same(
  a: Fraction,
  b: Fraction,
  taken: Fraction,
  less_a: Fraction,
  less_b: Fraction,
) {
  require less_a.is_same(a.minus(taken)), less_b.is_same(b.minus(taken))

  claim less_a.is_at_most(less_b) == a.is_at_most(b)
    and less_b.is_at_most(less_a) == b.is_at_most(a)

  order_of_same(less_a, less_b, a.minus(taken), b.minus(taken))
  order_of_minus(a, b, taken)
  order_of_minus(b, a, taken)
}

// The more that's taken from a number, the less is left, whatever that's measured from.
pub proof fn order_of_remainders(
  start: Fraction,
  origin: Fraction,
  taken_a: Fraction,
  taken_b: Fraction,
  a: Fraction,
  b: Fraction,
) {
  require start.minus(taken_a).is_same(a.minus(origin)),
    start.minus(taken_b).is_same(b.minus(origin))

  claim a.is_at_most(b) == taken_b.is_at_most(taken_a)
    and b.is_at_most(a) == taken_a.is_at_most(taken_b)

  order_less_same(a, b, origin, start.minus(taken_a), start.minus(taken_b))
  order_of_minus(taken_a, taken_b, start)
  order_of_minus(taken_b, taken_a, start)
}

// These rearrange sums and differences.

pub proof fn sum_regroups(
  total: Fraction,
  others: Fraction,
  own: Fraction,
  more: Fraction,
  like_more: Fraction,
) {
  require total.is_same(others.plus(own)), more.is_same(like_more)

  claim total.plus(more).is_same(others.plus(own.plus(like_more)))
  claim total.plus(more).is_same(others.plus(like_more).plus(own))
}

// What two sums have in common cancels in their difference.
pub proof fn difference_of_sums(
  a: Fraction,
  b: Fraction,
  common: Fraction,
  only_a: Fraction,
  only_b: Fraction,
  gap: Fraction,
) {
  require a.is_same(common.plus(only_a)),
    b.is_same(common.plus(only_b)),
    gap.is_same(only_b.minus(only_a))

  claim gap.is_same(b.minus(a))

  minus_of_same(b.minus(a), b, a, common.plus(only_b), common.plus(only_a))
  prove common.plus(only_b).minus(common.plus(only_a)).is_same(only_b.minus(only_a))
  sameness_carries(b.minus(a), common.plus(only_b).minus(common.plus(only_a)), only_b.minus(only_a))
  sameness_carries(gap, only_b.minus(only_a), b.minus(a))
}

// Taking a - b from a - c leaves b - c.
pub proof fn difference_of_differences(
  over_c: Fraction,
  over_b: Fraction,
  a: Fraction,
  b: Fraction,
  c: Fraction,
) {
  require over_c.is_same(a.minus(c)), over_b.is_same(a.minus(b))

  claim over_c.minus(over_b).is_same(b.minus(c))
}

// These go between points and steps, of which a point has `point`.

// Two numbers of points are in the same order as their numbers of steps.
pub proof fn order_in_steps(
  a: Fraction,
  b: Fraction,
  point: Int,
  steps_a: Fraction,
  steps_b: Fraction,
) {
  require point > 0, steps_a.is_same(a.part(point, 1)), steps_b.is_same(b.part(point, 1))

  claim a.is_at_most(b) == steps_a.is_at_most(steps_b)
    and b.is_at_most(a) == steps_b.is_at_most(steps_a)

  // The steps are in the order of the scaled numbers, and scaling keeps that order.
  order_of_same(steps_a, steps_b, a.part(point, 1), b.part(point, 1))

  // Without this step, the search reaches its limit in a program that imports the package.
  order_of_multiples(a, b, point)

  // The same goes for the other direction.
  order_of_multiples(b, a, point)
}

// A difference in points is the same difference in steps.
pub proof fn difference_in_steps(
  left: Fraction,
  a: Fraction,
  b: Fraction,
  point: Int,
  steps_a: Fraction,
  steps_b: Fraction,
) {
  require point > 0, steps_a.is_same(a.part(point, 1)), steps_b.is_same(b.part(point, 1))

  claim left.is_same(a.minus(b)) == left.part(point, 1).is_same(steps_a.minus(steps_b))

  multiples_of_same(left, a.minus(b), point)
}

// Holding a number at 0 is the same in points and in steps.
pub proof fn held_in_steps(steps: Fraction, a: Fraction, held: Fraction, point: Int) {
  require point > 0, steps.is_same(a.part(point, 1)), held.is_same(a.max(whole(0)))

  claim held.part(point, 1).is_same(steps.max(whole(0)))

  if a.top >= 0 { multiples_of_same(held, a, point) } else { prove held.top == 0 and steps.top < 0 }
}
