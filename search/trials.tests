import big { Integer }
import ../formula { Formula }
import ./maximum { thorough_max }

fn amount(weight: Int, name: Str) -> Formula {
  Formula.of(:unit(:named(name)), Integer.from_int(weight))
}

fn is_seen_above(formula: Formula, rival: Formula) -> Bool {
  is_seen_negative(rival.minus(formula))
}

test "each of two units is seen above the other" {
  expect is_seen_above(amount(1, "em"), amount(1, "ex"))
  expect is_seen_above(amount(1, "ex"), amount(1, "em"))
}

test "each of two units is seen above the other, with weights too large for an Int" {
  huge = Integer.from_int(10).pow(100)
  expect is_seen_above(amount(1, "em").times(huge), amount(1, "ex").times(huge))
}

test "rounding doesn't make a formula look negative" (a: Int, b: Int) {
  ours = amount(a, "em").plus(amount(b, "ex"))
  theirs = amount(b, "em").plus(amount(a, "ex"))
  shortest = thorough_max(ours.times(Integer.from_int(-1)), theirs.times(Integer.from_int(-1)))

  // max(x, y) + min(x, y) is x + y.
  nothing = thorough_max(ours, theirs).minus(shortest).minus(ours).minus(theirs)
  expect not is_seen_negative(nothing)
  expect not is_seen_above(nothing, Formula {})
}

// A wrong sighting would keep a branch that could be dropped, and a thread would double again.
test "nothing is seen above its maximum with another, however large the amounts" (
  parts: List<(Int, Text)>,
  scale: Int,
) {
  formulas = parts.first_items(4).map(((weight, name)) => amount(weight, name))
  var longest = amount(scale, "em")
  for formula in formulas { longest = thorough_max(longest, formula) }

  factor = Integer.from_int(scale).abs()
  for formula in formulas + [longest] {
    expect not is_seen_above(formula, longest)
    expect not is_seen_above(formula.times(factor), longest.times(factor))
  }
}
