import big { Integer }
import ./formula { Formula }
import ./limits { longer }

fn amount(weight: Int, name: Str) -> Formula {
  Formula.of(:unit(:named(name)), Integer.from_int(weight))
}

test "each of two units is seen above the other" {
  expect is_seen_above(amount(1, "em"), amount(1, "ex"))
  expect is_seen_above(amount(1, "ex"), amount(1, "em"))
}

// A wrong sighting would keep a branch that could be dropped, and a thread would double again.
test "nothing is seen above its maximum with another, however large the amounts" (
  parts: List<(Int, Text)>,
  scale: Int,
) {
  formulas = parts.first_items(4).map(((weight, name)) => amount(weight, name))
  var longest = amount(scale, "em")
  for formula in formulas { longest = longer(longest, formula) }

  factor = Integer.from_int(scale).abs()
  for formula in formulas + [longest] {
    expect not is_seen_above(formula, longest)
    expect not is_seen_above(formula.times(factor), longest.times(factor))
  }
}
