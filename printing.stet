// Writes formulas for people to read.

import ./formula { Atom, Formula, Term }
import ./ranks { Ranks }
import ./ratio { Ratio, quotient }
import ./integers { one, zero }

// Writes the formula as it would be if it were multiplied by `scale`.
pub fn length_text(formula: Formula, scale: Ratio, ranks: Ranks) -> Text {
  var text = formula_text(formula, scale, ranks)

  // Stretch or shrink that can't move still overrides lower ranks, so it has to show.
  if ranks.stretch is not none and not formula.has(:stretch) {
    if formula.terms.find_where(term => term.atom is :squeeze) is some(at) {
      var shown = copy formula
      shown.terms.insert(at, Term { atom: :stretch, weight: zero() })
      text = formula_text(shown, scale, ranks)
    } else {
      text.add(" + {term_text(:stretch, Ratio.whole(0), ranks)}")
    }
  }

  if ranks.shrink is not none and not formula.has(:squeeze) {
    text.add(" + {term_text(:squeeze, Ratio.whole(0), ranks)}")
  }

  text
}

fn formula_text(formula: Formula, scale: Ratio, ranks: Ranks) -> Text {
  var text = ""
  for term in formula.terms {
    amount = scale.times(quotient(term.weight, one()))
    if not text.is_empty() and is_negated_limit(term.atom, amount) {
      text.add(" - {term_text(term.atom, amount.times(Ratio.whole(-1)), ranks)}")
      continue
    }

    part = term_text(term.atom, amount, ranks)
    if text.is_empty() {
      text = part
    } else if part.strip_prefix("-") is some(rest) {
      text.add(" - {rest}")
    } else {
      text.add(" + {part}")
    }
  }

  if text.is_empty() { "0pt" } else { text }
}

// Whether each branch would begin with a minus sign or be 0, so that "100% + min(-2em, -10pt)" is
// better written as "100% - max(2em, 10pt)".
fn is_negated_limit(atom: Atom, amount: Ratio) -> Bool {
  :greatest(branches) = atom else return false
  branches.all(branch => {
    first = branch.terms.first() else return true
    if first.atom is :greatest(_) {
      is_negated_limit(first.atom, amount.times(Ratio.whole(first.weight.sign())))
    } else if first.atom is :squeeze {
      first.weight.negative == amount.is_negative()
    } else {
      first.weight.negative != amount.is_negative()
    }
  })
}

fn term_text(atom: Atom, amount: Ratio, ranks: Ranks) -> Text {
  match atom {
    :point => points_text(amount)
    :unit(:container) => "{amount_text(amount.times(Ratio.whole(100)))}%"
    :unit(named) => "{amount_text(amount)}{named}"
    :stretch => "stretch({amount}, rank: {ranks.stretch else panic("stretch has a rank")})"
    :squeeze => {
      rank = ranks.shrink else panic("shrink has a rank")
      "shrink({amount.times(Ratio.whole(-1))}, rank: {rank})"
    }
    :greatest(branches) => {
      parts = branches.map(branch => formula_text(branch, amount, ranks))
      "{if amount.is_negative() { "min" } else { "max" }}({parts.join(", ")})"
    }
  }
}

pub fn points_text(amount: Ratio) -> Text { "{amount_text(amount)}pt" }

// Without parentheses, 1/3em would read as one over three ems.
fn amount_text(amount: Ratio) -> Text {
  text = "{amount}"
  if not text.contains("/") { return text }
  if text.strip_prefix("-") is some(rest) { "-({rest})" } else { "({text})" }
}
