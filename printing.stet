// Writes formulas for people to read.

import ./formula { Atom, Formula }
import ./ratio { Ratio, quotient }
import ./integers { one }

// Writes the formula as it would be if it were multiplied by `scale`.
pub fn formula_text(formula: Formula, scale: Ratio) -> Text {
  var text = ""
  for term in formula.terms {
    amount = scale.times(quotient(term.weight, one()))
    part = term_text(term.atom, amount)
    if text.is_empty() {
      text = part
    } else if part.strip_prefix("-") is some(rest) {
      text.add(" - {rest}")
    } else {
      text.add(" + {part}")
    }
  }

  if text.is_empty() { "0pt" } else { text }
}

fn term_text(atom: Atom, amount: Ratio) -> Text {
  match atom {
    :point => "{amount_text(amount)}pt"
    :unit(:container) => "{amount_text(amount.times(Ratio.whole(100)))}%"
    :unit(:named(name)) => "{amount_text(amount)}{name_text(name)}"
    :greatest(branches) => {
      parts = branches.map(branch => formula_text(branch, amount))
      "{if amount.is_negative() { "min" } else { "max" }}({parts.join(", ")})"
    }
  }
}

// Without parentheses, 1/3em would read as one over three ems.
fn amount_text(amount: Ratio) -> Text {
  text = "{amount}"
  if not text.contains("/") { return text }
  if text.strip_prefix("-") is some(rest) { "-({rest})" } else { "({text})" }
}

// A name is put in brackets if it could be taken for part of the number, or for points.
fn name_text(name: Str) -> Text {
  is_plain = name != "" and name != "pt" and name.bytes.all(byte => byte.is_letter())
  if is_plain { name } else { "[{name}]" }
}
