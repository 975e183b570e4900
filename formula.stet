// The symbolic part of a length, as a sum of atoms with whole weights. A length keeps one
// denominator for its whole formula, so nothing here deals in fractions.

import big { Integer }
import ./integers { Positive, divide_exactly, gcd, zero }
import ./meaning { World, atom_value, term_value, total, value, weights_scale_total }
import ./units { Unit, compare_units }
import ./unknowns { atom_mentions, has_atom, is_merged, is_worked_out, mentions }

// `stretch` is how far a stretch of amount 1 has grown, which is unknown until a row is laid out.
// `squeeze` is how much shorter a shrink of amount 1 has become, so a shrink's weight is negative.
// The greatest of some formulas has at least two, in order, and with no common factor.
pub type Atom = point | unit(Unit) | stretch | squeeze | greatest(Frozen<List<Formula>>)

pub data Term { atom: Atom, weight: Integer }

// The terms are in order, with no atom twice and no weight of 0. So a sum has one formula, however
// it was put together.
pub data Formula { terms: List<Term> = [] }

pub fn Formula.of(take atom: Atom, take weight: Integer) -> Formula {
  claim every world: World {
    value(result, world) == term_value(Term { atom, weight }, world)
  }

  claim every unknown: Atom {
    mentions(result, unknown) == (weight.value() != 0 and atom_mentions(atom, unknown))
  }

  if weight.is_zero() { Formula {} } else { Formula { terms: [Term { atom, weight }] } }
}

// Puts terms in order, and adds up those that have the same atom.
pub fn collect(take terms: List<Term>) -> Formula {
  claim every world: World { value(result, world) == total(old terms, world) }
  claim every term in result.terms { has_atom(old terms, term.atom) }
  claim is_merged(result.terms)

  terms.sort_with((a, b) => compare_atoms(a.atom, b.atom) < 0)
  var merged = List<Term>()
  for at, term in terms {
    invariant every world: World { total(merged, world) == total(terms[..at], world) }

    add_at_end(edit merged, term)
  }

  Formula { terms: merged }
}

fn add_at_end(edit terms: List<Term>, take term: Term) {
  claim every world: World {
    total(terms, world) == total(old terms, world) + term_value(old term, world)
  }

  claim every each in terms {
    each.atom == (old term).atom or has_atom(old terms, each.atom)
  }

  claim if is_merged(old terms) { is_merged(terms) }

  if terms.last() is some(last) and last.atom == term.atom {
    term.weight = term.weight.add(last.weight)
    _ = terms.pop()
  }

  if not term.weight.is_zero() { terms.push(term) }
}

pub fn Formula.plus(self, other: Formula) -> Formula {
  claim every world: World {
    value(result, world) == value(self, world) + value(other, world)
  }

  claim every term in result.terms {
    has_atom(@terms, term.atom) or has_atom(other.terms, term.atom)
  }

  collect(@terms + other.terms)
}

pub fn Formula.minus(self, other: Formula) -> Formula {
  claim every world: World {
    value(result, world) == value(self, world) - value(other, world)
  }

  @plus(other.times(Integer.from_int(-1)))
}

pub fn Formula.times(self, factor: Integer) -> Formula {
  claim every world: World { value(result, world) == factor.value() * value(self, world) }
  claim every term in result.terms { has_atom(@terms, term.atom) }

  if factor.is_zero() { return Formula {} }
  terms = @terms.map(term => Term { atom: term.atom, weight: term.weight.mul(factor) })
  proof weights_scale_total(@terms, terms, factor.value())
  Formula { terms }
}

// Puts a formula in place of each term's atom, and keeps the term's weight.
pub fn Formula.with_atoms(self, replacements: [Formula]) -> Formula {
  require replacements.size == @terms.size

  claim every before: World, after: World, scale: Integer {
    if every at, term in @terms {
      value(replacements[at], after) == scale.value() * atom_value(term.atom, before)
    } {
      value(result, after) == scale.value() * value(self, before)
    }
  }

  claim every term in result.terms {
    any replacement in replacements { has_atom(replacement.terms, term.atom) }
  }

  claim is_merged(result.terms)

  var terms = List<Term>()
  terms.reserve(@terms.size)
  for at, term in @terms {
    invariant every before: World, after: World, scale: Integer {
      if every done, each in @terms {
        value(replacements[done], after) == scale.value() * atom_value(each.atom, before)
      } {
        total(terms, after) == scale.value() * total(@terms[..at], before)
      }
    }

    add_scaled(edit terms, replacements[at].terms, term.weight)
  }

  collect(terms)
}

fn add_scaled(edit terms: List<Term>, more: [Term], factor: Integer) {
  claim every world: World {
    total(terms, world) == total(old terms, world) + factor.value() * total(more, world)
  }

  claim every term in terms { has_atom(old terms, term.atom) or has_atom(more, term.atom) }

  for at, term in more {
    invariant every world: World {
      total(terms, world) == total(old terms, world) + factor.value() * total(more[..at], world)
    }

    terms.push(Term { atom: term.atom, weight: term.weight.mul(factor) })
  }
}

// Returns the greatest number that divides every weight, or 0 if there are none.
pub fn Formula.common_factor(self) -> Integer {
  var factor = zero()
  for term in @terms { factor = gcd(factor, term.weight) }
  factor
}

pub fn Formula.divided_by(self, factor: Positive) -> Formula {
  claim every world: World { factor.value() * value(result, world) == value(self, world) }
  claim result.terms.size == @terms.size
  claim every at, term in result.terms { term.atom == @terms[at].atom }
  claim every unknown: Atom { mentions(result, unknown) == mentions(self, unknown) }

  terms = @terms.map(term => Term { atom: term.atom, weight: divide_exactly(term.weight, factor) })
  proof weights_scale_total(terms, @terms, factor.value())
  Formula { terms }
}

// Returns the number of points, if there's nothing else in the formula.
pub fn Formula.fixed_points(self) -> Integer? {
  claim if result is some(points) {
    every world: World { value(self, world) == points.value() * world.point }
  }

  claim if is_worked_out(self) {
    (result is none) == any unknown: Atom { mentions(self, unknown) }
  }

  match @terms {
    [] => zero()
    [Term { atom: :point, weight }] => weight
    else => none
  }
}

// Lists the units that appear anywhere in these formulas, in order.
pub fn units_in(formulas: [Formula]) -> List<Unit> {
  claim every unit: Unit {
    result.has(unit) == any formula in formulas { mentions(formula, :unit(unit)) }
  }

  var found = Set<Unit>()
  for at, formula in formulas {
    invariant every unit: Unit {
      found.has(unit) == any done in formulas[..at] { mentions(done, :unit(unit)) }
    }

    formula.add_units_to(edit found)
  }

  var units = found.keys()
  units.sort_with((a, b) => compare_units(a, b) < 0)
  units
}

fn Formula.add_units_to(self, edit found: Set<Unit>) {
  claim every unit: Unit {
    found.has(unit) == ((old found).has(unit) or mentions(self, :unit(unit)))
  }

  for term in @terms { add_units_of(term.atom, edit found) }
}

fn add_units_of(atom: Atom, edit found: Set<Unit>) {
  claim every unit: Unit {
    found.has(unit) == ((old found).has(unit) or atom_mentions(atom, :unit(unit)))
  }

  match atom {
    :point | :stretch | :squeeze => {}
    :unit(unit) => _ = found.add(unit)
    :greatest(branches) => for branch in branches { branch.add_units_to(edit found) }
  }
}

pub fn Formula.has(self, unknown: Atom) -> Bool {
  claim if unknown is :unit(_) { result == mentions(self, unknown) }

  @terms.any(term => term.atom.has(unknown))
}

pub fn Atom.has(self, unknown: Atom) -> Bool {
  claim if unknown is :unit(_) { result == atom_mentions(self, unknown) }

  :greatest(branches) = self else return self == unknown
  branches.any(branch => branch.has(unknown))
}

pub fn Formula.is_flexible(self) -> Bool { @has(:stretch) or @has(:squeeze) }

// The order of terms, which is also the order that they're printed in. Returns -1, 0 or 1.
fn compare_atoms(a: Atom, b: Atom) -> Int {
  match (a, b) {
    (:unit(left), :unit(right)) => compare_units(left, right)
    (:greatest(left), :greatest(right)) => compare_branches(left, right)
    else => (place(a) - place(b)).sign()
  }
}

fn compare_branches(a: [Formula], b: [Formula]) -> Int {
  for at in 0..min(a.size, b.size) {
    order = compare_formulas(a[at], b[at])
    if order != 0 { return order }
  }

  (a.size - b.size).sign()
}

pub fn compare_formulas(a: Formula, b: Formula) -> Int {
  for at in 0..min(a.terms.size, b.terms.size) {
    by_atom = compare_atoms(a.terms[at].atom, b.terms[at].atom)
    order = if by_atom != 0 { by_atom } else { a.terms[at].weight.compare(b.terms[at].weight) }
    if order != 0 { return order }
  }

  (a.terms.size - b.terms.size).sign()
}

table place(atom: Atom) -> Int {
  :unit(_)     => 0
  :point       => 1
  :stretch     => 2
  :squeeze     => 3
  :greatest(_) => 4
}
