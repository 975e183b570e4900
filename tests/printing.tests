// Reads printed lengths back, to see that they mean the lengths that were printed.

import big { Integer }
import flexlength { BadSize, Length, Missing, Ratio, Sizes, Span, Unit, points, stretch, unit }
import ./generators {
  for_random_cases, random_nested_contest, random_placed, random_sizes, random_written,
}
import ./model { Exact, Setting, all_units, exact, from_ratio }

// Works out a printed length as it reads it. It has its own arithmetic, and `setting` has a size
// for each of `units`.
type Reader {
  rest: Text,
  units: List<Unit>,
  setting: Setting,
  ranks: List<Int> = [],
  shrink_ranks: List<Int> = [],
}

fn Reader.skip(edit self, prefix: Str) -> Bool {
  @rest = @rest.strip_prefix(prefix) else return false
  true
}

fn Reader.pass(edit self, prefix: Str) {
  if not @skip(prefix) { panic("a printed length lacks a mark") }
}

fn Reader.run_of(edit self, is_wanted: fn(u8) -> Bool) -> Text {
  end = @rest.bytes.find_where(byte => not is_wanted(byte)) else @rest.size
  run = copy @rest[..end]
  @pass(run)
  run
}

fn digits_value(digits: Str) -> Exact {
  Exact { ..exact(1), top: Integer.parse_decimal(digits) else panic("a number has digits") }
}

fn Reader.decimal(edit self) -> Exact {
  whole = @run_of(byte => byte.is_digit())
  places = if @skip(".") { @run_of(byte => byte.is_digit()) } else { "" }
  digits_value("{whole}{places}").div(digits_value("1{"0".repeat(places.size)}"))
}

fn Reader.fraction(edit self) -> Exact {
  sign = exact(if @skip("-") { -1 } else { 1 })
  top = @decimal().mul(sign)
  if @skip("/") { top.div(@decimal()) } else { top }
}

fn Reader.sum(edit self) -> Exact {
  var total = if @skip("-") { @term().mul(exact(-1)) } else { @term() }
  loop {
    if @skip(" + ") {
      total = total.add(@term())
    } else if @skip(" - ") {
      total = total.sub(@term())
    } else {
      return total
    }
  }
}

fn Reader.term(edit self) -> Exact {
  if @skip("max(") { return @limit(1) }
  if @skip("min(") { return @limit(-1) }
  if @skip("stretch(") {
    (amount, rank) = @amount_and_rank()
    @ranks.push_unique(rank)
    return amount.mul(@setting.growth)
  }

  if @skip("shrink(") {
    (amount, rank) = @amount_and_rank()
    @shrink_ranks.push_unique(rank)
    return exact(0).sub(amount.mul(@setting.squeeze))
  }

  if not @skip("(") { return @decimal().mul(@unit_size()) }
  amount = @fraction()
  @pass(")")
  amount.mul(@unit_size())
}

fn Reader.amount_and_rank(edit self) -> (Exact, Int) {
  amount = @fraction()
  @pass(", rank: ")
  rank = @run_of(byte => byte != ')').to_int() else panic("a rank is a number")
  @pass(")")
  (amount, rank)
}

// A branch wins if comparing it with the others gives `winning`.
fn Reader.limit(edit self, winning: Int) -> Exact {
  var best = @sum()
  while @skip(", ") {
    branch = @sum()
    if branch.compare(best) == winning { best = branch }
  }

  @pass(")")
  best
}

fn Reader.unit_size(edit self) -> Exact {
  if @skip("%") { return @size_of(:container).div(exact(100)) }
  if not @skip("[") {
    word = @run_of(byte => byte.is_letter())
    if word.is_empty() { panic("an amount has a unit") }
    return if word == "pt" { exact(1) } else { @size_of(:named(word)) }
  }

  var name = ""
  loop {
    name.add(@run_of(byte => byte != ']'))
    if not @skip("]]") { break }
    name.add("]")
  }

  @pass("]")
  @size_of(:named(name))
}

fn Reader.size_of(self, kind: Unit) -> Exact {
  @setting.sizes[@units.find(kind) else panic("a printed unit isn't in the length")]
}

// Tries the length when it has grown by this much, and when it's squeezed by this much.
fn expect_reads_back(length: Length, units: [Unit], sizes: [Ratio], movement: Ratio) {
  var known = Sizes()
  for at, each in units { known.add(each, sizes[at]) }
  natural = Setting { sizes: sizes.map(from_ratio) }
  trials = [
    (Setting { ..natural, growth: from_ratio(movement) }, length.grown(movement)),
    (Setting { ..natural, squeeze: from_ratio(movement) }, length.squeezed(movement)),
  ]

  for (setting, moved) in trials {
    var reader = Reader { rest: "{length}", units, setting }
    printed_size = reader.sum()
    expect reader.rest == ""
    expect reader.ranks.size <= 1 and reader.ranks.first() == length.rank
    expect reader.shrink_ranks.size <= 1 and reader.shrink_ranks.first() == length.shrink_rank
    expect printed_size.compare(from_ratio(moved.resolve(known))) == 0
  }
}

test "a printed length has the same size and rank as the length" (seed: u64) {
  for_random_cases(seed, (edit rng) => {
    count = 3 + rng.below(all_units.size - 2)
    written = random_written(edit rng, count).build()
    contest = random_nested_contest(edit rng, count, 2).build()
    for length in [written, contest, written.minus(contest).times(Ratio(1, 1 + rng.below(12)))] {
      growth = Ratio(rng.below(30), 1 + rng.below(4))
      expect_reads_back(length, all_units[..count], random_sizes(edit rng, count), growth)
    }
  })
}

test "a printed length with shrink reads back, and has no shrink just before stretch" (seed: u64) {
  for_random_cases(seed, (edit rng) => {
    length = random_written(edit rng, has_shrink: true).build()
    expect_reads_back(length, all_units[..3], random_sizes(edit rng), Ratio(rng.below(30), 4))
    for after in "{length}".split_text("shrink(").list()[1..] {
      expect not (after.cut(')').1 else "").starts_with(" + stretch(")
    }
  })
}

test "a placed length that's printed reads back with the same size and ranks" (seed: u64) {
  for_random_cases(seed, (edit rng) => {
    length = random_placed(edit rng).build()
    expect_reads_back(length, all_units[..3], random_sizes(edit rng), Ratio(rng.below(30), 4))
  })
}

type NamePart = open | close | plus | digit | letters | points | percent | comma | container

table text_of(part: NamePart) -> Str {
  :open      => "["
  :close     => "]"
  :plus      => " + "
  :digit     => "1"
  :letters   => "max"
  :points    => "pt"
  :percent   => "%"
  :comma     => ", "
  :container => "container"
}

test "any name and any rank can be read back" (text: Text, parts: List<NamePart>, rank: Int) {
  for name in [text, parts.map(text_of).join("")] {
    odd = Unit.named(name)
    length = unit(Ratio(-1, 3), odd).plus(stretch(2, rank)).max(unit(2, odd).minus(points(1)))
    expect_reads_back(length, [odd], [Ratio.whole(7)], Ratio.whole(each(0, 50)))
  }
}

test "a name prints one way everywhere, and like no other unit" (
  text: Text,
  parts: List<NamePart>,
) {
  for name in [text, parts.map(text_of).join("")] {
    odd = Unit.named(name)
    shown = "{unit(1, odd)}".trim_prefix("1")
    expect "{odd}" == shown
    expect "{Missing { units: [odd] }}" == "no size was given for {shown}"
    expect "{BadSize.negative(odd)}" == "the size of {shown} is negative"
    expect "{BadSize.conflicting(odd)}" == "{shown} was given two different sizes"
    expect all_units.all(other => other == odd or "{other}" != shown)
  }
}

test "each end of a span prints as a length of that many points does" (a: Int, b: Int, parts: u8) {
  from = Ratio(a, Int(parts) + 1)
  to = Ratio(b, Int(parts) + 1)
  expect "{Span { from, to: none }}" == "{points(from)} or more"
  expect "{Span { from, to: from }}" == "exactly {points(from)}"
  if a != b {
    expect "{Span { from, to }}" == "{points(from)} to {points(to)}"
  }
}
