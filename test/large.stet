// Times the package on lengths far larger than a page needs, and checks the answers.

import flexlength { Length, Ratio, Sizes, lay_out, percent, points, shrink, stretch, sum, unit }
import /tests/branches { branch_count }

fn main() {
  timed("resolve a small length 100,000 times", () => resolve_small(100_000))
  timed("fit a sum of 10,000 clamped columns", () => fit_wide_sum(10_000))
  timed("lay out a row of 10,000 capped stretches", () => lay_out_long_row(10_000))
  timed("shrink a row of 10,000 limits, each of its own rank", () => shrink_by_rank())
  timed("shrink a row of 10,000 limits of one rank", () => shrink_together(10_000))
  timed(
    "shrink 10,000 ranks to limits with different denominators",
    () => shrink_to_fractions(10_000),
  )
  timed("add 1,000 clamped columns one by one", () => add_one_by_one(1000))
  timed("resolve the widest of 1,000 separate units", () => resolve_widest(1000))
  timed("resolve limits nested 1,000 deep", () => resolve_nested(500))
  timed("build padded boxes 20,000 deep, with floors that take turns", () => build_padded(20_000))
  timed("lay out 1,000 rows whose column is the widest of 1,000 cells", () => lay_out_table(1000))
  timed("make calls that leave that column as it is, 1,000 times each", () => keep_widest(1000))
  timed("use a reply 200 levels deep, with a new unit in each indent", () => use_deep_reply(200))
  timed("resolve a knockout of 1,024 separate units", () => resolve_knockout(10))
  timed("place a sum of 10,000 clamped columns, and place a column in it", () => place_sum(10_000))
  timed("place the widest of 1,000 separate units and a share", () => place_widest(1000))
  timed("place 200 replies, with a new unit in each indent", () => place_replies(200))
  timed("place 100 different boxes of four limits, in each order", () => place_boxes(100))
  timed("place 200 replies that stretch, with a limited indent", () => place_springy_replies(200))
}

fn timed<E>(title: Str, is_right: fn() -> Bool fails E) fails E {
  start = Clock.monotonic()
  if not is_right() { panic("a wrong answer") }
  Console.print("{title}: {(Clock.monotonic() - start).ms()} ms")
}

fn resolve_small(count: Int) -> Bool {
  column = percent(50).minus(unit(2, :named("em"))).max(points(100))
  font = Sizes.of(:named("em"), 12)
  for half in 0..count {
    if column.resolve(font.also(:container, 2 * half)) != Ratio.whole(max(half - 24, 100)) {
      return false
    }
  }

  true
}

fn clamped_column(at: Int) -> Length { percent(1).max(points(at + 1)).min(points(2 * at + 3)) }

fn fit_wide_sum(count: Size) -> Bool {
  row = sum(List.filled_by(count, at => clamped_column(at)))
  "{row.fit_spans(points(count * (count + 1) / 2))}" == "[0pt to 100pt]"
}

fn lay_out_long_row(count: Size) -> Bool {
  row = List.filled_by(count, at => stretch(1).min(points(at + 1)))
  widths = lay_out(row, Sizes.of(:container, count * (count + 1) / 2 - 1))
  widths.last() == Ratio.whole(count - 1)
}

fn shrink_by_rank() -> Bool {
  row = List.filled_by(10_000, at => points(10).plus(shrink(1, rank: at + 1)).max(points(4)))
  widths = List.filled(5000, 10) + [7] + List.filled(4999, 4)
  lay_out(row, Sizes.of(:container, 70_003)) == widths.map(width => Ratio.whole(width))
}

// Each reaches its limit at a different squeeze, and all but the first have to.
fn shrink_together(count: Size) -> Bool {
  row = List.filled_by(count, at => points(10).plus(shrink(at + 1)).max(points(4)))
  widths = [5] + List.filled(count - 1, 4)
  lay_out(row, Sizes.of(:container, 4 * count + 1)) == widths.map(width => Ratio.whole(width))
}

// What's left to give after each turn has thousands of digits.
fn shrink_to_fractions(count: Size) -> Bool {
  limits = List.filled_by(count, at => Ratio(1, at + 1))
  row = List.filled_by(count, at => points(10).plus(shrink(1, rank: at)).max(points(limits[at])))
  repeat_quickly(4, () => lay_out(row, Sizes.of(:container, 10))[1..] == limits[1..])
}

fn add_one_by_one(count: Size) -> Bool {
  var row = points(0)
  for at in 0..count { row = row.plus(clamped_column(at)) }
  row.resolve(Sizes.of(:container, 0)) == Ratio.whole(count * (count + 1) / 2)
}

// Returns the maximum of some separate units, and sizes for them that count up from 1.
fn widest_cell(count: Int) -> (Length, Sizes) {
  var widest = points(0), sizes = Sizes()
  for at in 1..=count {
    widest = widest.max(unit(1, :named("cell {at}")))
    sizes.add(:named("cell {at}"), at)
  }

  (widest, sizes)
}

fn resolve_widest(count: Int) -> Bool {
  (widest, sizes) = widest_cell(count)
  widest.supply(Sizes.of(:named("cell 1"), 1)).resolve(sizes) == Ratio.whole(count)
}

fn resolve_nested(count: Int) -> Bool {
  var length = percent(100), expected = 700
  for at in 1..=count {
    length = length.min(unit(at, :named("em"))).max(unit(at, :named("ex"))).plus(points(1))
    expected = max(min(expected, at * 9), at * 2) + 1
  }

  sizes = Sizes.of(:named("em"), 9).also(:named("ex"), 2).also(:container, 700)
  length.supply(Sizes.of(:named("em"), 9)).resolve(sizes) == Ratio.whole(expected)
}

// This is long enough for a slow machine, and far too short to compare all pairs of branches again
// on each call.
const patience = 20s

fn repeat_quickly<E>(count: Int, is_right: fn() -> Bool fails E) -> Bool fails E {
  start = Clock.monotonic()
  for _ in 0..count {
    if not is_right() { return false }
    if Clock.monotonic() - start > patience { panic("far too slow") }
  }

  true
}

// No step reads the whole of the length so far.
fn build_padded(levels: Int) -> Bool {
  padding = unit(2, :named("em")).min(points(20))
  var box = percent(100), level = 0
  is_built = repeat_quickly(levels, () => {
    level += 1
    box = box.minus(padding).max(unit(1, :named("floor {level % 7}")))
    true
  })

  is_built and box.needs().size == 9
}

fn lay_out_table(count: Int) -> Bool {
  (column, cells) = widest_cell(count)
  sizes = cells.also(:container, 3 * count)
  repeat_quickly(count, () => {
    lay_out([column.plus(stretch(1)), column], sizes)
      == [Ratio.whole(2 * count), Ratio.whole(count)]
  })
}

// A call that changes nothing inside a limit has no reason to simplify it again.
fn keep_widest(count: Int) -> Bool {
  (column, _) = widest_cell(count)
  springy = column.plus(stretch(1))
  spring = stretch(1, rank: 2)
  font = Sizes.of(:named("em"), Ratio(25, 2))
  repeat_quickly(count, () => column.supply(font) == column)
    and repeat_quickly(count, () => springy.natural() == column)
    and repeat_quickly(count, () => springy.grown(Ratio.whole(5)) == column.plus(points(5)))
    and repeat_quickly(count, () => sum([springy, spring]) == column.plus(spring))
    and repeat_quickly(count, () => springy.min(column.plus(spring)).rank == 2)
    and repeat_quickly(count, () => "{springy.fit_spans(column)}" == "[0pt or more]")
}

fn use_deep_reply(levels: Int) -> Bool {
  var reply = percent(100).min(unit(400, :named("em"))), fonts = Sizes.of(:named("em"), 10)
  var level = 0
  is_built = repeat_quickly(levels, () => {
    level += 1
    fonts.add(:named("indent {level}"), 3)
    reply = reply.minus(unit(1, :named("indent {level}"))).max(points(100)).min(reply)
    branch_count(reply) <= 5
  })

  page = fonts.also(:container, 5000)
  is_built
    and reply.supply(fonts).supply(Sizes.of(:container, 5000)) == reply.supply(page)
    and "{points(101).fit_spans(reply.supply(fonts))}" == "[{101 + 3 * levels}pt or more]"
    and "{lay_out([reply, stretch(1)], page)}" == "[{4000 - 3 * levels}, {1000 + 3 * levels}]"
}

// Minimums and maximums take turns. Both sides of each are limits, and no branch can be dropped.
fn resolve_knockout(rounds: Size) -> Bool {
  var players = List<(Length, Int)>(), sizes = Sizes()
  for at in 0..2.pow(rounds) {
    size = at * 37 % 101
    players.push((unit(1, :named("player {at}")), size))
    sizes.add(:named("player {at}"), size)
  }

  for round in 0..rounds {
    players = players.chunks(2).map(pair => {
      (a, a_size) = pair[0]
      (b, b_size) = pair[1]
      if round % 2 == 0 { (a.min(b), min(a_size, b_size)) } else { (a.max(b), max(a_size, b_size)) }
    })
  }

  (winner, size) = players[0]
  winner.resolve(sizes) == Ratio.whole(size)
}

fn place_sum(count: Size) -> Bool {
  row = sum(List.filled_by(count, at => clamped_column(at)))
  placed = row.placed_in(percent(75).minus(unit(2, :named("em"))))
  font = Sizes.of(:named("em"), 12)
  width = row.resolve(Sizes.of(:container, 299_976))
  page = font.also(:container, 400_000)
  placed.resolve(page) == width
    and percent(50).max(points(100)).placed_in(placed).resolve(page) == width.times(Ratio(1, 2))
}

fn place_widest(count: Int) -> Bool {
  (widest, cells) = widest_cell(count)
  placed = widest.max(percent(50)).placed_in(percent(100).min(points(4 * count)))
  placed.resolve(cells.also(:container, count)) == Ratio.whole(count)
    and placed.resolve(cells.also(:container, 5 * count)) == Ratio.whole(2 * count)
}

fn place_replies(levels: Int) -> Bool {
  var reply = percent(100).min(points(4000)), sizes = Sizes.of(:container, 5000)
  var level = 0
  is_built = repeat_quickly(levels, () => {
    level += 1
    sizes.add(:named("indent {level}"), 3)
    indented = percent(100).minus(unit(1, :named("indent {level}")))
    reply = indented.max(points(100)).min(percent(100)).placed_in(reply)
    branch_count(reply) <= 5
  })

  is_built and reply.resolve(sizes) == Ratio.whole(4000 - 3 * levels)
}

fn padded_box(parent: Length, level: Int) -> Length {
  padding = unit(2, :named("em")).min(points(20 + level % 7)).max(unit(1 + level % 3, :named("ch")))
  floor = unit(10 + level % 5, :named("em"))
  parent.times(Ratio(99 - level % 4, 100)).minus(padding).min(points(90_000 - level)).max(floor)
}

fn place_boxes(levels: Size) -> Bool {
  boxes = List.filled_by(levels, level => padded_box(percent(100), level))
  var written = percent(100), outside_in = percent(100), inside_out = percent(100), level = 0
  is_built = repeat_quickly(levels, () => {
    written = padded_box(written, level)
    outside_in = boxes[level].placed_in(outside_in)
    inside_out = inside_out.placed_in(boxes[levels - 1 - level])
    level += 1
    true
  })

  page = Sizes.of(:named("em"), 12).also(:named("ch"), 7).also(:container, 100_000)
  widths = [written.resolve(page)]
  is_built and [outside_in, inside_out].all(nest => {
    branch_count(nest) <= 5 * levels and lay_out([nest], page) == widths
  })
}

fn place_springy_replies(levels: Int) -> Bool {
  indent = unit(2, :named("em")).min(points(20)).max(points(8))
  reply = percent(100).minus(indent).plus(stretch(1)).max(points(100)).min(percent(100))
  var outside_in = percent(100), inside_out = reply
  is_built = repeat_quickly(levels - 1, () => {
    outside_in = reply.placed_in(outside_in)
    inside_out = inside_out.placed_in(reply)
    true
  })

  page = Sizes.of(:named("em"), 12).also(:container, 5000)
  is_built and [reply.placed_in(outside_in), inside_out].all(last => {
    lay_out([last], page) == [Ratio.whole(5000 - 20 * (levels - 1))]
  })
}
