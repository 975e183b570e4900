// Threads of replies. Each reply's width uses its parent's twice, so it could double at each level.

import flexlength { Length, Ratio, Sizes, percent, points, shrink, stretch, unit }
import random { Rng }
import ./branches { branch_count }
import ./checks { expect_same_in_one_order }
import ./generators {
  random_amount, random_flex, random_limited, random_nested_contest, random_sizes, random_written,
}
import ./helpers { ch, em, row_widths, widths_in }
import ./model { Exact, Setting, Written, from_ratio, sizes_for }
import ./nesting { Order, expect_nested_as_written, nested }

// Two ways to write "the parent less the indent, at least the floor, and no wider than the parent".
type Wording = capped_last | floored_last

fn reply_to(parent: Length, indent: Length, floor: Length, wording: Wording) -> Length {
  match wording {
    :capped_last => parent.minus(indent).max(floor).min(parent)
    :floored_last => parent.minus(indent).max(parent.min(floor))
  }
}

// The indents are used by turns.
fn last_reply(first: Length, indents: [Length], levels: Int, wording: Wording) -> Length {
  var reply = first
  for level in 0..levels {
    reply = reply_to(reply, indents[level % indents.size], points(100), wording)

    // A width that doubles would otherwise hang the test.
    expect branch_count(reply) <= 5
  }

  reply
}

fn plain_reply(levels: Int, wording: Wording) -> Length {
  last_reply(percent(100), [unit(2, em)], levels, wording)
}

test "a reply prints as its first parent less all the indents" {
  expect "{plain_reply(12, :capped_last)}" == "min(100%, max(100% - 24em, 100pt))"
  expect "{plain_reply(200, :capped_last)}" == "min(100%, max(100% - 400em, 100pt))"
  expect "{plain_reply(200, :floored_last)}" == "max(100% - 400em, min(100%, 100pt))"
}

test "a reply at 200 levels prints briefly, even with shrink or with limits on its parts" {
  indent = unit(2, em)
  capped = indent.min(points(20))
  expect_prints_as(
    percent(100).plus(shrink(1)),
    [indent],
    "min(100% + shrink(1, rank: 1), max(100% - 400em + shrink(1, rank: 1), 100pt))",
    "max(100% - 400em + shrink(1, rank: 1), min(100% + shrink(1, rank: 1), 100pt))",
  )
  expect_prints_as(
    percent(100).min(unit(400, em)),
    [indent, points(5)],
    "min(100%, 400em, max(-200em - 500pt + min(100%, 400em), 100pt))",
    "max(-200em - 500pt + min(100%, 400em), min(100%, 400em, 100pt))",
  )
  for (limited, total) in [
    (capped, "min(400em, 4000pt)"),
    (indent.max(points(20)), "max(400em, 4000pt)"),
    (capped.max(points(8)), "max(1600pt, min(400em, 4000pt))"),
  ] {
    expect_prints_as(
      percent(100),
      [limited],
      "min(100%, max(100% - {total}, 100pt))",
      "max(100% - {total}, min(100%, 100pt))",
    )
  }
}

fn expect_prints_as(first: Length, indents: [Length], capped_last: Str, floored_last: Str) {
  expect "{last_reply(first, indents, 200, :capped_last)}" == capped_last
  expect "{last_reply(first, indents, 200, :floored_last)}" == floored_last
}

test "a reply at 25 or 200 levels resolves" {
  wording = each(Wording.all)
  font = Sizes.of(em, 12)
  expect plain_reply(25, wording).needs() == [:container, em]
  expect widths_in([80, 600, 900], plain_reply(25, wording), font) == "[80, 100, 300]"
  expect widths_in([80, 4000, 4999, 5000], plain_reply(200, wording), font) == "[80, 100, 199, 200]"
}

test "a reply at 200 levels can be fitted and laid out" {
  reply = plain_reply(200, each(Wording.all))
  font = Sizes.of(em, 12)
  expect "{points(200).fit_spans(reply.supply(font))}" == "[5000pt or more]"
  expect "{points(100).fit_spans(reply.supply(font))}" == "[100pt or more]"
  expect row_widths([reply, stretch(1)], 5000, font) == "[200, 4800]"
}

test "a reply at 200 levels can shrink" {
  first = percent(100).plus(shrink(1))
  reply = last_reply(first, [unit(2, em)], 200, each(Wording.all))
  font = Sizes.of(em, 12)
  expect row_widths([reply, points(4850)], 5000, font) == "[150, 4850]"
  expect row_widths([reply, points(4950)], 5000, font) == "[50, 4950]"
}

test "a thread's first parent may have a limit, and its indents may differ" {
  first = percent(100).min(unit(400, em))
  reply = last_reply(first, [unit(2, em), points(5)], 200, each(Wording.all))
  font = Sizes.of(em, 10)
  expect widths_in([3000, 5000], reply, font) == "[500, 1500]"

  for container in [3000, 5000] {
    page = Sizes.of(:container, container)
    together = reply.supply(font.also(:container, container))
    expect reply.supply(font).supply(page) == together
    expect reply.supply(page).supply(font) == together
  }
}

test "a thread of 200 replies that's placed is as short as one that's written out" {
  wording = each(Wording.all)

  // Either order begins with a bare 100%.
  levels = [percent(100)] + List.filled(200, plain_reply(1, wording)) + [percent(100)]
  expect nested(levels, each(Order.all), 3) == plain_reply(200, wording)
}

fn placed_thread(reply: Length, order: Order) -> Length {
  nested(List.filled(200, reply), order, 12)
}

test "200 replies that stretch beside their indent can be placed" {
  reply = reply_to(percent(100), unit(2, em).minus(stretch(1)), points(100), :capped_last)
  last = placed_thread(reply, each(Order.all))
  font = Sizes.of(em, 12)
  expect widths_in([80, 4000, 5000], last, font) == "[80, 100, 200]"
  expect row_widths([last], 5000, font) == "[224]"
}

test "200 replies whose floor stretches and shrinks can be placed" {
  floor = points(100).plus(stretch(1)).plus(shrink(1))
  reply = reply_to(percent(100), unit(2, em), floor, each(Wording.all))
  last = placed_thread(reply, each(Order.all))
  font = Sizes.of(em, 12)
  expect widths_in([80, 4000, 5000], last, font) == "[80, 100, 200]"
  expect row_widths([last], 5000, font) == "[224]"
  expect row_widths([last, points(510)], 600, font) == "[90, 510]"
  expect row_widths([last, points(560)], 600, font) == "[76, 560]"
}

// Returns the last of 200 replies, written out and placed in each order.
fn threads_with(indent: Length) -> List<Length> {
  wording = each(Wording.all)
  reply = reply_to(percent(100), indent, points(100), wording)
  [last_reply(percent(100), [indent], 200, wording)]
    + Order.all.map(order => placed_thread(reply, order))
}

test "200 replies may have an indent with an upper limit" {
  for last in threads_with(unit(2, em).min(points(20))) {
    expect widths_in([80, 600, 5000], last, Sizes.of(em, 12)) == "[80, 100, 1000]"
    expect widths_in([5000], last, Sizes.of(em, 8)) == "[1800]"
    expect "{points(200).fit_spans(last.supply(Sizes.of(em, 12)))}" == "[4200pt or more]"
  }
}

test "200 replies may have an indent with both limits" {
  page = Sizes.of(:container, 5000)
  for last in threads_with(unit(2, em).min(points(20)).max(points(8))) {
    for (size, width) in [(3, 3400), (8, 1800), (12, 1000)] {
      font = Sizes.of(em, size)
      together = last.supply(page.also(em, size))
      expect together == points(width)
      expect last.supply(font).supply(page) == together
      expect last.supply(page).supply(font) == together
    }
  }
}

test "200 replies may have an indent with a lower limit" {
  for last in threads_with(unit(2, em).max(points(20))) {
    expect widths_in([5000], last, Sizes.of(em, 12)) == "[200]"
    expect widths_in([5000], last, Sizes.of(em, 8)) == "[1000]"
  }
}

test "replies with a limited indent may have two floors, one of which has a limit" {
  indent = unit(2, em).min(points(20))
  floors = [unit(6, ch), unit(12, em).min(points(100))]
  var written = percent(100)
  for _ in 0..50 {
    written = written.minus(indent).max(floors[0]).max(floors[1]).min(written)
    expect branch_count(written) <= 12
  }

  reply = reply_to(percent(100), indent, floors[0].max(floors[1]), each(Wording.all))
  font = Sizes.of(em, 12).also(ch, 20)
  expect widths_in([600, 5000], written, font) == "[120, 4000]"
  expect widths_in([600, 5000], placed_thread(reply, each(Order.all)), font) == "[120, 1000]"
}

test "any thread's replies stay short, and are as wide as was written" (seed: u64) {
  var rng = random.new(seed)
  first = if rng.below(2) == 0 {
    random_written(edit rng)
  } else {
    random_nested_contest(edit rng, 3, 2)
  }

  expect_short_thread(edit rng, first, 30)
}

fn expect_short_thread(edit rng: Rng, first: Written, levels: Int) {
  floor = random_floor(edit rng)
  wordings = List.filled_by(2, _ => Wording.all[rng.below(2)])
  var sizes = random_sizes(edit rng)
  sizes[0] = Ratio(rng.below(400), 2)
  growth = Ratio(rng.below(30), 2)
  setting = Setting { sizes: sizes.map(from_ratio), rank: first.rank(), growth: from_ratio(growth) }
  known = sizes_for([0, 1, 2], sizes)

  var reply = first.build(), width = first.size(setting)
  branch_limit = 6 * (branch_count(reply) + branch_count(floor.build()))
  for _ in 0..levels {
    indent = random_amount(edit rng)
    reply = reply_to(reply, indent.build(), floor.build(), wordings[rng.below(2)])
    expect branch_count(reply) <= branch_limit

    width = reply_width(width, indent.size(setting), floor.size(setting))
    expect from_ratio(reply.grown(growth).resolve(known)).compare(width) == 0
  }

  expect_same_in_one_order(edit rng, reply, sizes)
}

test "any thread that's placed stays short, from the inside out or the outside in" (seed: u64) {
  var rng = random.new(seed)
  first = random_written(edit rng)
  floor = random_floor(edit rng).build()
  branch_limit = 6 * (branch_count(first.build().max(points(0))) + branch_count(floor))
  levels = List.filled_by(20, _ => {
    reply_to(percent(100), random_amount(edit rng).build(), floor, Wording.all[rng.below(2)])
  })

  var sizes = random_sizes(edit rng)
  sizes[0] = Ratio(rng.below(400), 2)
  known = sizes_for([0, 1, 2], sizes)
  fonts = sizes_for([1, 2], sizes)

  var outside_in = first.build(), inside_out = percent(100)
  var width = outside_in.max(points(0)).resolve(known)
  for at, level in levels {
    outside_in = level.placed_in(outside_in)
    inside_out = inside_out.placed_in(levels[levels.size - 1 - at])
    expect branch_count(outside_in) <= branch_limit and branch_count(inside_out) <= branch_limit
    width = level.resolve(fonts.also(:container, width))
  }

  expect outside_in.resolve(known) == width
  expect inside_out.placed_in(first.build()).resolve(known) == width
}

test "any thread with one limited indent stays short, written out or placed" (seed: u64) {
  var rng = random.new(seed)
  first = random_written(edit rng)
  indent = random_limited(edit rng)
  floor = if rng.below(2) == 0 { random_floor(edit rng) } else { random_limited(edit rng) }
  replies = List.filled_by(16, _ => random_reply(edit rng, indent, floor))
  written = [first] + replies
  branch_limit = 6 * [first, indent, floor].sum(part => branch_count(part.build()))
  expect_placed_thread(edit rng, written, floor, branch_limit)

  // Written out, a share in the floor is of the page and not of the parent.
  sizes = random_sizes(edit rng)
  natural = Setting { sizes: sizes.map(from_ratio) }
  var reply = first.build(), width = first.size(natural)
  for _ in replies {
    reply = reply_to(reply, indent.build(), floor.build(), Wording.all[rng.below(2)])
    expect branch_count(reply) <= branch_limit
    width = reply_width(width, indent.size(natural), floor.size(natural))
  }

  expect from_ratio(reply.resolve(sizes_for([0, 1, 2], sizes))).compare(width) == 0
  expect_same_in_one_order(edit rng, reply, sizes)
}

// A placed floor that has a share may double at each level. So only the first few levels of such a
// thread are placed, and only their size is checked.
fn expect_placed_thread(edit rng: Rng, thread: [Written], floor: Written, branch_limit: Int) {
  has_share = floor.build().needs().has(:container)
  written = if has_share { thread[..4] } else { thread }
  levels = written.map(level => level.build())
  for order in Order.all {
    nest = nested(levels, order, if has_share { Int.max_value() } else { branch_limit })
    expect_nested_as_written(edit rng, nest, written)
  }
}

fn reply_width(parent: Exact, indent: Exact, floor: Exact) -> Exact {
  var indented = parent.sub(indent)
  if indented.compare(floor) < 0 { indented = floor }
  if indented.compare(parent) < 0 { indented } else { parent }
}

fn random_reply(edit rng: Rng, indent: Written, floor: Written) -> Written {
  parent = Written.relative(1, 0)
  match Wording.all[rng.below(2)] {
    :capped_last => :min(:max(:minus(parent, indent), floor), parent)
    :floored_last => :max(:minus(parent, indent), :min(parent, floor))
  }
}

test "a placed thread stays short wherever its replies stretch or shrink" (seed: u64) {
  var rng = random.new(seed)
  first = random_written(edit rng)
  floor = random_floor(edit rng)
  reply = random_flexible_reply(edit rng, random_amount(edit rng), floor)
  is_repeated = rng.below(2) == 0
  written = [first] + List.filled_by(16, _ => {
    if is_repeated {
      reply
    } else {
      random_flexible_reply(edit rng, random_amount(edit rng), floor)
    }
  })

  // The last reply has a few copies of its parent, which is as short as in any other thread.
  branch_limit = 12 * (branch_count(first.build().max(points(0))) + branch_count(floor.build()) + 1)
  expect_placed_thread(edit rng, written, floor, branch_limit)
}

test "a placed thread stays short if its indent stretches or shrinks inside limits" (seed: u64) {
  var rng = random.new(seed)
  capped = Written.min(random_flex(edit rng), :times(:relative(1, 0), 1, 10))
  flex = if rng.below(2) == 0 { capped } else { random_flex(edit rng) }
  amount = Written.plus(random_amount(edit rng), flex)
  limit = random_amount(edit rng)
  indent = match rng.below(3) {
    0 => Written.min(amount, limit)
    1 => Written.max(amount, limit)
    else => Written.max(:min(amount, limit), random_amount(edit rng))
  }

  floor = Written.times(random_limited(edit rng), 5, 1)
  written = List.filled_by(16, _ => random_flexible_reply(edit rng, indent, floor))
  levels = written.map(level => level.build())
  for order in Order.all {
    expect_nested_as_written(edit rng, nested(levels, order, 60), written)
  }
}

// Any of its parts may have stretch or shrink added. So may the whole.
fn random_flexible_reply(edit rng: Rng, indent: Written, floor: Written) -> Written {
  parent = Written.relative(1, 0)
  indented = maybe_flexible(edit rng, :minus(parent, indent))
  low = maybe_flexible(edit rng, floor)
  high = maybe_flexible(edit rng, parent)
  reply: Written = match Wording.all[rng.below(2)] {
    :capped_last => :min(maybe_flexible(edit rng, :max(indented, low)), high)
    :floored_last => :max(indented, maybe_flexible(edit rng, :min(high, low)))
  }

  maybe_flexible(edit rng, reply)
}

fn maybe_flexible(edit rng: Rng, part: Written) -> Written {
  if rng.below(3) == 0 { :plus(part, random_flex(edit rng)) } else { part }
}

fn random_floor(edit rng: Rng) -> Written {
  fixed = Written.fixed(rng.below(20))
  relative = Written.relative(1 + rng.below(5), rng.below(3))
  match rng.below(6) {
    0 => relative
    1 => :plus(fixed, relative)
    2 => :min(fixed, relative)
    3 => :max(fixed, relative)
    else => fixed
  }
}
