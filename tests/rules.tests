// Tries the rules in NOTES.md on random lengths.

import flexlength { Ratio, Sizes, lay_out, sum, unit }
import random { Rng }
import ./checks { expect_laid_out_as_written, expect_moves_as_written, expect_same_in_any_order }
import ./generators {
  for_random_cases, random_close_contest, random_hills, random_nested_contest, random_placed,
  random_sizes, random_written,
}
import ./model { Setting, Written, all_units, exact, from_ratio, sizes_for }

test "simplifying never changes how long a length is" (seed: u64) {
  for_random_cases(seed, (edit rng) => {
    written = random_written(edit rng)
    length = written.build()
    for _ in 0..8 {
      sizes = random_sizes(edit rng)
      resolved = length.resolve(sizes_for([0, 1, 2], sizes))
      expect from_ratio(resolved).compare(written.size(Setting { sizes: sizes.map(from_ratio) }))
        == 0
    }
  })
}

test "supplying units one at a time is the same as supplying them together" (seed: u64) {
  for_random_cases(seed, (edit rng) => {
    expect_same_in_any_order(random_written(edit rng).build(), random_sizes(edit rng))
    expect_same_in_any_order(
      random_close_contest(edit rng, [0, 1, 2]).build(),
      random_sizes(edit rng),
    )
  })
}

// `==` counts on lowest terms, which take another kind of division once numbers pass 64 bits.
test "the order of supplying doesn't matter for huge or tiny sizes" (seed: u64) {
  var rng = random.new(seed)
  scales = [Ratio(Int.max_value(), 3), Ratio(7, Int.max_value() - 1), Ratio(1 << 62, 5)]
  var sizes = random_sizes(edit rng)
  for edit size in sizes {
    for _ in 0..rng.below(4) { size = size.times(scales[rng.below(3)]) }
  }

  length = random_nested_contest(edit rng, 3, 2).build()
  expect_same_in_any_order(length.times(scales[rng.below(3)]).times(scales[rng.below(3)]), sizes)
}

test "many units may be supplied in any order, and in groups that overlap" (seed: u64) {
  for_random_cases(seed, (edit rng) => {
    unit_count = 4 + rng.below(all_units.size - 3)
    var length = if rng.below(4) == 0 {
      random_written(edit rng, unit_count).build()
    } else {
      random_nested_contest(edit rng, unit_count, 1 + rng.below(3)).build()
    }

    // Close contests are rare among many units, so these each have only a few.
    for _ in 0..rng.below(5) {
      few = List.filled_by(3, _ => Size(rng.below(unit_count)))
      length = length.plus(random_close_contest(edit rng, few).build())
    }

    sizes = random_sizes(edit rng, unit_count)
    var order = List.filled_by(unit_count, at => at)
    rng.shuffle(edit order)

    growth = Ratio(rng.below(6), 1 + rng.below(3))
    var staged = length, done = 0
    while done < unit_count {
      from = if rng.below(4) == 0 { rng.below(done + 1) } else { done }
      done = min(done + 1 + rng.below(2), unit_count)
      staged = staged.supply(sizes_for(order[from..done], sizes))

      together = sizes_for(order[..done].reversed(), sizes)
      expect staged == length.supply(together)

      // How far the stretch has grown is one more size, which may come first or last.
      expect staged.grown(growth) == length.grown(growth).supply(together)
    }

    expect staged.needs() == []
  })
}

test "a supplied unit is no longer needed, and what's needed is enough" (seed: u64) {
  for_random_cases(seed, (edit rng) => {
    length = random_written(edit rng).build()
    sizes = random_sizes(edit rng)
    first = rng.below(3)
    rest = length.supply(sizes_for([first], sizes))
    expect rest.needs().all(kind => kind != all_units[first] and length.needs().has(kind))

    needed = [0, 1, 2].filter(at => rest.needs().has(all_units[at]))
    expect rest.resolve(sizes_for(needed, sizes)) == length.resolve(sizes_for([0, 1, 2], sizes))
  })
}

test "supplying what a failure lists is enough to resolve a length" (seed: u64) {
  for_random_cases(seed, (edit rng) => {
    count = all_units.size
    length = random_nested_contest(edit rng, count, 2).build()
    sizes = random_sizes(edit rng, count)
    positions = List.filled_by(count, at => at)
    var given = positions.filter(_ => rng.below(2) == 0)
    known = sizes_for(given, sizes)
    _ = length.resolve(known) catch missing {
      // The units are listed once each, and in the order that `needs` uses.
      expect missing.units == sum(missing.units.map(kind => unit(1, kind))).needs()
      given.extend(positions.filter(at => missing.units.has(all_units[at])))
    }

    expect length.resolve(sizes_for(given, sizes)) == length.resolve(sizes_for(positions, sizes))
  })
}

test "supplying what a failure lists is enough for a fit or a row" (seed: u64) {
  for_random_cases(seed, (edit rng) => {
    count = all_units.size
    inner = random_nested_contest(edit rng, count, 2).build()

    // Some units cancel between the two, and they have to stay canceled once others are supplied.
    outer = random_written(edit rng, count).build().plus(inner.times(rng.below(3)))
    sizes = random_sizes(edit rng, count)
    positions = List.filled_by(count, at => at)

    var for_fit = Sizes()
    _ = inner.fit_spans(outer) catch missing {
      for_fit = sizes_for(positions.filter(at => missing.units.has(all_units[at])), sizes)
    }

    fonts = sizes_for(positions[1..], sizes)
    expect inner.supply(for_fit).fit_spans(outer.supply(for_fit))
      == inner.supply(fonts).fit_spans(outer.supply(fonts))

    var given = positions.filter(_ => rng.below(2) == 0)
    known = sizes_for(given, sizes)
    _ = lay_out([inner, outer], known) catch missing {
      given.extend(positions.filter(at => missing.units.has(all_units[at])))
    }

    expect lay_out([inner, outer], sizes_for(given, sizes))
      == lay_out([inner, outer], sizes_for(positions, sizes))
  })
}

test "order doesn't matter in a sum, a minimum or a maximum" (seed: u64) {
  for_random_cases(seed, (edit rng) => {
    a = random_written(edit rng).build()
    b = random_written(edit rng).build()
    c = random_written(edit rng).build()
    expect a.plus(b).plus(c) == sum([c, a, b])
    expect a.min(b) == b.min(a) and a.max(b) == b.max(a)
    expect a.min(a) == a and a.max(a) == a

    sizes = sizes_for([rng.below(3)], random_sizes(edit rng))
    expect a.plus(b).supply(sizes) == a.supply(sizes).plus(b.supply(sizes))
  })
}

test "only the highest rank stretches" (seed: u64) {
  for_random_cases(seed, (edit rng) => {
    written = random_written(edit rng)
    length = written.build()
    expect length.rank == if written.rank() < 0 { none } else { some(written.rank()) }

    for _ in 0..4 {
      sizes = random_sizes(edit rng)
      growth = Ratio(rng.below(30), 1 + rng.below(4))
      setting = Setting {
        sizes: sizes.map(from_ratio),
        rank: written.rank(),
        growth: from_ratio(growth),
      }

      resolved = length.grown(growth).resolve(sizes_for([0, 1, 2], sizes))
      expect from_ratio(resolved).compare(written.size(setting)) == 0
    }
  })
}

test "only the highest rank shrinks, and stretch and shrink leave each other alone" (seed: u64) {
  for_random_cases(seed, (edit rng) => {
    expect_random_moves_as_written(edit rng, random_written(edit rng, has_shrink: true))
  })
}

fn expect_random_moves_as_written(edit rng: Rng, written: Written) {
  length = written.build()
  for _ in 0..4 {
    sizes = random_sizes(edit rng)
    expect_moves_as_written(length, written, sizes, Ratio(rng.below(30), 1 + rng.below(4)))
  }
}

test "the order of supplying or adding doesn't matter for lengths that shrink" (seed: u64) {
  for_random_cases(seed, (edit rng) => {
    a = random_written(edit rng, has_shrink: true).build()
    b = random_written(edit rng, has_shrink: true).build()
    c = random_close_contest(edit rng, [0, 1, 2]).build().max(a)
    sizes = random_sizes(edit rng)
    expect_same_in_any_order(c, sizes)
    expect a.plus(b).plus(c) == sum([c, a, b])
    expect a.min(b) == b.min(a) and a.max(b) == b.max(a)

    one = sizes_for([rng.below(3)], sizes)
    squeeze = Ratio(rng.below(6), 1 + rng.below(3))
    expect c.supply(one).squeezed(squeeze) == c.squeezed(squeeze).supply(one)
  })
}

test "the spans have the container sizes that fit, and no others" (seed: u64) {
  for_random_cases(seed, (edit rng) => {
    inner = random_written(edit rng)
    outer = random_written(edit rng)
    var sizes = random_sizes(edit rng)
    fonts = sizes_for([1, 2], sizes)
    spans = inner.build().supply(fonts).fit_spans(outer.build().supply(fonts))

    for at, span in spans {
      expect not span.from.is_negative() and span.has(span.from)
      if at > 0 {
        expect spans[at - 1].to is some(end) and end.compare(span.from) < 0
      }
    }

    // Try a grid of sizes, a huge one, and each edge along with the sizes just beside it.
    hair = Ratio(1, Int.max_value())
    var containers = List.filled_by(24, at => Ratio(at * at, 6))
    containers.push(Ratio.whole(Int.max_value()))
    for edge in spans.map(span => span.from) + spans.filter_map(span => span.to) {
      containers.extend([edge.minus(hair), edge, edge.plus(hair)])
    }

    for container in containers.filter(size => not size.is_negative()) {
      sizes[0] = container
      setting = Setting { sizes: sizes.map(from_ratio) }
      does_fit = inner.size(setting).compare(outer.size(setting)) <= 0
      expect spans.any(span => span.has(container)) == does_fit
    }
  })
}

test "a row gets as close to its container as it can, and stays within its limits" (seed: u64) {
  for_random_cases(seed, (edit rng) => {
    var row = List<Written>(), caps = List<Int>()
    for _ in 0..=rng.below(3) {
      caps.push(rng.below(40))
      stretchy = Written.plus(random_written(edit rng), :stretchy(rng.below(3), 1 + rng.below(2)))
      row.push(:min(stretchy, :fixed(caps[caps.size - 1])))
    }

    var sizes = random_sizes(edit rng)
    sizes[0] = Ratio(rng.below(100), 2)
    widths = lay_out(row.map(each => each.build()), sizes_for([0, 1, 2], sizes)).map(from_ratio)
    for at, width in widths { expect width.compare(exact(caps[at])) <= 0 }

    var whole_row = Written.fixed(0), total = exact(0)
    for at, each in row {
      whole_row = :plus(whole_row, each)
      total = total.add(widths[at])
    }

    natural = Setting { sizes: sizes.map(from_ratio), rank: whole_row.rank() }
    container = natural.sizes[0]
    is_full = whole_row.size(natural).compare(container) >= 0
    for at, each in row {
      if is_full or each.rank() < natural.rank {
        expect widths[at].compare(each.size(natural)) == 0
      }
    }

    if is_full { return }
    expect total.compare(container) <= 0
    for step in 0..12 {
      other_total = whole_row.size(Setting { ..natural, growth: exact(step * step * step, 4) })
      expect total.compare(container) == 0 or total.compare(other_total) >= 0
    }
  })
}

test "a row's lengths all have one growth, the first that fills it or comes closest" (seed: u64) {
  for_random_cases(seed, (edit rng) => {
    row = List.filled_by(1 + rng.below(4), _ => match rng.below(4) {
      0 => random_written(edit rng)
      1 => Written.stretchy(rng.below(4) - 1, 1 + rng.below(2))
      else => random_hills(edit rng)
    })

    var sizes = random_sizes(edit rng)
    sizes[0] = Ratio(rng.below(40), 2)
    expect_laid_out_as_written(row, sizes)
  })
}

test "a placed length is as long as was written, however it stretches or shrinks" (seed: u64) {
  for_random_cases(seed, (edit rng) => {
    expect_random_moves_as_written(edit rng, random_placed(edit rng))
  })
}

test "placing is like resolving the parent first, and needs no other units" (seed: u64) {
  for_random_cases(seed, (edit rng) => {
    count = all_units.size
    child = random_written(edit rng, count, has_shrink: true).build()
    parent = random_written(edit rng, count, has_shrink: true).build()
    placed = child.placed_in(parent)
    if not child.needs().has(:container) { expect placed == child }
    for kind in placed.needs() {
      expect parent.natural().needs().has(kind) or (kind != :container and child.needs().has(kind))
    }

    var sizes = random_sizes(edit rng, count)
    positions = List.filled_by(count, at => at)
    outer = sizes_for(positions, sizes)
    width = parent.resolve(outer)
    sizes[0] = if width.is_negative() { Ratio.whole(0) } else { width }
    expect placed.resolve(outer) == child.resolve(sizes_for(positions, sizes))
  })
}

test "no parent takes a child past its limits" (seed: u64) {
  for_random_cases(seed, (edit rng) => {
    low = rng.below(7) - 3
    high = low + rng.below(7)
    child = Written.min(:max(random_written(edit rng), :fixed(low)), :fixed(high))
    placed = child.build().placed_in(random_written(edit rng).build())
    width = from_ratio(placed.resolve(sizes_for([0, 1, 2], random_sizes(edit rng))))
    expect width.compare(exact(low)) >= 0 and width.compare(exact(high)) <= 0
  })
}

test "a placed length may be supplied in any order" (seed: u64) {
  for_random_cases(seed, (edit rng) => {
    expect_same_in_any_order(random_placed(edit rng).build(), random_sizes(edit rng))
  })
}

test "a row of placed lengths stretches or shrinks as was written" (seed: u64) {
  for_random_cases(seed, (edit rng) => {
    row = List.filled_by(2, _ => random_placed(edit rng))
    expect_laid_out_as_written(row, random_sizes(edit rng))
  })
}
