// Tries the rules for rows on random lengths that can shrink.

import flexlength { Ratio, lay_out }
import random { Rng }
import ./checks { expect_laid_out_as_written }
import ./generators { for_random_cases, random_sizes, random_valleys, random_written }
import ./model { Exact, Setting, Written, all_units, exact, from_ratio, sizes_for, total_of }

fn random_row(edit rng: Rng) -> List<Written> {
  List.filled_by(1 + rng.below(5), _ => match rng.below(5) {
    0 => random_written(edit rng, has_shrink: true)
    1 => :plus(:fixed(rng.below(20) - 3), :shrinky(rng.below(5) - 1, rng.below(3)))
    2 => :plus(random_valleys(edit rng), :stretchy(rng.below(4) - 1, rng.below(2)))
    else => random_valleys(edit rng)
  })
}

// The container is small, so that most rows are too long.
fn tight_sizes(edit rng: Rng) -> List<Ratio> {
  var sizes = random_sizes(edit rng)
  sizes[0] = Ratio(rng.below(40), 2)
  sizes
}

fn widths_of(row: [Written], sizes: [Ratio]) -> List<Exact> {
  lay_out(row.map(each => each.build()), sizes_for([0, 1, 2], sizes)).map(from_ratio)
}

test "a row shrinks as the model's does, or else only stretches" (seed: u64) {
  for_random_cases(seed, (edit rng) => {
    row = random_row(edit rng)
    expect_laid_out_as_written(row, tight_sizes(edit rng))
  })
}

test "a row gives no more than it must, and a rank gives nothing while a higher one could" (
  seed: u64,
) {
  for_random_cases(seed, (edit rng) => {
    row = random_row(edit rng)
    sizes = tight_sizes(edit rng)
    natural = Setting { sizes: sizes.map(from_ratio) }
    container = natural.sizes[0]
    naturals = row.map(each => each.size(natural))
    if total_of(naturals).compare(container) <= 0 { return }

    widths = widths_of(row, sizes)
    overflow = total_of(widths).compare(container)
    expect overflow >= 0

    positions = List.filled_by(row.size, at => at)
    moved = positions.filter(at => widths[at].compare(naturals[at]) != 0)
    for rank in 0..3 {
      if overflow == 0 and moved.all(at => row[at].shrink_rank() >= rank) { continue }

      // This rank wasn't enough, so no other squeeze of it makes the row shorter.
      for step in 0..12 {
        setting = Setting { ..natural, shrink_rank: rank, squeeze: exact(step * step * step, 8) }
        others = positions.map(at => {
          if row[at].shrink_rank() != rank { return widths[at] }
          held(row[at].size(setting), naturals[at])
        })

        expect total_of(others).compare(total_of(widths)) >= 0
      }
    }
  })
}

fn held(width: Exact, natural: Exact) -> Exact {
  floor = if natural.compare(exact(0)) < 0 { natural } else { exact(0) }
  if width.compare(floor) < 0 { floor } else { width }
}

test "nothing in a row shrinks past its limits, or below 0pt" (seed: u64) {
  for_random_cases(seed, (edit rng) => {
    var row = random_row(edit rng)
    floors = row.map(_ => rng.below(12) - 6)
    caps = floors.map(floor => floor + rng.below(20))
    for at in 0..row.size {
      row[at] = :min(:max(row[at], :fixed(floors[at])), :fixed(caps[at]))
    }

    sizes = tight_sizes(edit rng)
    natural = Setting { sizes: sizes.map(from_ratio) }
    naturals = row.map(each => each.size(natural))
    is_too_long = total_of(naturals).compare(natural.sizes[0]) > 0
    for at, width in widths_of(row, sizes) {
      expect width.compare(exact(floors[at])) >= 0 and width.compare(exact(caps[at])) <= 0
      if is_too_long {
        expect width.compare(exact(0)) >= 0 or width.compare(naturals[at]) >= 0
      }
    }
  })
}

test "supplying what a failure lists is enough for a row that may have to shrink" (seed: u64) {
  for_random_cases(seed, (edit rng) => {
    count = all_units.size
    var row = random_row(edit rng)

    // This limit only matters once the length has shrunk.
    floor = Written.min(:relative(1, rng.below(count)), :fixed(5))
    row.push(:max(:plus(:fixed(9), :shrinky(1, rng.below(3))), floor))
    lengths = row.map(each => each.build())

    var sizes = random_sizes(edit rng, count)
    sizes[0] = Ratio(rng.below(80), 2)
    positions = List.filled_by(count, at => at)
    var given = positions.filter(_ => rng.below(3) > 0)
    known = sizes_for(given, sizes)
    _ = lay_out(lengths, known) catch missing {
      expect missing.units.all(kind => known.get(kind) is none)
      given.extend(positions.filter(at => missing.units.has(all_units[at])))
    }

    expect lay_out(lengths, sizes_for(given, sizes))
      == lay_out(lengths, sizes_for(positions, sizes))
  })
}
