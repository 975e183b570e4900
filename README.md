# flexlength

A Stet package for lengths that aren't known yet, such as "half the container minus two ems, but at
least 100 points". It simplifies them, takes the sizes of units as they become known, and resolves
them to points. All arithmetic is on exact fractions of any size.

Add it with `stet add PATH/TO/flexlength layout/flexlength`, and then:

```stet
import layout/flexlength { Sizes, Unit, lay_out, percent, points, stretch, unit }

const em: Unit = :named("em")

fn main() {
  column = percent(50).minus(unit(2, em)).max(points(100))
  Console.print("{column} needs {column.needs()}")  // max(50% - 2em, 100pt) needs [container, em]

  in_font = column.supply(Sizes.of(em, 12))
  Console.print("{in_font}")                         // max(50% - 24pt, 100pt)
  Console.print("{in_font.fit_spans(points(300))}")  // [0pt to 648pt]

  page = Sizes.of(:container, 600)
  Console.print("{in_font.resolve(page)}")           // 276

  row = [in_font, stretch(1).min(points(50)), stretch(2)]
  Console.print("{lay_out(row, page)}")              // [276, 50, 274]
}
```

demo/main.stet lays out a page at several widths. Build it with `stet build demo/main.stet -o tmp/demo`.

## Calls

An amount is an Int or a `Ratio`, such as `Ratio(3, 2)`. Results are Ratios, which have `to_float()`
and `to_int(rounding)`. `Ratio.from_float(x)` takes a measured size in.

| Call | What it gives |
|-|-|
| `points(n)`, `picas(n)`, `inches(n)`, `millimeters(n)`, `centimeters(n)` | A fixed length, at 72 points to the inch |
| `percent(n)` | A share of the container |
| `unit(n, :named("em"))` | An amount of any unit that you name |
| `stretch(n, rank: 2)` | 0 points that can grow. The rank is any Int, and 1 if it's left out |
| `a.plus(b)`, `a.minus(b)`, `a.times(n)`, `sum(list)` | Sums and scaling |
| `a.max(b)`, `a.min(b)` | At least `b`, and at most `b`. These also hold while a length stretches |
| `Sizes()`, `Sizes.of(unit, n)`, `sizes.also(unit, n)`, `sizes.add(unit, n)` | Known sizes, in points. `add` edits in place. A negative size, or two for one unit, fails with `BadSize` |
| `a.supply(sizes)`, `a.needs()` | The length with those sizes put in, and the units that it still has |
| `a.resolve(sizes)` | Its points, before any stretching |
| `a.fit_spans(b)` | The spans of container sizes at which `a` is no longer than `b` |
| `lay_out(row, sizes)` | Each length's points, once the row has stretched to fill the container |
| `a.rank`, `a.natural()`, `a.grown(points)` | Its stretch's rank, and the length with no growth or with that much for each 1 of stretch |

`resolve`, `fit_spans` and `lay_out` fail with `Missing`, which lists the units that they lack.
Wherever two ranks of stretch meet, the lower one stays at its natural size.

Simplifying is cautious. It can keep a branch that never matters, and then `needs` lists that
branch's units too. `==` compares simplified forms, so two lengths can always be the same size and
still differ, as `max(a, b) + min(a, b)` and `a + b` do.

A sum or a row of 10,000 limits takes a fraction of a second. The time grows with the square of how
deeply limits are nested, and of how many branches one limit keeps. A part that's used twice counts
twice, so using a length twice in each of many nested steps can double its size every time.

## What's proved

These hold for all lengths and all sizes of the units, for calls that return.

- `plus`, `minus`, scaling, `min` and `max` give exactly the size that they should, whatever is
  simplified. So a dropped branch could never have mattered.
- In `plus`, `minus`, `min` and `max`, the result has the higher rank, and the lower-ranked length
  counts only at its natural size.
- `supply` doesn't change a length's size, and its result no longer depends on what was supplied.
  So supplying units one at a time gives the same size as supplying them together.
- When `resolve` succeeds, its answer is the length's natural size.
- A size is refused exactly when it's negative or contradicts an earlier one.

That dividing by a common factor leaves no remainder is checked on every call.

## What's only tested

Examples cover all of these, and most are also tried on random lengths, against a plain model or
the rule itself.

- Supplying units one at a time, in any order, gives a length that's `==` to supplying them together.
- Supplying what `needs` lists is enough for `resolve` to succeed.
- `fit_spans`, `lay_out` and `sum`.
- The calls that make a first length, such as `percent`, and `Ratio`'s own arithmetic, conversions
  and printing.
- Which branches get dropped, and how a length prints.
