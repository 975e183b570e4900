# flexlength

This is a Stet package for page and screen code that has to pass lengths around before it knows any
sizes. An example is "half the container minus two ems, but at least 100 points". The package keeps
such a length simplified, says which sizes it still needs, and turns it into points once it has them.
All arithmetic is on exact fractions of any size, so nothing is rounded.

## Using it

Add the package with `stet add PATH/TO/flexlength layout/flexlength`. Then build a length, `supply` the
sizes that you know so far, and `resolve` it once you know the rest. For lengths that sit side by side,
call `lay_out`, which stretches or shrinks them to suit their container.

This program prints what its comments show.

```stet
import layout/flexlength { Sizes, Unit, lay_out, percent, points, shrink, stretch, unit }

const em: Unit = :named("em")

fn main() {
  column = percent(50).minus(unit(2, em)).max(points(100))
  Console.print("{column} needs {column.needs()}")  // max(50% - 2em, 100pt) needs [container, em]

  in_font = column.supply(Sizes.of(em, 12))
  Console.print("{in_font}")                         // max(50% - 24pt, 100pt)
  Console.print("{in_font.fit_spans(points(300))}")  // [0pt to 648pt]

  page = Sizes.of(:container, 600)
  Console.print("{in_font.resolve(page)}")           // 276

  row = [in_font, stretch(1).min(points(50)), stretch(2)]
  Console.print("{lay_out(row, page)}")              // [276, 50, 274]

  margin = points(40).plus(shrink(1, rank: 2)).max(points(4))
  tight = [margin, points(620).plus(shrink(1)), margin]
  Console.print("{lay_out(tight, page)}")            // [4, 592, 4]

  article = percent(80).plus(unit(2, em))
  figure = percent(50).placed_in(article)
  Console.print("{figure}")                          // 40% + 1em
}
```

demo/main.stet lays out a page at several widths. Build it with `stet build demo/main.stet -o tmp/demo`.

## Calls

A length's *natural size* is its size before it stretches or shrinks. The *growth* is how many points
a stretch of amount 1 has grown by, and the *squeeze* is how many a shrink of amount 1 has lost.

An amount is an Int or a `Ratio`, such as `Ratio(3, 2)`. Results are Ratios, which have `to_float()`
and `to_int(rounding)`. `Ratio.from_float(x)` takes a measured size in. `Ratio(n, 0)` panics.

| Call | What it does |
|-|-|
| `points(n)`, `picas(n)`, `inches(n)`, `millimeters(n)`, `centimeters(n)` | These make a fixed length, at 72 points to the inch. |
| `percent(n)` | This makes a share of the container. |
| `unit(n, :named("em"))` | This makes an amount of any unit that you name. |
| `stretch(n, rank: 2)` | This makes 0 points that can grow. The rank is any Int, and is 1 if it's left out. |
| `shrink(n, rank: 2)` | This makes 0 points that can get shorter, by `n` for each point of squeeze. It's ranked in the same way. |
| `a.plus(b)`, `a.minus(b)`, `a.times(n)`, `sum(list)` | These add and scale lengths. A length may be negative. |
| `a.max(b)`, `a.min(b)` | The result is at least `b`, or at most `b`. That limit also holds while it stretches or shrinks. |
| `child.placed_in(parent)` | This takes the child's shares of the parent. Any share that's left is of the parent's own container. |
| `Sizes()`, `Sizes.of(unit, n)`, `sizes.also(unit, n)`, `sizes.add(unit, n)` | These record known sizes, in points and never in another unit. `also` makes a copy, and `add` edits in place. A negative size, or two different ones for a unit, fails with `BadSize`. |
| `a.supply(sizes)`, `a.needs()` | The first puts those sizes in, and the second lists the units that are left. |
| `a.resolve(sizes)` | This gives the natural size in points. |
| `a.fit_spans(b)` | This gives the spans of container sizes at which `a` is no longer than `b`, at their natural sizes. A span includes both of its ends. |
| `lay_out(row, sizes)` | This gives each length's points, once the row has stretched to fill the container, or shrunk to fit it. |
| `a.rank`, `a.shrink_rank` | These are the ranks of its stretch and of its shrink. |
| `a.natural()`, `a.grown(ratio)`, `a.squeezed(ratio)` | These give the length at its natural size, at that growth, or at that squeeze, which may take it below 0pt. A negative growth or squeeze panics. |

`resolve`, `fit_spans` and `lay_out` fail with `Missing`, which lists the units that they lack.

Wherever two ranks of stretch meet, the lower one stays at its natural size. The same goes for two
ranks of shrink in one length. A length may have both stretch and shrink, but never does both at once.

In a row that's too long, nothing stretches. The highest rank of shrink gives way first, and each
lower rank gives only what the higher ones couldn't. No width shrinks below 0pt, and a negative one
gets no shorter. If the row still doesn't fit, `lay_out` returns those widths anyway.

`placed_in` needs no sizes and never fails. A share is of the parent's natural size, and the child
keeps only its own stretch and shrink. A named unit means the same in both, so to give the child a
font of its own, supply its em first. No container is negative, so a negative parent counts as
0pt. That's why 50% placed in `75% - 2em` is `max(0pt, 37.5% - 1em)`.

Simplifying is cautious, so a length may need a unit that can't change its size. Supplying can leave a
branch that never matters, and `ch` is still needed in `max(50% + 2pt, min(50% + 1pt, 9ch))`. Likewise
`max(50%, 100pt) + min(50%, 100pt) - 50%` is always 100pt, but won't resolve without a container.
`==` compares simplified forms, so that length isn't equal to `points(100)`.

NOTES.md has the finer rules, such as how cancelled stretch behaves and how odd names print.

## Speed

The main thing to avoid is a deep nest that uses its parent twice at each level. Unless it's a thread
of the kind below, the time can double with every level.

### What's quick

**Long rows.** `sum` or `lay_out` on 10,000 limits takes a fraction of a second, even if the row
shrinks and each length has a rank of its own.

Building either of the next two takes a second or so at most, and so does printing, supplying,
resolving, comparing, fitting or laying it out. Each may be written out, or have its levels written in
terms of 100% and placed, from the outside in or from the inside out.

**50 boxes that each use their parent once.** They and their paddings may have any limits, and may
differ from level to level.

**A thread of 200 replies,** where each is `parent.minus(indent).max(floor).min(parent)` or
`parent.minus(indent).max(parent.min(floor))`. From 100%, with indents of 2em, the last reply is just
`min(100%, max(100% - 400em, 100pt))`. The thread has to keep to these conditions:
- Each indent is a positive amount of points or named units. If it's the same at every level, it may
  have an upper limit, a lower limit or both, of that same kind.
- The floor is the same at every level, and has no share if the thread is placed.
- The first parent may have a limit.
- If the thread is placed, its replies may have stretch or shrink anywhere.

### What's slow, and the way around

**Nests that can double at each level.** The way around is to work one level at a time: resolve each
box, and give its size to the next as the container.

| If | Then | Another way around |
|-|-|-|
| A thread's floor differs from level to level. | With a new unit in each floor, 20 levels take over ten seconds. | |
| A placed thread's floor has a share. | It may double at each level. Even with `max(25%, 100pt)`, 200 levels take seconds, and far longer from the inside out. | Write the thread out, if the share may be of the page and not of each parent. |
| A written-out thread adds stretch at every level. | 15 levels take seconds. | Place its replies, if each needn't stretch with its parent. |
| Each step uses a length twice in some other way, as in `inner = outer.minus(outer.times(Ratio(1, 10)).max(points(2)))`. | Resolving takes a second at 20 levels, and half a minute at 25. Placing 20 such boxes can take over ten seconds. | |

**Huge fractions.** The way around is to write `Ratio(6, 5)` for 1.2, and to round a measured amount
to the precision that you need, as in `Ratio(1203, 1000)`.

| If | Then |
|-|-|
| Each level of a nest is scaled by a float. `Ratio.from_float(1.2)` has a 16-digit denominator. | The nest is many times slower to use. |
| The stretch or the shrink of one rank has thousands of different denominators. | A row of 10,000 can take 15 seconds. |

**Very wide or very deep limits.** The time grows with the square of how deeply limits are nested, and
of how many branches one limit keeps. A limit whose sizes are all known is just a number, so it helps
to supply what you know before you build on it.

| If | Then |
|-|-|
| A thread's first parent has about 40 branches, or has 10 and every indent is in a new unit. | 200 replies can take seconds. |
| A thread's floor has limits nested three or more deep. | 200 replies can take seconds. |
| Each branch also has many units, as after `y = y.max(a).plus(b)` with new units each time. | The time grows with the cube, and 300 such steps take about five seconds. |
| Limits are nested 200,000 deep. | They run out of stack, which panics. |

## What's proved

These hold for all lengths and all sizes of the units, however large or fine.

**Building lengths**
- `points`, `picas`, `inches`, `millimeters`, `centimeters`, `percent`, `unit`, `stretch` and `shrink`
  have exactly the size and ranks that they should.
- So do `plus`, `minus`, `times`, `sum`, `min` and `max`, whatever is simplified. So a dropped branch
  could never have mattered.
- In `plus`, `minus`, `sum`, `min` and `max`, the result has the highest rank of stretch and the
  highest of shrink. Stretch or shrink of a lower rank counts as 0pt, and neither affects the other.
- A length needs no unit that it wasn't built from.
- `Ratio(a, b)` and a Ratio's `plus`, `minus`, `times` and `compare` are exact.

**Supplying and resolving**
- `Sizes.of`, `also` and `add` refuse a size exactly when it's negative or isn't `==` to an earlier
  one for that unit. Otherwise they record it, and change no other. A refused `add` changes nothing.
- `supply` doesn't change a length's size or ranks. Its result needs no unit that was supplied, and no
  new one. Supplying in turn gives the same size and ranks as supplying together.
- `natural`, `grown` and `squeezed` give the size at that growth or squeeze, with no stretch or shrink
  left.
- A unit that `needs` leaves out can't change the size, and `resolve` succeeds if it's given those
  that are listed.
- When `resolve` succeeds, its answer is the natural size, whatever size any other unit has. So
  nothing is guessed.
- `Missing` lists at least one unit. Each has no size yet, and is one that a length needs or, in
  `lay_out`, the container.

**Placing**
- A placed length has the child's ranks. However far it stretches or is squeezed, it's exactly as long
  as the child would be in a container of the parent's natural size, or of 0pt if that's negative.
- So resolving it gives the same number as resolving the parent, and then the child in that container,
  as long as none of those calls fails with `Missing`.
- It needs only the parent's units and the child's named units.
- A child that doesn't need the container comes back unchanged.

**Fitting**
- The spans from `a.fit_spans(b)` hold every container size at which `a` is no longer than `b`, and no
  other. That compares natural sizes, so a length that would only fit by shrinking doesn't count.
- The spans are in order, none is empty, and no two touch.
- `fit_spans` succeeds if neither length needs any unit but the container.

**Rows**
- If a row's natural sizes fit, nothing shrinks, and the row never passes its container. The lengths
  with the top rank of stretch share one growth, and the others keep their natural sizes. It's the
  smallest growth that fills the container or, if none does, the smallest that comes closest.
- If a row is too long, nothing stretches, and a length with no shrink keeps its natural size. The
  ranks of shrink take turns, from the highest down. In its turn, a rank's lengths share the smallest
  squeeze that makes the row fit or, if none does, the smallest that makes it shortest.
- Shrinking never leaves a row shorter than its container. It takes no width below 0pt, and makes no
  negative width shorter.
- If a length stays within a limit at every growth and squeeze, so does its width in a row.
- `lay_out` succeeds if it's given the container and what each length needs.

### Where the proofs stop
- They cover calls that return. They don't show that a call ends, or that it never panics, and
  "succeeds" above means that it doesn't fail with `Missing`.
- They assume the claims of `big` and std. `big` doesn't prove its greatest common divisor, so
  nothing here is proved to be in lowest terms, which `==` on lengths and Ratios counts on.
- A length's size is that of its simplified form, as meaning.stet defines it. The claims' other terms
  are in vocabulary.stet, fractions.stet, unknowns.stet and curve.stet.

## What's checked on every call
- Dividing by a common factor leaves no remainder.
- The formula that `fit_spans` or `lay_out` solves has only one unknown.

## What's only tested

These aren't proved. They're tried on examples, or on random lengths against a plain model or the rule
itself.

- Supplying units one at a time gives a length that's `==` to supplying them together. That's tried
  with up to eight units, in any order and in overlapping groups, and with sizes of over 64 bits.
- Supplying just what `Missing` lists is enough. Units are listed once each, in order.
- Only tests show which branches get dropped and which units cancel, and so how short the list from
  `needs` is.
- The boxes and threads under Speed stay short, and so are quick to use, whether they're written out or
  placed.
- A placed length doesn't need a unit that drops out of the parent's natural size.
- `lay_out` needs the container even if nothing stretches. A row that fits doesn't need a unit that
  only matters to its shrink.
- If a row is left too long, no other squeeze of any rank would shorten it. That follows from the
  proved rule for each turn, but isn't a claim of its own.
- A printed length has the size and ranks of the length, when a separate reader works it out. Shrink
  prints after stretch.
- A span's ends print as lengths do, and a named unit prints the same way everywhere.
- A Ratio is in lowest terms, and converts and prints correctly. A refusal gives the right `BadSize`.
- A program that adds the package can be released. If its own claims rest on the package's, those are
  proved again there, in a minute or two. slow/own_claims.sh tries that, so run it after changing a
  proof.

To work on the package, start with AGENTS.md, which says where things are.
