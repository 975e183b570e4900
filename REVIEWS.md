# Reviews

Both bugs below are fixed, and the owner has settled every question. README.md says what's quick today.

## 2027-01-07, at b14f2bf

One bug, which is in the time that placing takes. No wrong answer or panic was seen.

### What was tried
- About 155,000 random cases, against a separate model in exact fractions. They mixed sums, scaling,
  limits, placing, stretch and shrink, with many ties and with negative amounts. Each was resolved,
  printed and read back, supplied in several orders (compared by `==`), fitted and laid out.
- About 58,000 children and parents that resolve without one unit's size. The placed length did too.
- 7,000 Ratios from extreme Ints and floats, printed and converted. Odd unit names, the highest and
  lowest ranks, and an empty row.
- Rows of 10,000 with ties, measured floats and many ranks. Each took under half a second.
- About 170 kinds of nested box and 700 threads of replies, written out and placed in both orders.

### Bug: placing 14 boxes that each use their parent once takes a minute
**Input.** A box is 90% of its parent, less a padding of 2em that's at most 20pt, and is at least
10em. Its padding isn't a share, and it uses its parent only once.

```stet
fn box_in(parent: Length) -> Length {
  parent.times(Ratio(9, 10)).minus(unit(2, em).min(points(20))).max(unit(10, em))
}

box = box_in(percent(100))
var written = percent(100), placed = percent(100)
for _ in 0..14 {
  written = box_in(written)
  placed = box.placed_in(placed)
}
```

**The right answer** is about the same time for both. README.md says "Placing a child takes about as
long as building it again, with the parent written in place of 100%", and only warns of doubling
where a length is used twice at each step. Written out, 200 levels take a few milliseconds.

**What it did.** In a built program, each level took about four times as long to place as the last,
and its printed form doubled. The widths were right.

| Levels | Written out | Placed | Printed bytes, written out | Printed bytes, placed |
|-|-|-|-|-|
| 5 | under 1 ms | 1 ms | 186 | 924 |
| 10 | under 1 ms | 0.3 s | 448 | 45,159 |
| 12 | under 1 ms | 4 s | 573 | 205,635 |
| 14 | under 1 ms | 61 s | 710 | 922,657 |

- The last call alone took 46 s, and `box_in(placed)` on that very parent took 0.4 ms.
- A run to 15 levels was stopped after 280 s. From the inside out, by `placed.placed_in(box)`, 13
  levels took 145 s.
- It isn't just this box. Of 160 random nests whose boxes use their parent once, 37 took over 2 s to
  reach 30 levels. `parent.times(Ratio(9, 10)).minus(unit(2, em).max(points(20))).min(points(960))`
  with `.max(points(100))` took 73 s to place 13 deep, and over four minutes from the inside out.

### For the owner to decide
Each of these was seen. All but the first are in README.md or NOTES.md, and look deliberate.
1. **Should a placed thread be quick if its floor has a share?** NOTES.md promises speed for any
   floor, and README.md for one that's "the same at every level". With indents of 2em and a floor of
   `max(25%, 100pt)`, 200 replies take 7 s to place from the outside in, and 83 s from the inside out.
   Written out with that floor they take 7 ms, but there the 25% is of the page and not of the parent.
2. **Should a negative parent count as 0pt?** 100% placed in `75% - 2em` is 0 in a container of 20
   with an em of 12, while the parent is -9. This is the open question in NOTES.md.
3. **Should a sum let a lower rank move once the higher one is used up?** In a container of 150, a row
   of `max(100pt + shrink(1, rank: 2), 90pt)` and `100pt + shrink(1)` is [90, 60]. Their sum, as one
   length, stops at 190 and overflows. Stretch never hands over, even in a row: in 300,
   `min(stretch(1, rank: 2), 50pt)` and `stretch(1)` are [50, 0].
4. **Should fitting count shrink?** `100pt + shrink(1)` fits 100% only at `[100pt or more]`, though
   `lay_out` fits it into 80.
5. **May a length ask for a unit that can't matter?** `max(50%, 100pt) + min(50%, 100pt) - 50%` is
   always 100pt, but won't resolve without a container. Placed in `3ch`, it needs `ch`.

The owner has already accepted that a row can lay out in a wide container, and fail with `Missing` in
a narrow one.

## 2027-01-07, at e11c401

One more bug in the time that placing takes. No wrong answer or panic was seen. The code hasn't changed
since the review above, so its bug and its five questions are still open.

### What was tried
- About 3,300 threads of replies, aiming for 200 levels. Their first parents were nested boxes or wide
  columns. Their floors were deep, shares of the first parent, or different at each level. Their
  indents were floats or had limits, and some had stretch or shrink in each position.
- 60,000 random lengths that were supplied, grown, squeezed or placed partway through being built, with
  floats and with limits of over 32 branches. Supplying in turn was always `==` to supplying together,
  and `sum` to repeated `plus`. Each case also printed, fitted and laid out a row without a panic.
- Tables and trees of up to 10,000 cells, running maximums, limits nested 10,000 deep, and rows of
  10,000 with thousands of denominators. Some were timed with exact fractions and again with floats.
- The package inside a web page, with boxes 400 deep, floats and extreme Ints. slow/own_claims.sh passes.

### Bug: placing 15 replies that can stretch takes a minute and a half
**Input.** A reply is its parent less 2em, at least 100pt and no wider than its parent. It can also
stretch, up to its parent's width.

```stet
reply = percent(100).minus(unit(2, em)).plus(stretch(1)).max(points(100)).min(percent(100))
var placed = percent(100)
for _ in 0..15 { placed = reply.placed_in(placed) }
```

**The right answer** takes milliseconds. A parent's stretch isn't passed on, so this has the same size
as a thread in which only the last reply stretches. Placing 200 levels of that takes 5 ms, and the
result prints in under 120 bytes.

The same happens in the very thread that README.md's Speed section promises, if its floor is flexible:

```stet
floor = points(100).plus(stretch(1)).plus(shrink(1))
reply = percent(100).minus(unit(2, em)).max(floor).min(percent(100))
```

That floor is the same at every level. Written out, 200 levels take 8 ms, and README.md says "It's as
quick to write each level in terms of 100%, and place it in its parent."

**What it did.** In a built program, the printed form doubled at each level, and the time more than
doubled. The widths were right. Both runs were stopped after 280 s.

| Levels | Reply that stretches | Flexible floor | Printed bytes, for either |
|-|-|-|-|
| 10 | 0.7 s | 0.1 s | about 28,000 |
| 15 | 96 s | 6 s | about 885,000 |
| 16 | 247 s | 14 s | about 1,770,000 |
| 19 | not reached | 163 s | 14,155,798 for the floor |

- Unlike the bug above, this one needs stretch or shrink. Without them, both threads are quick.
- Placed from the inside out, by `placed.placed_in(reply)`, both are quick too.
- With a floor of just `100pt + shrink(1)` or `100pt + stretch(1)`, 200 levels take 1 s, or 6 s to 9 s if
  each indent is in a new unit. Written out, those take 3 ms and about 0.1 s.

### For the owner to decide
1. **Should a thread be quick if its indent has a limit, or its floor varies?** NOTES.md promises speed
   for "an indent" and "a floor", with no conditions. README.md and the ticket about replies promise
   less. Written out, with an indent of `min(2em, 20pt)`, 20 levels take 79 s and print as 40 MB. With
   a floor in a new unit at each level, 15 levels take 7 s. Either the code or that line should change.
2. **May a measured float make building over 20 times slower?** README.md suggests `Ratio.from_float`,
   and doesn't warn of this. In a tree of 10,000 cells that are each their own unit, let each box be
   the widest of its 10 children plus 1.2em, with a cap in points. Building it takes 2.3 s if 1.2 is
   `Ratio(6, 5)`, and 54 s if it's a float. At 1,000 cells, that's 0.1 s and 1.5 s.
3. **Is the cube in README.md acceptable for a long page?** Stacking blocks of unknown heights, each no
   higher up than a fixed place, is `y = y.max(points(20 * at)).plus(unit(1, :named("h{at}")))`. That
   takes 10 s for 400 blocks, and 146 s for 1,000.
