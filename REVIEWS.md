# Reviews

## 2027-01-07, at b14f2bf

One bug, which is in the time that placing takes. No wrong answer or panic was seen.

### What was tried
- About 155,000 random cases, against a separate model in exact fractions. They mixed sums, scaling,
  limits, placing, stretch and shrink, with many ties and with negative amounts. Each was resolved,
  printed and read back, supplied in several orders (compared by `==`), fitted and laid out.
- About 58,000 children and parents that resolve without one unit's size. The placed length did too.
- 7,000 Ratios from extreme Ints and floats, printed and converted. Odd unit names, the highest and
  lowest ranks, and an empty row.
- Rows of 10,000 with ties, measured floats and many ranks. Each took under half a second.
- About 170 kinds of nested box and 700 threads of replies, written out and placed in both orders.

### Bug: placing 14 boxes that each use their parent once takes a minute
**Input.** A box is 90% of its parent, less a padding of 2em that's at most 20pt, and is at least
10em. Its padding isn't a share, and it uses its parent only once.

```stet
fn box_in(parent: Length) -> Length {
  parent.times(Ratio(9, 10)).minus(unit(2, em).min(points(20))).max(unit(10, em))
}

box = box_in(percent(100))
var written = percent(100), placed = percent(100)
for _ in 0..14 {
  written = box_in(written)
  placed = box.placed_in(placed)
}
```

**The right answer** is about the same time for both. README.md says "Placing a child takes about as
long as building it again, with the parent written in place of 100%", and only warns of doubling
where a length is used twice at each step. Written out, 200 levels take a few milliseconds.

**What it did.** In a built program, each level took about four times as long to place as the last,
and its printed form doubled. The widths were right.

| Levels | Written out | Placed | Printed bytes, written out | Printed bytes, placed |
|-|-|-|-|-|
| 5 | under 1 ms | 1 ms | 186 | 924 |
| 10 | under 1 ms | 0.3 s | 448 | 45,159 |
| 12 | under 1 ms | 4 s | 573 | 205,635 |
| 14 | under 1 ms | 61 s | 710 | 922,657 |

- The last call alone took 46 s, and `box_in(placed)` on that very parent took 0.4 ms.
- A run to 15 levels was stopped after 280 s. From the inside out, by `placed.placed_in(box)`, 13
  levels took 145 s.
- It isn't just this box. Of 160 random nests whose boxes use their parent once, 37 took over 2 s to
  reach 30 levels. `parent.times(Ratio(9, 10)).minus(unit(2, em).max(points(20))).min(points(960))`
  with `.max(points(100))` took 73 s to place 13 deep, and over four minutes from the inside out.

### For the owner to decide
Each of these was seen. All but the first are in README.md or NOTES.md, and look deliberate.
1. **Should a placed thread be quick if its floor has a share?** NOTES.md promises speed for any
   floor, and README.md for one that's "the same at every level". With indents of 2em and a floor of
   `max(25%, 100pt)`, 200 replies take 7 s to place from the outside in, and 83 s from the inside out.
   Written out with that floor they take 7 ms, but there the 25% is of the page and not of the parent.
2. **Should a negative parent count as 0pt?** 100% placed in `75% - 2em` is 0 in a container of 20
   with an em of 12, while the parent is -9. This is the open question in NOTES.md.
3. **Should a sum let a lower rank move once the higher one is used up?** In a container of 150, a row
   of `max(100pt + shrink(1, rank: 2), 90pt)` and `100pt + shrink(1)` is [90, 60]. Their sum, as one
   length, stops at 190 and overflows. Stretch never hands over, even in a row: in 300,
   `min(stretch(1, rank: 2), 50pt)` and `stretch(1)` are [50, 0].
4. **Should fitting count shrink?** `100pt + shrink(1)` fits 100% only at `[100pt or more]`, though
   `lay_out` fits it into 80.
5. **May a length ask for a unit that can't matter?** `max(50%, 100pt) + min(50%, 100pt) - 50%` is
   always 100pt, but won't resolve without a container. Placed in `3ch`, it needs `ch`.

The owner has already accepted that a row can lay out in a wide container, and fail with `Missing` in
a narrow one.
