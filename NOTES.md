# Notes

## Open questions about the spec
None.

## Rules that must always hold
1. However a length is simplified, it's exactly as long as what was written, at every size of every
   unit and however far it stretches or is squeezed. Nothing is rounded.
2. A branch of a minimum or maximum is dropped only when it can never matter.
3. Supplying units one at a time, in any order, gives exactly the same length as supplying them
   together.
4. Higher-ranked stretch always overrides lower-ranked stretch in a sum, and so does higher-ranked
   shrink with lower-ranked shrink. Stretch and shrink never override each other.
5. Supplying what a length says it needs is enough to resolve it, and no missing size is guessed.
6. The container sizes that are reported as fitting are all those that fit, and no others.
7. A row never stretches past its container, and nothing in it stretches past its own limit.
8. If shrinking can make a row that's too long fit, it ends up exactly as long as its container.
   Otherwise it's as short as its lengths allow, with one squeeze for each rank. No rank gives
   anything while the higher ranks could still make the row shorter.
9. Nothing in a row shrinks past a limit of its own, or from a positive width to a negative one.
10. A placed length is exactly as long as the child would be with the parent's natural width as its
    container, or with 0pt if that width is negative.
11. A placed length needs only the parent's units and the child's named units.

## Other rules
- A limit holds while a length stretches or shrinks, so `min(stretch, 300pt)` grows to 300pt and stops.
- A higher rank overrides a lower one even when it's capped or has cancelled. Space can then be left
  over. Only between the lengths of a row does a lower rank of shrink get a turn.
- A length never stretches and shrinks at once. Once it's squeezed, grown or made natural, it has
  neither left. Outside a row, a squeeze may take it below 0pt.
- A minimum or maximum treats two ranks as a sum does: the lower one stays at its natural size. So the
  minimum of two bare stretches of different ranks is 0pt.
- Fitting uses natural sizes.
- A placed length has the child's stretch and shrink, with their amounts and ranks, and none of the
  parent's. A named unit means the same in both, and a share that's left is of the parent's container.
- Placing needs no sizes and never fails. A child that doesn't need the container comes back unchanged.
- 50 boxes that each use their parent once stay symbolic and quick to use, written out or placed in
  either order. So does a thread of 200 replies, but only with the indents, floors, stretch and shrink
  that README.md's Speed section allows. Other nests may be slow.
- Supplying may leave a branch that never matters, and that branch's units are then still needed, as
  `ch` is in `max(50% + 2pt, min(50% + 1pt, 9ch))`.
- The container and other units are never negative, so a negative size is refused. A length itself
  may be negative.
- Pixels aren't a fixed unit, since they vary by device. They're a named unit like any other, and no
  name has a built-in size, not even "pt" or "mm".
- A named unit prints the same way in a length, by itself and in any message. A name that isn't all
  ASCII letters, or is empty, "pt" or "container", is in brackets, as in `2[3d]`. A `]` in it is
  doubled. The real container is `%` in a length, and `container` elsewhere.
- A unit's size is supplied in points, and not in terms of another unit.
- A stretch of amount 0, or one that's scaled by 0, has no rank and overrides nothing. Stretch that
  cancelled or can't grow keeps its rank, and prints as `stretch(0, rank: 2)`.
- An amount of stretch may be negative, as after a subtraction. That length shortens as its row grows.
- Amounts of shrink that are 0, negative or cancelled follow those rules for stretch. Shrink prints as
  stretch does, and after it when they're side by side, even if either has cancelled.
- A row grows only until it first fills its container. If it never does, it stops where it first
  comes closest. If its natural sizes fit, its shrink plays no part.
- In a row that's too long, nothing stretches. Each rank of shrink takes a turn, from the highest
  down. Its lengths share the smallest squeeze that makes the row fit or, if none does, the smallest
  that makes it shortest. A row that's still too long after that isn't a failure.
- In a row, a width is held at 0pt, or at its natural size if that's negative, while the others go on
  shrinking. A negative amount of shrink makes its length longer as its rank is squeezed.
- A row that fits doesn't need a unit that only matters to its shrink, as `em` does in
  `max(100pt + shrink(1), min(1em, 50pt))`. So it can be laid out in a wide container, and fail with
  `Missing` in a narrow one.
- A row that's too long needs the units that any row does, and those of all its shrink, even of a rank
  that gives nothing. Whenever `lay_out` fails, it lists both, so supplying what it lists is enough.
- `lay_out` needs the container's size even if nothing in the row stretches.
- Equal lengths count as fitting, so a span includes both of its ends.
- Each end of a span prints as a length of that many points does, as in `0pt to (1000/3)pt`.
