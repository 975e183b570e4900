# Notes

## Open questions about the spec
- **How do limits and stretch combine?** The spec doesn't say. Here a limit also holds while a
  length stretches, so `min(stretch, 300pt)` grows to 300pt and stops.
- **Does lower-ranked stretch take over when higher-ranked stretch can't grow?** The spec says
  "always overrides", so it doesn't, even if the higher rank has reached a limit or was subtracted
  from itself. Space can then be left over.
- **What do two ranks mean in a minimum or a maximum?** The spec only covers sums. The same rule is
  used: the lower rank stays at its natural size. So the minimum of two bare stretches of different
  ranks is 0pt, which may surprise.
- **Does stretch count when one length is fitted inside another?** No. Both are taken at their
  natural sizes, since how far either stretches depends on the row that it's put in.
- **Do deeply nested boxes have to stay symbolic?** A length that's used twice is worked out twice. So
  "the parent minus 2em, at least 100pt, and no wider than the parent" doubles the work at each
  level, and 25 levels take minutes to build and resolve. Working out a shared part once would cure it,
  but needs a new form for formulas, and new proofs. README.md gives a way around it.
- **How hard should supplying try to drop branches?** It tries less than `min` and `max` do, so that
  the order of supplying can't show. It can leave `max(50% + 2pt, min(50% + 1pt, 9ch))`, which needs
  `ch` although that never matters. Trying harder could break rule 3.

## Rules that must always hold
1. Simplifying never changes how long a length is, and nothing is rounded.
2. A branch of a minimum or maximum is dropped only when it can never matter.
3. Supplying units one at a time, in any order, gives exactly the same length as supplying them
   together.
4. Higher-ranked stretch always overrides lower-ranked stretch in a sum.
5. Supplying what a length says it needs is enough to resolve it, and no missing size is guessed.
6. The container sizes that are reported as fitting are all those that fit, and no others.
7. A row never stretches past its container, and nothing in it stretches past its own limit.

## Other rules
- The container and other units are never negative, so a negative size is refused. A length itself
  may be negative.
- Pixels aren't a fixed unit, since they vary by device. They're a named unit like any other, and no
  name has a built-in size, not even "pt" or "mm".
- In a printed length, a name that isn't all ASCII letters, or is "pt", is in brackets, as in `2[3d]`.
  A `]` in it is doubled. A unit by itself, or in `Missing`, prints as its bare name.
- A unit's size is supplied in points, and not in terms of another unit.
- A stretch of amount 0, or one that's scaled by 0, has no rank and overrides nothing. Stretch that
  cancelled or can't grow keeps its rank, and prints as `stretch(0, rank: 2)`.
- An amount of stretch may be negative, as after a subtraction. That length shortens as its row grows.
- A row grows only until it first fills its container. If it never does, it stops where it first
  comes closest. A row that's too long isn't shrunk.
- `lay_out` needs the container's size even if nothing in the row stretches.
- Equal lengths count as fitting, so a span includes both of its ends.
