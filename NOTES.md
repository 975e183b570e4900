# Notes

## Open questions about the spec
None.

## Rules that must always hold
1. However a length is simplified, it's exactly as long as what was written, at every size of every
   unit and however far it stretches or is squeezed. So nothing is rounded, and a branch of a minimum
   or maximum is dropped only when it can never matter.
2. Supplying units one at a time, in any order, gives exactly the same length as supplying them
   together.
3. Higher-ranked stretch always overrides lower-ranked stretch in a sum, and so does higher-ranked
   shrink with lower-ranked shrink. Stretch and shrink never override each other.
4. Supplying what a length says it needs is enough to resolve it, and no missing size is guessed.
5. The container sizes that are reported as fitting are all those that fit, and no others.
6. A row never stretches past its container. Nothing in it stretches or shrinks past a limit of its
   own, or shrinks from a positive width to a negative one.
7. If shrinking can make a row that's too long fit, it ends up exactly as long as its container.
   Otherwise it's as short as its lengths allow, with one squeeze for each rank. No rank gives
   anything while the higher ranks could still make the row shorter.
8. A placed length is exactly as long as the child would be with the parent's natural width as its
   container, or with 0pt if that width is negative. It needs only the parent's units and the child's
   named units.

## Other rules
These are the ones that neither SPEC.md nor README.md gives.

- Stretch or shrink that's capped, has cancelled or can't move keeps its rank, and still overrides
  lower ones. So a row can be left with room to spare, and the minimum of two bare stretches of
  different ranks is 0pt. If none of it is left, it prints with an amount of 0, as in
  `stretch(0, rank: 2)`.
- Only between the lengths of a row does a lower rank of shrink get a turn. Within one length it stays
  overridden, so a row can fit where a row of just its sum is too long. A lower rank of stretch never
  gets a turn.
- Stretch or shrink of amount 0, or that's scaled by 0, has no rank and overrides nothing.
- An amount of stretch or shrink may be negative, as after a subtraction. That length gets shorter as
  its row grows, or longer as its rank is squeezed.
- In a row, a width is held at 0pt, or at its natural size if that's negative, while the others go on
  shrinking.
- A row that's too long needs the units that any row does, and those of all its shrink, even of a rank
  that gives nothing. Whenever `lay_out` fails, it lists both. So a row with
  `max(100pt + shrink(1), min(1em, 50pt))` can be laid out in a wide container without a size for em,
  and fail with `Missing` in a narrow one.
- No name has a built-in size, not even "pt" or "mm". Pixels vary by device, so they're a named unit
  like any other.
- A unit's name prints in brackets if it isn't all ASCII letters, or is empty, "pt" or "container", as
  in `2[3d]`. A `]` in it is doubled. The real container is `%` in a length, and `container` elsewhere.
- Shrink prints as stretch does, and after it when they're side by side, even if either has cancelled.
