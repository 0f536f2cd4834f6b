# Notes

## Open questions
None.

## Rules that must always hold
1. What I decode is valid: a direction or a rotation has unit length, and proportions are whole
   shares that add up exactly to the total.
2. A code never takes more bits than I allowed.
3. I get the closest of the neighboring codes. If small weights are kept, it's the closest that
   keeps them, by the sum of squared differences.
4. A value that is packed again doesn't drift. Directions or rotations that I read from a pack can
   be packed again within 0, in no more bits.
5. A rotation gets the same code whether I write it as q or as -q.
6. The six axis directions and the identity rotation come back exactly.
7. If I name a tolerance, no value comes back further off than that. If I pack a list to one, no
   smaller budget would do, whatever the list's order.
8. A report gives the true worst error in my data.
9. If I ask to keep small weights, no weight above zero comes back as zero, and no zero comes back
   as anything else. A codec that's made from a tolerance never refuses a list for having too many
   weights to keep.
10. What I pack opens with the same codec and count, and each item is exactly what encoding and
    decoding it alone gives. But a pack doesn't record that small weights were kept, so it opens
    with the ordinary codec of the same parts and total.
11. No bytes crash opening. Any that open, unforgiven, are exactly what packing their values with
    their codec writes.
12. What I've saved keeps its meaning. The numbering of codes, the grid that each budget gets, the
    code that a value gets and the bytes of a pack are the same on every machine, and never change.

## Other rules
- A budget of over 64 bits is refused, and `with_tolerance` refuses a tolerance that 64 bits can't
  keep.
- A total is at most 2^53, where floats stop telling whole shares apart. So two parts use at most 54
  bits of a budget, and one part uses none.
- A list can have up to 2^56 parts. Making or refusing a codec takes at most a few megabytes and
  milliseconds, whatever its size. `decode` returns a number for each part, so if the number of
  parts comes from outside, check it before decoding.
- If two codes are equally close, a direction gets the grid point with the smaller |y|, and then the
  smaller |x|, so (1, 1, 0) in 3 bits becomes (1, 0, 0). A rotation gets the one whose kept
  components are smaller, comparing from w back to x. Distances are floats, so rounding can settle
  an exact tie first, as for (1, 4, 4) in 6 bits, or pick the further of two codes that differ by a
  few times 1e-16 radians, as for (-6, 5, 7) in 62 bits.
- For proportions, `max_error()` adds 4.4e-16 for each part, so that it still holds once shares are
  divided into floats. So `with_tolerance` refuses 0 even for one part.
- A list is only refused for having too many weights to keep if nothing else is wrong with it.
- A report on no items has an error of 0, and names none. Packing no items to a tolerance that's
  negative or isn't a number is still refused, with 0 on offer.
- A bad number of parts is refused before a bad item.
- Asking for a pack's kind looks only at its first byte.
