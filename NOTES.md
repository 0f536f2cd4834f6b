# Notes

## Open questions
- **What should a spare code decode to?** The spec says that decoding always gives a valid value,
  but a budget seldom has exactly as many bit patterns as there are values. The encoder never writes
  a spare one, so it means damaged data, and `decode` refuses it. `decode_lossy` turns any integer
  into a valid value, for callers who would rather carry on.
- **Can a code be wider than 64 bits?** The spec says "integer codes". They are u64s, so a larger
  budget is refused. That is only felt with long lists of proportions.
- **Should directions and rotations be compared exactly, as proportions are?** Float rounding settles
  some ties before the order below does, and can pick the further of two codes that differ by a few
  times 1e-16 radians, as for (-6, 5, 7) in 62 bits. That's about the rounding of a decoded value
  itself. Exact arithmetic would end both, but it would be slower and would change the codes that
  those values get, so they are left as they are.
- **Should a tolerance for proportions allow for the caller's rounding?** `max_error()` adds 4.4e-16
  for each part, so that it still holds once shares are divided into floats. So one part can't have a
  tolerance of 0, and two parts within 1e-15 take 52 bits, where the whole shares need only 49.
  Leaving it out would change the codec that such a tolerance gets.

## Rules that must always hold
1. What I decode is valid: a direction or a rotation has unit length, and proportions are whole
   shares that add up exactly to the total.
2. A code never takes more bits than I allowed.
3. I get the closest of the neighboring codes, so a value that is packed again doesn't drift.
4. A rotation gets the same code whether I write it as q or as -q.
5. The six axis directions and the identity rotation come back exactly.
6. If I name a tolerance, no value comes back further off than that.
7. A report gives the true worst error in my data.

## Other rules
- The numbering of codes and the grid that each budget gets are a saved format, and mustn't change.
- A total is at most 2^53, where floats stop telling whole shares apart. So two parts use at most 54
  bits of a budget, and one part uses none.
- If two parts have an equal right to a unit, the earlier one gets it.
- If two codes are equally close, a direction gets the grid point with the smaller |y|, and then the
  smaller |x|, so (1, 1, 0) in 3 bits becomes (1, 0, 0). A rotation gets the one whose kept components
  are smaller, comparing from w back to x. Distances are floats, so rounding can settle an exact tie
  first, as for (1, 4, 4) in 6 bits. Either way, a value's code is the same on every machine, and
  mustn't change.
- A decoded quaternion is the form whose largest component is positive (the first, in a tie).
- A tolerance that 64 bits can't keep is refused, and the failure gives the finest that they can.
- A report names the first of the items that tie for the worst error. With no items, its error is 0
  and it names none. It fails at the first item that can't be packed, and gives its index.
- A list can have up to 2^56 parts. Making or refusing a codec takes at most a few megabytes and
  milliseconds, whatever its size. `decode` returns a number for each part, so if the number of parts
  comes from outside, check it before decoding.
