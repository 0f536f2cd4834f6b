# Notes

## Open questions
None.

## Rules that must always hold
1. What I decode is valid: a direction or a rotation has unit length, and proportions are whole
   shares that add up exactly to the total.
2. A code never takes more bits than I allowed.
3. I get the closest of the neighboring codes, so a value that is packed again doesn't drift. If
   small weights are kept, it's the closest that keeps them, by the sum of squared differences.
4. A rotation gets the same code whether I write it as q or as -q.
5. The six axis directions and the identity rotation come back exactly.
6. If I name a tolerance, no value comes back further off than that.
7. A report gives the true worst error in my data.
8. What I pack opens with the same codec and count, and each item is exactly what encoding and
   decoding it alone gives. But a pack doesn't record that small weights were kept, so it opens with
   the ordinary codec of the same parts and total.
9. No bytes crash opening. Any that open, unforgiven, are exactly what packing their values with
   their codec writes.
10. A list packed to a tolerance comes back within it, and no smaller budget would do, whatever its
    order.
11. If I ask to keep small weights, no weight above zero comes back as zero, and no zero comes back
    as anything else.
12. If I don't ask, every code is as it was.
13. A codec that's made from a tolerance never refuses a list for having too many weights to keep.
14. Directions or rotations that I read from a pack can be packed again within 0, in no more bits.

## Other rules
- The numbering of codes, the grid that each budget gets and the bytes of a pack are a saved format,
  and mustn't change.
- A spare code means damaged data, so it's refused unless decoding or opening is lossy.
- A code has at most 64 bits, so a larger budget is refused.
- A total is at most 2^53, where floats stop telling whole shares apart. So two parts use at most 54
  bits of a budget, and one part uses none.
- If two parts have an equal right to a unit, the earlier one gets it.
- If two codes are equally close, a direction gets the grid point with the smaller |y|, and then the
  smaller |x|, so (1, 1, 0) in 3 bits becomes (1, 0, 0). A rotation gets the one whose kept components
  are smaller, comparing from w back to x. Distances are floats, so rounding can settle an exact tie
  first, as for (1, 4, 4) in 6 bits, or pick the further of two codes that differ by a few times
  1e-16 radians, as for (-6, 5, 7) in 62 bits. Either way, a value's code is the same on every
  machine, and mustn't change.
- A decoded quaternion is the form whose largest component is positive (the first, in a tie).
- `with_tolerance` refuses a tolerance that 64 bits can't keep, and gives the finest that they can.
  If they can't give a unit to each part whose weight is to be kept, it offers none.
- For proportions, `max_error()` adds 4.4e-16 for each part, so that it still holds once shares are
  divided into floats. So `with_tolerance` refuses 0 even for one part.
- A list is only refused for having too many weights to keep if nothing else is wrong with it.
- A report names the first of the items that tie for the worst error. With no items, its error is 0
  and it names none. It fails at the first item that can't be packed, and gives its index.
- A list can have up to 2^56 parts. Making or refusing a codec takes at most a few megabytes and
  milliseconds, whatever its size. `decode` returns a number for each part, so if the number of parts
  comes from outside, check it before decoding.
- Packing a list to a tolerance goes by a report on that list, and not by `max_error()`. If no
  budget will do, the refusal gives the smallest worst error that any budget reaches on it. That's
  0 for an empty list, which is still refused a tolerance that's negative or isn't a number.
- A bad number of parts is refused before a bad item, and a bad item before a bad tolerance.
- Asking for a pack's kind looks only at its first byte. If opening has several reasons to refuse
  some bytes, it may give any one.
- Beyond making the codec, opening takes time and memory in proportion to the bytes given, whatever
  the header says. Packing with a given codec, or reading all the values, takes about as long as
  doing the items one by one.
