# Reviews

## 2027-01-08, at 8b9db9d

**No bug found.**

### What was tried
A built caller was compared with a separate model in exact arithmetic.

- **Proportions:** 40,000 lists of 1 to 60 parts, at budgets up to 64 bits, with and without keeping
  small weights. They had ties, zeros, -0.0, and weights from 5e-324 to the largest float. Shares,
  codes, errors and `too_many_to_keep` refusals matched, and no error was above `max_error()`.
- **Directions and rotations:** 90,000 values at budgets up to 64 bits, many by the grid's edges and
  corners, or of extreme length. No nearby code, on any face, was closer by over 3e-16 radians.
  `error` was right to 5e-16 and within `max_error()`, q and -q agreed, and nothing drifted.
- **Packs:** 3,375 calls of `write`, `report` and `write_within` for proportions matched the model.
  152,000 packs of all kinds were opened: whole, cut short, doubled, with a bit flipped, or with
  extreme headers. None panicked, and those that were read packed again to the same bytes.
- A million items, a million parts, and README.md's three examples from another project.

### For the owner to decide
README.md or NOTES.md allows each of these, but each could hurt a user.

1. **The order of a list can make `write_within` 40 to 80 times slower.** Take a mesh's bone weights:
   999,000 lists of [1, 0, 0, 0], and then 1,000 lists of four random weights. Packing them within
   1e-6 takes 42 s, and refusing 1e-7 takes 69 s. In reverse order, each takes 1 s. Within 1e-3, it's
   12 s against 0.9 s.
2. **When small weights are kept, the tolerance that a refusal offers can give a useless codec.**
   `with_tolerance(35, 0.5, keep_small_weights: true)` says that the tolerance has to be at least
   1.0000000000000155. Asking for that gives a total of 1, which refuses every list with two weights
   above zero. 64 bits would have given a total of 33. It's the same for 52 or 256 parts,
   and belongs with the second open question in NOTES.md.
3. **`write_within` can refuse a tolerance of 0 for a value that comes back bit for bit.** The
   direction that code 10330 decodes to in 16 bits is refused with "the tolerance has to be at least
   6.206335383118183e-17", since `error` is only right to within rounding. Rotations do the same. So
   values that were read from a pack need a tolerance such as 1e-15 to be packed again without loss.
4. **A stranger's pack can ask for more memory than there is.** `03 01 01 80 80 80 80 80 80 80 80 01`
   opens with 2^56 items, and 19 bytes open with one item of 2^56 parts. Only the caller's own check
   of `count()` and `parts()` stands before `values()`. I opened both, and didn't read them.
5. **Damage can go unseen.** README.md's `01 03 03 5A 00` still opens with `5A` changed to `5B`, and
   its first normal is then another axis.
