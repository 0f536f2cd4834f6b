# Reviews

## 2027-01-08, at 8b9db9d

**No bug found.**

### What was tried
A built caller was compared with a separate model in exact arithmetic.

- **Proportions:** 40,000 lists of 1 to 60 parts, at budgets up to 64 bits, with and without keeping
  small weights. They had ties, zeros, -0.0, and weights from 5e-324 to the largest float. Shares,
  codes, errors and `too_many_to_keep` refusals matched, and no error was above `max_error()`.
- **Directions and rotations:** 90,000 values at budgets up to 64 bits, many by the grid's edges and
  corners, or of extreme length. No nearby code, on any face, was closer by over 3e-16 radians.
  `error` was right to 5e-16 and within `max_error()`, q and -q agreed, and nothing drifted.
- **Packs:** 3,375 calls of `write`, `report` and `write_within` for proportions matched the model.
  152,000 packs of all kinds were opened: whole, cut short, doubled, with a bit flipped, or with
  extreme headers. None panicked, and those that were read packed again to the same bytes.
- A million items, a million parts, and README.md's three examples from another project.

### For the owner to decide
README.md or NOTES.md allows each of these, but each could hurt a user.

1. **The order of a list can make `write_within` 40 to 80 times slower.** Take a mesh's bone weights:
   999,000 lists of [1, 0, 0, 0], and then 1,000 lists of four random weights. Packing them within
   1e-6 takes 42 s, and refusing 1e-7 takes 69 s. In reverse order, each takes 1 s. Within 1e-3, it's
   12 s against 0.9 s.
2. **When small weights are kept, the tolerance that a refusal offers can give a useless codec.**
   `with_tolerance(35, 0.5, keep_small_weights: true)` says that the tolerance has to be at least
   1.0000000000000155. Asking for that gives a total of 1, which refuses every list with two weights
   above zero. 64 bits would have given a total of 33. It's the same for 52 or 256 parts,
   and belongs with the second open question in NOTES.md.
3. **`write_within` can refuse a tolerance of 0 for a value that comes back bit for bit.** The
   direction that code 10330 decodes to in 16 bits is refused with "the tolerance has to be at least
   6.206335383118183e-17", since `error` is only right to within rounding. Rotations do the same. So
   values that were read from a pack need a tolerance such as 1e-15 to be packed again without loss.
4. **A stranger's pack can ask for more memory than there is.** `03 01 01 80 80 80 80 80 80 80 80 01`
   opens with 2^56 items, and 19 bytes open with one item of 2^56 parts. Only the caller's own check
   of `count()` and `parts()` stands before `values()`. I opened both, and didn't read them.
5. **Damage can go unseen.** README.md's `01 03 03 5A 00` still opens with `5A` changed to `5B`, and
   its first normal is then another axis.

## 2027-01-08, at c28b3c1

**One bug, of speed. No wrong answer was found.**

### Bug: `write_within` takes minutes on a list that's mostly plain
This is the first review's item 1. It's counted as a bug now, because one ordinary texture takes it
to minutes. README.md's limit of two passes for each budget isn't broken.

- **Input:** a terrain's blend map of 2,048 by 2,048 texels with 8 layers, row by row. Each texel is
  [1, 0, 0, 0, 0, 0, 0, 0], except for a painted patch of 64 by 64 in the last rows and columns, where
  each weight is `rng.float()` from `random.new(1)`. Call `ProportionPack.write_within(8, lists, 0.002)`
  in a program from `stet build`.
- **Right answer:** the pack, in seconds. The same lists take 5 s if they're rotated to start at the
  patch, and get the same 48 bits. A `report` on them takes 5 s, and a `write` under 1 s.
- **What it did:** it took 197 s. With the patch in the middle of the map, it took 104 s.

### What was tried, where the first review didn't look
Uncommitted callers in Stet and Python were used.

- **Every code** of every direction and rotation grid up to 24 bits gets itself again. A rotation's
  does as -q too, and its first largest component is positive.
- **The closest of all codes:** about 400,000 evenly spaced values on each grid, up to 12 bits for
  directions and 13 for rotations, and 50,220 small lists against every possible sharing.
- **A search for the worst error,** by hill climbing at every budget, came within a few billionths of
  `max_error()` for directions and rotations, and never passed it.
- **Making codecs:** 9,880 pairs of parts and budget matched the binomial coefficients, and the
  slowest took 1.2 ms. The tolerance that a refusal offers is taken, and the float below it isn't.
  Extreme integers, NaN and infinite tolerances, and shares whose sum overflows are handled.
- **The reason for refusing a pack,** and the codes from `open_lossy`, matched a reader written from
  README.md on 300,000 packs, with padded and oversized numbers, spare codes and bad indexes.
- **No drift** in 60,000 lists that were divided into fractions and packed again, at totals up to 2^53.
- **Builds:** development and optimized builds give the same bits at every budget. The benchmark's
  checksums and times are as they were before small weights could be kept. A codec works as a
  `const` and from many tasks, a pack outlives its bytes, and `stet release` passes.
- **Not tried:** another processor, or running a JavaScript or Wasm build, though both compile.

### For the owner to decide
README.md or NOTES.md allows both of these. The first review's items 2 to 5 still stand.

1. **`write_within` can be far larger than need be for exact proportions, or refuse them,** since it
   only tries each budget's largest total. Two parts get an odd total below 54 bits, so [1, 1] takes
   19 bits within 1e-6, and 54 within 0, where `with_total(2, 2)` is exact in 2. The percentages
   [34, 33, 33] take 38 bits within 1e-6, and are refused within 0, where `with_total(3, 100)` is exact
   in 13. Someone who packs an opened pack's `values()` again this way will meet it.
2. **A tolerance of 0 doesn't always mean that nothing is lost,** since a tiny enough `error` is 0.
   `write_within` takes the direction (1, 1e-200, 0) within 0, and it comes back as (1, 0, 0). The
   rotation (1e-200, 0, 0, 1) comes back as the identity, and the list [1e308, 5e-324] as [1, 0].
