# packed_units

This Stet package stores unit directions, rotations and lists of proportions in few bits, for data
such as a mesh's normals, an animation's joints or a terrain's blend weights. You say how many bits
you can spare, or how much error you can accept, and each value becomes an integer code of up to 64
bits. What you read back is always valid: it's a unit vector, a unit quaternion, or whole shares
that add up exactly.

## Pack a list and read it back

This program is demo/track.stet. It packs four rotations in the fewest bits that keep each one
within a quarter of a degree, and then opens the bytes again.

```stet
import packed_units { RotationPack }
import vectors { vec3 }
import extra/space { Quat }

fn main() {
  track = [0.0, 100.0, 200.0, 300.0].map(degrees => {
    Quat.from_rotation_vector(vec3(0.0, 0.0, degrees.to_radians()))
  })

  bytes = RotationPack.write_within(track, F64(0.25).to_radians())

  pack = RotationPack.open(bytes)
  Console.print("{pack.count()} rotations of {pack.codec().bits()} bits take {bytes.size} bytes.")
  for frame, rotation in pack.values() {
    Console.print("{components(track[frame])} comes back as {components(rotation)}")
  }
}

fn components(rotation: Quat<F64>) -> Text {
  "({rotation.parts.map(part => part.to_fixed(3)).join(", ")})"
}
```

Run it from this folder:

```console
$ stet run demo/track.stet
4 rotations of 24 bits take 15 bytes.
(0.000, 0.000, 0.000, 1.000) comes back as (0.000, 0.000, 0.000, 1.000)
(0.000, 0.000, 0.766, 0.643) comes back as (0.000, 0.000, 0.767, 0.642)
(0.000, 0.000, 0.985, -0.174) comes back as (0.000, 0.000, 0.985, -0.172)
(0.000, 0.000, 0.500, -0.866) comes back as (0.000, 0.000, -0.498, 0.867)
```

**A rotation comes back in the form whose largest component is positive.** The quaternions q and -q
are the same rotation, and they get the same code. If components tie for the largest, the first of
them in (x, y, z, w) is the positive one. So a decoded track can change sign between frames, as the
last frame does here. Before you blend two frames, negate one if their dot product is negative.

To use the package in a program of your own, run `stet add DIR local/packed_units` in your project,
where DIR is this folder. Then write `import local/packed_units`, as the examples below do.

It's proved that what you read back is valid, that a pack opens with the codes that were written,
and that no bytes can crash opening. That a value really comes back within a tolerance is only
tested. [What's proved](#whats-proved) and [What's only tested](#whats-only-tested) give the
details.

## Codecs

A codec turns one value into a code, and back. You make one from a budget, which is the most bits
that a code may take, or from a tolerance, which is the largest error that you accept.

```stet
import extra/space { Quat }
import vectors { vec3 }
import local/packed_units { DirectionCodec, ProportionCodec, RotationCodec }

fn main() {
  normals = DirectionCodec.with_bits(16)
  code = normals.encode(vec3(0.0, 1.0, 0.0))  // A u64 that fits in 16 bits.
  Console.print("{normals.decode(code).y}")  // 1

  joints = RotationCodec.with_tolerance(F64(0.25).to_radians())
  report = joints.report([Quat<F64>.identity(), Quat.from_rotation_vector(vec3(0.1, 0.9, 0.3))])
  Console.print("{joints.bits()} bits, off by at most {report.worst_error} radians on this data")

  percentages = ProportionCodec.with_total(parts: 3, total: 100)
  Console.print("{percentages.decode(percentages.encode([1.0, 1.0, 1.0]))}")  // [34, 33, 33]
}
```

`stet run demo/main.stet` runs a longer example.

`DirectionCodec`, `RotationCodec` and `ProportionCodec` all have the calls below.
`ProportionCodec`'s constructors take the number of parts first.

| Call | What it does |
|-|-|
| `with_bits(bits)` | It makes the finest codec that fits. Directions need at least 3 bits, and rotations need 6. |
| `with_tolerance(error)` | It makes the codec with the fewest bits whose `max_error()` is within that. |
| `encode(value)` | It returns the closest code. The value is scaled to unit length, or to a sum of one, for you. |
| `decode(code)` | It returns the value. It fails for a spare code, which is one from `code_count()` up that no encoder writes. |
| `decode_lossy(code)` | It returns a valid value for any number, by wrapping it around `code_count()`. |
| `bits()`, `code_count()` | They return the width of a code, which can be under the budget, and how many codes are in use. |
| `max_error()` | It returns a bound on the error of any value. |
| `error(value)` | It says how far off one value comes back. |
| `report(values)` | It finds the `worst_error` in your data, and its `worst_index`. |

`ProportionCodec` also has `with_total(parts, total)`, `parts()`, `total()`, and `encode_shares` for
whole shares that already add up. Divide a share by `total()` to get a fraction. A small weight can
round to a share of zero, unless you [ask to keep it](#keeping-small-weights).

An error is an angle in radians: between two directions, or of the turn between two rotations. For
proportions, it's how far off the worst part is, as a fraction of the whole. A direction or a
rotation that comes back with the same components has an error of exactly 0, as does a rotation with
every sign turned. So those that you read from a pack can be packed again within 0, in no more bits.

If a component or a weight that isn't zero comes back as zero, the error is above 0, and about its
true size. If that's too small for a float, it's 5e-324. **Rounding still decides whether any other
value is within 0,** so the direction (1, 2, 3) needs a tolerance such as 1e-15.

`encode` refuses a value that is all zeros or isn't finite, and proportions that are negative or of
the wrong length. A code doesn't say which codec wrote it, so use a pack, or keep `bits()` with your
data, or for proportions `parts()` and `total()`.

This table shows what each budget gives you.

| Bits | A direction is within | A rotation is within | Four parts share a total of |
|-:|-:|-:|-:|
| 16 | 0.64° | 8.3° | 71 |
| 24 | 0.040° | 1.3° | 463 |
| 32 | 0.0025° | 0.20° | 2,951 |
| 48 | 0.0000097° | 0.0049° | 119,084 |
| 64 | 0.000000038° | 0.00012° | 4,801,277 |

On one core, encoding a direction or a rotation takes under 50 ns, and decoding it under 10. Four
proportions in 32 bits take about 100 ns each way. bench/main.stet measures that. Make a codec once
and reuse it, since one for proportions may build a table.

## Keeping small weights

Pass `keep_small_weights: true` to `ProportionCodec`'s `with_bits`, `with_total` or
`with_tolerance`. Then every weight above zero, however tiny, gets a share of at least 1, and a zero
still gets 0. `keeps_small_weights()` says whether a codec does that.

```stet
import local/packed_units { ProportionCodec }

fn main() {
  prizes = ProportionCodec.with_total(parts: 4, total: 100, keep_small_weights: true)
  Console.print("{prizes.decode(prizes.encode([600.0, 394.0, 3.0, 3.0]))}")  // [59, 39, 1, 1]
}
```

Of the sharings that keep every weight, a list gets the one with the least sum of squared
differences from its exact shares. Of two that tie, it gets the one with the larger share at the
first part where they differ. So a list that loses no weight gets its ordinary code.

- **A list can't have more weights above zero than `total()`,** since each needs a unit. One that
  does is refused with `BadValue.too_many_to_keep`, which holds the total. That can't happen if
  `total()` is at least `parts()`, which 64 bits allow for up to 34 parts.
- **Errors can be larger,** since one part may pay a unit for each of the others. `max_error()` is
  about (parts - 1) / total, or 1 if that's less. `error` and `report` measure the shares that a
  list really gets.
- **So a tolerance usually takes more bits.** Four parts within 0.01 take 23, and not 17. A
  budget gives the same total either way.
- **A tolerance always gets a unit for every part,** however loose it is, so its codec never has too
  many weights to keep. Over 34 parts, every tolerance is refused with `BadSetup.too_many_bits`.
- **A code decodes the same way with either codec.** A pack's bytes don't record the choice, so it
  opens with the ordinary codec of the same parts and total. `write_within` never keeps small
  weights.

A list that would have lost a weight is mended with big integers, and takes about five times as long
to encode.

## Packs

A pack is a whole list of codes, in bytes that say how to read them.

```stet
import vectors { vec3 }
import local/packed_units { DirectionPack }

fn main() {
  normals = [vec3(1.0, 0.0, 0.0), vec3(0.0, 1.0, 0.0), vec3(0.0, 0.0, -1.0)]
  bytes = DirectionPack.write_within(normals, F64(0.5).to_radians())

  pack = DirectionPack.open(bytes)
  Console.print("{pack.count()} normals of {pack.codec().bits()} bits")  // 3 normals of 3 bits
  Console.print("{pack.value_at(2).z}")  // -1
}
```

`DirectionPack`, `RotationPack` and `ProportionPack` all have the calls below.

| Call | What it does |
|-|-|
| `write(codec, values)` | It returns the bytes. Each item gets the code that `encode` gives it. |
| `write_within(values, error)` | It packs with the smallest budget whose `report` on these values is within that. For proportions, the number of parts comes first. |
| `open(bytes)` | It returns an opened pack, which keeps a copy of the bytes. |
| `open_lossy(bytes)` | It does the same, but a spare code wraps around, as in `decode_lossy`. |
| `codec()`, `count()` | They return the codec, and the number of items. |
| `code_at(index)`, `value_at(index)` | They read one item, without decoding the others. An index outside the list is a `BadIndex`. |
| `values()` | It decodes every item. Proportions come back as whole shares. |

`PackKind.of_bytes(bytes)` says which kind to open them as: `directions`, `rotations` or
`proportions`.

Writing fails with a `BadItem` for the first item that can't be packed. If the items are good but no
budget will do, `write_within` fails with `BadSetup.tolerance_too_fine`, which holds the smallest
worst error that any budget reaches on them. A larger budget can be worse for a given list, so it
tries each in turn, starting with the items that ruled out the earlier ones. Packing or refusing
usually takes as long as one to three reports on the list. If most items are plain, such as
[1, 0, 0, 0], it takes at most about five, wherever the detailed ones lie.

**For proportions, `write_within` tries only each budget's largest total.** So exact shares, such as
the percentages [34, 33, 33], are best packed with their own total: `write` holds them exactly in 13
bits with `ProportionCodec.with_total(3, 100)`, where `write_within` refuses them within 0.

Opening fails with a `BadPack`. If several of these apply, it may give any one.

| Case | When |
|-|-|
| `wrong_kind(kind)`, `unknown_kind(byte)` | The first byte names another kind, or none. |
| `bad_header` | No codec has that width, or those parts and that total. Or the count is over 2^56, or a number takes more bytes than it needs. |
| `too_few_bytes`, `too_many_bytes` | The bytes end before the pack does, or go on after it. |
| `filling_not_zero` | A bit after the last code is set. |
| `spare_code(index)` | This is the first item whose code isn't in use. Only `open` refuses it. |

**There's no checksum.** Damage that leaves a valid pack goes unseen, and gives wrong values.

**If the bytes come from a stranger, check `count()` and `codec().parts()` before you read values.**
Opening is safe: beyond making the codec, its time and memory are in proportion to the bytes. But a
dozen bytes of proportions can stand for 2^56 items, and nineteen for one item with 2^56 parts, and
reading those runs out of memory.

Writing a pack, or opening it and reading every value, takes 5 to 10 ns an item more than encoding
or decoding the items one by one.

### The bytes

This is a saved format, and won't change.

1. The first byte is the kind: 1 for directions, 2 for rotations or 3 for proportions.
2. Directions and rotations then have the codec's width. That's its `bits()`, and not the budget
   that it was made with. Proportions have the number of parts and then the total. Their width isn't
   written: it's the fewest bits that hold C(total + parts - 1, parts - 1) codes, so 0 for one part.
3. Next comes the count of items, which is from 0 to 2^56.
4. The items' codes follow in order, each in exactly the width, with no gaps. A code's lowest bit
   comes first, and each byte is filled from its lowest bit. Zero bits fill out the last byte.

Each number in 2 and 3 is written seven bits to a byte, lowest first, in as few bytes as possible,
with the top bit set on all but its last byte. So 3 is `03`, and 200 is `C8 01`.

The three normals above are `01 03 03 5A 00`: directions, a width of 3, and a count of 3. Their
codes are 2, 3 and 1, which with the lowest bit first are 010, 110 and 100. The first eight of those
bits, from the lowest, make `5A`, and the ninth is filled out to `00`. The top of
grids/octahedron.stet, hypercube.stet and simplex.stet says how each kind's codes are numbered.

## How it works

Each kind of value has a grid of whole points, numbered with no gaps or repeats (grids/). A codec
finds the nearest point, and scales it back (codecs/). Lists of codes become bytes in packs/.

- A **direction** is scaled onto an octahedron, whose faces fold into squares. The encoder tests the
  four corners of the cell that it lands in.
- A **rotation** drops its largest component, and keeps the other three as fractions of it. The
  encoder tests the eight corners of their cell.
- **Proportions** are rounded by largest remainders, and numbered among all the ways of sharing out
  the total. The top 60 bits of the weights nearly always settle that, and big integers take over
  where the rest could matter. To keep a weight that this loses, a unit is taken from the share
  that's furthest over its exact part, of those that have one to spare.

Those three folders all follow one plan. A module such as codecs/rotation.stet has the code that
runs, with each function's claims at its top. codecs/specs/rotation.stet defines the terms that
those claims use, and states the rules about several calls, such as that q and -q share a code.
codecs/proofs/rotation.stet has the lemmas, which you can skip unless a proof fails.

`stet prove --thorough` proves the claims. `stet test --thorough --scripts` runs the tests, and the
scripts in test/ that try the package at full size.

## What's proved

The rules about tolerances and reports go by the numbers that `error` and `max_error()` give. That
those numbers are right is only tested, so **it's tested, and not proved, that a value really comes
back within a tolerance.**

**Every codec**
- A decoded direction or rotation has a squared length within 1e-14 of one. Decoded shares are never
  negative, and add up exactly to the total.
- `encode` refuses only the values that are listed above. `decode` takes every code below
  `code_count()`, and `decode_lossy` takes any number.
- `encode`, `decode_lossy` and `ProportionCodec.error` never panic.
- A code fits in the budget that was given to `with_bits`. The next finer grid wouldn't, unless the
  total is already 2^53.
- `with_tolerance` gives a codec whose `max_error()` is within the tolerance, if any budget has one.
  It uses no more bits than the smallest such budget. If small weights are kept, only the budgets
  with a unit for every part count.
- If a component or a weight that isn't zero comes back as zero, its value's `error` is above 0.
- A `report` gives the largest `error` of any item, and names the first item with that error.

**Directions and rotations**
- A vector of any length along an axis comes back as exactly that axis. The identity rotation comes
  back exactly too.
- q and -q get the same code.
- A value that comes back with the same components, or a rotation with every sign turned, has an
  `error` of 0. 0 and -0 count as the same.
- A value comes back as the closest corner of the grid cell that it lands in, up to float rounding:
  another corner's squared distance may be less by 1e-11 of a squared grid step. The proof doesn't
  cover the rounding in scaling the value onto the grid.
- Passing a codec's `bits()` to `with_bits` gives the same codec.

**Proportions,** measured against the exact values of your weights
- With an ordinary codec, each share is less than one unit off, and moving a unit between shares
  brings them no closer. A tie goes to the earlier part, and a zero stays zero.
- A codec keeps small weights only if you ask. Then no weight above zero comes back as zero, and no
  zero comes back as anything else.
- Of the sharings that keep every weight, such a codec picks the one with the least sum of squared
  differences. A tie goes to the larger share at the first part where they differ.
- A list that loses no weight with the ordinary codec gets the same code with both.
- A codec from `with_tolerance` never refuses a list for having too many weights to keep.
- Whole shares come back unchanged from `encode_shares` and `decode`, and no two codes decode to the
  same shares.

**Packs**
- `write` gives the bytes that are described above.
- `write` and `report` fail only if an item can't be packed, and then name the first such item.
- What `write` gives opens with the same codec and count, except that the opened codec never keeps
  small weights. Each item has the code and the value that the writer's codec gives it alone.
- `values()` agrees with `value_at`, which refuses only an index outside the list.
- No bytes make `open` or `open_lossy` panic or loop forever.
- A list of codes has only one pack: if `open` takes some bytes, then writing any values that get
  the same codes, with the same codec, gives those bytes.
- `write_within` packs with the smallest budget at which no item's `error` is above the tolerance.
  It fails only if an item or the number of parts is bad, the tolerance is negative or isn't a
  number, or no budget will do.

## What's only tested

- Codes keep their meaning from one version to the next. tests/format.tests pins each budget's grid,
  about a hundred codes of each, and the codes that some fixed values get. For proportions, it tries
  six lengths of list.
- No other code, in the cell or outside it, is closer to the direction or the rotation that you
  gave, beyond float rounding. This is compared with every code at some budgets up to 16 bits, and
  with nearby codes up to 64, where none may be closer by over 1e-14 radians.
- If two codes are equally close to a direction or a rotation, `encode` picks the one that NOTES.md
  says. That's proved of the search among a cell's corners, but not of the code that calls it.
- Passing a decoded value to `encode` gives its code again. So writing an opened pack's `values()`
  gives its bytes again, if it has no spare code, and directions and rotations pack again within 0,
  in no more bits.
- No error is above `max_error()`, which is what keeps a tolerance. This is tried at every budget
  from 6 bits up, on random values and where the grid is coarsest, and more lightly below that.
  Codecs that keep small weights are tried from 6 bits up, on random lists and on their worst ones.
- `error` is the angle or the fraction that's described above, and is never a NaN, which a report
  couldn't rank. An angle is right to within 1e-14, and if a component is lost, to within a
  hundredth of itself plus 5e-324. A fraction is the nearest float, though below 1e-307 it can be
  the next one.
- A decoded rotation is the form whose largest component is positive.
- `decode_lossy` agrees with `decode` on the codes that are in use.
- A refusal gives the right reason, as does a pack's, and a refused tolerance gives the finest one
  on offer.
- A codec of any size is made or refused quickly. A pack is opened or refused quickly, however large
  a count or a number of parts its header gives.
- `open_lossy` wraps spare codes as `decode_lossy` does, and refuses all else that `open` does.
- `write_within` agrees with a `report` at every budget. It names the first bad item, and refuses
  that before a bad tolerance.
- `write_within` works out no more errors than five reports would, on lists in which up to a
  hundredth of the items are detailed, and the rest lie along an axis or have just one weight above
  zero.
