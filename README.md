# packed_units

Packs unit directions, rotations and lists of proportions into integer codes of up to 64 bits. You
name a budget or a tolerance, and what you decode is always valid: a unit vector, a unit quaternion,
or whole shares that add up exactly.

Add it to a Stet program with `stet add DIR local/packed_units`, where DIR is this folder.

```stet
import extra/space { Quat }
import vectors { vec3 }
import local/packed_units { DirectionCodec, ProportionCodec, RotationCodec }

fn main() {
  normals = DirectionCodec.with_bits(16)
  code = normals.encode(vec3(0.0, 1.0, 0.0))  // A u64 that fits in 16 bits.
  Console.print("{normals.decode(code).y}")  // 1

  joints = RotationCodec.with_tolerance(F64(0.25).to_radians())
  report = joints.report([Quat<F64>.identity(), Quat.from_rotation_vector(vec3(0.1, 0.9, 0.3))])
  Console.print("{joints.bits()} bits, off by at most {report.worst_error} radians on this data")

  percentages = ProportionCodec.with_total(parts: 3, total: 100)
  Console.print("{percentages.decode(percentages.encode([1.0, 1.0, 1.0]))}")  // [34, 33, 33]
}
```

demo/main.stet is a longer example. Build it with `stet build demo/main.stet -o tmp/demo`.

## Calls

All three codecs have these. `ProportionCodec`'s constructors take the number of parts first.

| Call | What it gives |
|-|-|
| `with_bits(bits)` | The finest codec that fits. Directions need at least 3 bits, and rotations 6. |
| `with_tolerance(error)` | The codec with the fewest bits whose `max_error()` is within that. |
| `encode(value)` | The closest code. The value is scaled to unit length, or to a sum of one, for you. |
| `decode(code)` | The value. It fails for a code from `code_count()` up, which no encoder writes. |
| `decode_lossy(code)` | A valid value for any number, by wrapping it around `code_count()`. |
| `bits()`, `code_count()` | The width of a code, which can be under the budget, and how many are in use. |
| `max_error()` | A bound on the error of any value. |
| `error(value)` | How far off one value comes back. |
| `report(values)` | The `worst_error` in your data, and its `worst_index`. |

`ProportionCodec` also has `with_total(parts, total)`, `parts()`, `total()`, and `encode_shares` for
whole shares that already add up. Divide a share by `total()` to get a fraction.

An error is an angle in radians: between two directions, or of the turn between two rotations. For
proportions, it's how far off the worst part is, as a fraction of the whole.

`encode` refuses a value that is all zeros or isn't finite, and proportions that are negative or of
the wrong length. A code doesn't say which codec wrote it, so keep `bits()` with your data, or for
proportions `parts()` and `total()`.

| Bits | A direction is within | A rotation is within | Four parts share a total of |
|-:|-:|-:|-:|
| 16 | 0.64° | 8.3° | 71 |
| 24 | 0.040° | 1.3° | 463 |
| 32 | 0.0025° | 0.20° | 2,951 |
| 48 | 0.0000097° | 0.0049° | 119,084 |
| 64 | 0.000000038° | 0.00012° | 4,801,277 |

On one core, encoding a direction or a rotation takes under 50 ns, and decoding it under 10. Four
proportions in 32 bits take about 100 ns each way. bench/main.stet measures that. Make a codec once
and reuse it, since one for proportions may build a table.

## How it works

Each kind of value has a grid of whole points, numbered with no gaps or repeats (grids/). A codec
finds the nearest point, and scales it back (codecs/).

- A **direction** is scaled onto an octahedron, whose faces fold into squares. The encoder tests the
  four corners of the cell that it lands in.
- A **rotation** drops its largest component, and keeps the other three as fractions of it. The
  encoder tests the eight corners of their cell.
- **Proportions** are rounded by largest remainders, and numbered among all the ways of sharing out
  the total. The top 60 bits of the weights nearly always settle that, and big integers take over
  where the rest could matter.

## What's proved

- A decoded direction or rotation has a squared length within 1e-14 of one. Decoded shares are never
  negative, and add up exactly to the total. `decode` takes every code below `code_count()`, and
  `decode_lossy` takes any number.
- `encode` never panics, and refuses only the values that are listed above. `ProportionCodec.error`
  never panics either.
- A code fits in the budget that was given to `with_bits`, and the next finer grid wouldn't, unless
  the total is already 2^53. For directions and rotations, `bits()` is enough to rebuild the codec.
- `with_tolerance` gives a codec whose `max_error()` is within the tolerance whenever some budget has
  one, and uses no more bits than that budget.
- A vector of any length along an axis comes back as exactly that axis, and the identity comes back
  exactly from either form.
- q and -q get the same code.
- A direction or a rotation gets the closest corner of the grid cell that it lands in, and `decode`
  points at that corner. Distances are floats, so another corner's squared distance may be less by
  up to 1e-11 of a squared grid step. They're measured from the value once it's been scaled onto the
  grid, and the proof doesn't cover the rounding of that. If the encoder's own distances are equal,
  the tie goes as NOTES.md says.
- Against the exact values of your weights, each share that comes back is less than one unit off,
  moving a unit between shares brings them no closer, a tie goes to the earlier part, and a zero
  stays zero.
- Whole shares come back unchanged from `encode_shares` and `decode`, and no two codes decode to the
  same shares.
- No item has a larger `error` than a `report`'s worst, and it names the first item with that error.
  It fails only if an item can't be packed, and then names the first of those.

## What's only tested

- Codes keep their meaning from one version to the next. tests/format.tests pins each budget's grid,
  about a hundred codes of each, and the codes that some fixed values get. For proportions, it tries
  six lengths of list.
- No other code, in the cell or outside it, is closer to the direction or the rotation that you gave,
  beyond float rounding. This is compared with every code at some budgets up to 16 bits, and with
  nearby codes up to 64, where none may be closer by over 1e-14 radians.
- Passing a decoded value to `encode` gives its code again.
- No error is above `max_error()`, which is what keeps a tolerance. This is tried at every budget
  from 6 bits up, on random values and where the grid is coarsest, and more lightly below that.
- `error` is the angle or the fraction that's described above, and is never a NaN, which a report
  couldn't rank. An angle is right to within 1e-14. A fraction is the nearest float, though below
  1e-307 it can be the next one.
- `decode_lossy` agrees with `decode` on the codes that are in use.
- A refusal gives the right reason, and a refused tolerance gives the finest one on offer.
- A codec of any size is made or refused quickly.
