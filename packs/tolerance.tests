import vectors { vec3 }
import extra/space { Quat }
import ../codecs/direction { DirectionCodec }
import ../codecs/proportion { ProportionCodec }
import ../codecs/rotation { RotationCodec }

// Counts the errors that a search works out, as a number of reports on the whole list.
fn reports_taken<Item, Codec>(
  items: [Item],
  tolerance: F64,
  fewest_bits: Bits,
  codec_for: fn(Bits) -> Codec fails BadSetup,
  error_of: fn(Codec, Item) -> F64 fails BadValue,
) -> F64 {
  var errors = 0
  _ = smallest_budget(fewest_bits, tolerance, (bits, limit) => {
    codec = codec_for(bits)
    worst_within(items, limit, item => {
      errors += 1
      error_of(codec, item)
    })
  }) catch BadSetup.tolerance_too_fine(_) {
    0
  }

  F64(errors) / F64(items.size)
}

// The same for each kind of value that can be made from these lists of four or more numbers.
fn reports_for_each_kind(lists: [List<F64>], tolerance: F64) -> [F64; 3] {
  directions = lists.map(list => vec3(list[0], list[1], list[2]))
  rotations = lists.map(list => Quat { parts: [list[0], list[1], list[2], list[3]] })
  parts = lists[0].size
  [
    reports_taken(
      directions,
      tolerance,
      3,
      bits => DirectionCodec.with_bits(bits),
      (codec, v) => codec.error(v),
    ),
    reports_taken(
      rotations,
      tolerance,
      6,
      bits => RotationCodec.with_bits(bits),
      (codec, q) => codec.error(q),
    ),
    reports_taken(
      lists,
      tolerance,
      budget.bits_for(u64(parts)),
      bits => ProportionCodec.with_bits(parts, bits),
      (codec, weights) => codec.error(weights),
    ),
  ]
}

test "a plain list whose detailed items come last takes at most five reports" {
  var lists = List.filled_by(999, _ => copy [1.0, 0.0, 0.0, 0.0][..])
  lists.push([3.0, 6.0, 11.0, 18.0].map(square => square.sqrt()))
  for reports in reports_for_each_kind(lists, each(1e-5, 1e-12)) { expect reports <= 5.0 }
}
