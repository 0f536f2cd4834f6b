// What does and doesn't have an error of exactly 0.

import arrays
import packed_units { DirectionCodec, DirectionPack, RotationCodec, RotationPack }
import random
import extra/space { Quat }
import ./pack_helpers { hex }

fn scaled(q: Quat<F64>, by: F64) -> Quat<F64> {
  Quat { parts: arrays.map(q.parts, part => part * by) }
}

test "a decoded direction has no error, and packs within 0" {
  codec = DirectionCodec.with_bits(16)
  direction = codec.decode(10330)
  expect codec.error(direction) == 0.0
  expect DirectionPack.write_within([direction], 0.0) == hex("01 10 01 5A 28")
}

test "a decoded rotation has no error in either form, and packs within 0" {
  codec = RotationCodec.with_bits(32)
  rotation = scaled(codec.decode(3871381735), each(1.0, -1.0))
  expect codec.error(rotation) == 0.0
  expect RotationPack.write_within([rotation], 0.0) == hex("02 20 01 E7 98 C0 E6")
}

test "directions from any pack are packed again within 0, in no more bits" (seed: u32) {
  var rng = random.new(seed)
  codec = DirectionCodec.with_bits(3 + rng.below(62))
  bytes = DirectionPack.write(codec, List.filled_by(20, _ => codec.decode_lossy(rng.next())))
  directions = DirectionPack.open(bytes).values()
  expect DirectionPack.open(DirectionPack.write_within(directions, 0.0)).codec().bits()
    <= codec.bits()

  with_minus_zeros = directions.map(v => v.map(part => if part == 0.0 { -0.0 } else { part }))
  expect codec.report(with_minus_zeros).worst_error == 0.0
}

test "rotations from any pack are packed again within 0, in no more bits" (seed: u32) {
  var rng = random.new(seed)
  codec = RotationCodec.with_bits(6 + rng.below(59))
  bytes = RotationPack.write(codec, List.filled_by(20, _ => codec.decode_lossy(rng.next())))
  rotations = RotationPack.open(bytes).values()
  expect RotationPack.open(RotationPack.write_within(rotations, 0.0)).codec().bits() <= codec.bits()

  // Subtracting turns every sign but that of a zero.
  turned = rotations.map(q => Quat { parts: arrays.map(q.parts, part => 0.0 - part) })
  expect codec.report(turned + turned.map(q => scaled(q, -1.0))).worst_error == 0.0
}
