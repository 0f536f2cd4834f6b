// What does and doesn't have an error of exactly 0.

import arrays
import packed_units { DirectionCodec, DirectionPack, RotationCodec, RotationPack }
import extra/space { Quat }
import ./pack_helpers { hex }

fn scaled(q: Quat<F64>, by: F64) -> Quat<F64> {
  Quat { parts: arrays.map(q.parts, part => part * by) }
}

test "a decoded direction has no error, and packs within 0" {
  codec = DirectionCodec.with_bits(16)
  direction = codec.decode(10330)
  expect codec.error(direction) == 0.0
  expect DirectionPack.write_within([direction], 0.0) == hex("01 10 01 5A 28")
}

test "a decoded rotation has no error in either form, and packs within 0" {
  codec = RotationCodec.with_bits(32)
  rotation = scaled(codec.decode(3871381735), each(1.0, -1.0))
  expect codec.error(rotation) == 0.0
  expect RotationPack.write_within([rotation], 0.0) == hex("02 20 01 E7 98 C0 E6")
}
