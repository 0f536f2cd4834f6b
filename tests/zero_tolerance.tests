// What does and doesn't have an error of exactly 0.

import arrays
import packed_units { BadSetup, DirectionCodec, DirectionPack, RotationCodec, RotationPack }
import packed_units { ProportionPack }
import random
import vectors { vec3 }
import extra/space { Quat }
import ./pack_helpers { hex, offer_of }

fn scaled(q: Quat<F64>, by: F64) -> Quat<F64> {
  Quat { parts: arrays.map(q.parts, part => part * by) }
}

test "a decoded direction has no error, and packs within 0" {
  codec = DirectionCodec.with_bits(16)
  direction = codec.decode(10330)
  expect codec.error(direction) == 0.0
  expect DirectionPack.write_within([direction], 0.0) == hex("01 10 01 5A 28")
}

test "a decoded rotation has no error in either form, and packs within 0" {
  codec = RotationCodec.with_bits(32)
  rotation = scaled(codec.decode(3871381735), each(1.0, -1.0))
  expect codec.error(rotation) == 0.0
  expect RotationPack.write_within([rotation], 0.0) == hex("02 20 01 E7 98 C0 E6")
}

test "directions from any pack are packed again within 0, in no more bits" (seed: u32) {
  var rng = random.new(seed)
  codec = DirectionCodec.with_bits(3 + rng.below(62))
  bytes = DirectionPack.write(codec, List.filled_by(20, _ => codec.decode_lossy(rng.next())))
  directions = DirectionPack.open(bytes).values()
  expect DirectionPack.open(DirectionPack.write_within(directions, 0.0)).codec().bits()
    <= codec.bits()

  with_minus_zeros = directions.map(v => v.map(part => if part == 0.0 { -0.0 } else { part }))
  expect codec.report(with_minus_zeros).worst_error == 0.0
}

test "rotations from any pack are packed again within 0, in no more bits" (seed: u32) {
  var rng = random.new(seed)
  codec = RotationCodec.with_bits(6 + rng.below(59))
  bytes = RotationPack.write(codec, List.filled_by(20, _ => codec.decode_lossy(rng.next())))
  rotations = RotationPack.open(bytes).values()
  expect RotationPack.open(RotationPack.write_within(rotations, 0.0)).codec().bits() <= codec.bits()

  // Subtracting turns every sign but that of a zero.
  turned = rotations.map(q => Quat { parts: arrays.map(q.parts, part => 0.0 - part) })
  expect codec.report(turned + turned.map(q => scaled(q, -1.0))).worst_error == 0.0
}

test "a direction that loses a tiny component is refused within 0" {
  tilted = [vec3(1.0, 1e-200, 0.0)]
  expect offer_of(() => DirectionPack.write_within(tilted, 0.0)) is some(offer)
    and offer.is_near(1e-200, 1e-214)
  expect offer_of(() => DirectionPack.write_within([vec3(1e308, 5e-324, 0.0)], 0.0)) == 5e-324
  expect DirectionPack.write_within(tilted, 1e-199) == hex("01 03 01 02")
  expect DirectionPack.write_within([vec3(1.0, -0.0, 0.0)], 0.0) == hex("01 03 01 02")
}

test "a rotation that loses a tiny component is refused within 0" {
  turned = [Quat { parts: [1e-200, 0.0, 0.0, 1.0] }]
  expect offer_of(() => RotationPack.write_within(turned, 0.0)) is some(offer)
    and offer.is_near(2e-200, 1e-214)
  expect RotationCodec.with_bits(32).error(Quat { parts: [5e-324, 0.0, 0.0, 1.0] }) == 1e-323
  expect RotationCodec.with_bits(32).error(Quat { parts: [5e-324, 0.0, 0.0, 1e308] }) == 5e-324
}

test "a list that loses a tiny weight is refused within 0" {
  expect offer_of(() => ProportionPack.write_within(2, [[1e308, 5e-324]], 0.0)) == 5e-324
}

test "rounding decides whether any other value is within 0" {
  directions = [vec3(1.0, 2.0, 3.0)]
  expect DirectionPack.write_within(directions, 0.0) fails BadSetup.tolerance_too_fine(_)
  expect DirectionPack.write_within(directions, 1e-15) succeeds
}
