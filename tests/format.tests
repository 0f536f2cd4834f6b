// Codes get saved and sent, so a change to any of these would break data that already exists.

import packed_units { DirectionCodec, ProportionCodec, RotationCodec }
import vectors { vec3 }
import extra/space { Quat }

test "a direction's code stays the same" {
  // At radius 127 this is the point (-27, 40, -60), in quarter 1, row 87 and column 99.
  expect DirectionCodec.with_bits(16).encode(vec3(-27.0, 40.0, -60.0))
    == 2 + 4 * (87 * 127 + 99) + 1
}

test "a rotation's code stays the same" {
  // At radius 511 this is the point (-100, 511, 0, 7), on the second face.
  code = RotationCodec.with_bits(32).encode(Quat { parts: [100.0, -511.0, 0.0, -7.0] })
  expect code == 1023 * 1023 * 1023 + (410 * 1023 + 511) * 1023 + 518
}

test "a list's code stays the same" {
  // There are 1,275 ways to leave under 50 to the last two parts, and 20 to leave under 20 to one.
  expect ProportionCodec.with_total(3, 100).encode([0.5, 0.3, 0.2]) == 1275 + 20
}
