// Codes get saved and sent, so a change to any of these would break data that already exists.

import packed_units { DirectionCodec, ProportionCodec, RotationCodec }
import random
import vectors { vec3 }
import extra/space { Quat }

// The largest r whose 4r^2 + 2 codes fit in each budget, from 3 bits up.
const direction_radii = [
  1, 1, 2, 3, 5, 7, 11, 15, 22, 31, 45, 63, 90, 127, 181, 255, 362, 511, 724, 1023, 1448, 2047,
  2896, 4095, 5792, 8191, 11_585, 16_383, 23_170, 32_767, 46_340, 65_535, 92_681, 131_071,
  185_363, 262_143, 370_727, 524_287, 741_455, 1_048_575, 1_482_910, 2_097_151, 2_965_820,
  4_194_303, 5_931_641, 8_388_607, 11_863_283, 16_777_215, 23_726_566, 33_554_431, 47_453_132,
  67_108_863, 94_906_265, 134_217_727, 189_812_531, 268_435_455, 379_625_062, 536_870_911,
  759_250_124, 1_073_741_823, 1_518_500_249, 2_147_483_647,
]

// The largest r whose 32r^3 + 8r codes fit in each budget, from 6 bits up.
const rotation_radii = [
  1, 1, 1, 2, 3, 3, 5, 6, 7, 10, 12, 15, 20, 25, 31, 40, 50, 63, 80, 101, 127, 161, 203, 255, 322,
  406, 511, 645, 812, 1023, 1290, 1625, 2047, 2580, 3250, 4095, 5160, 6501, 8191, 10_321, 13_003,
  16_383, 20_642, 26_007, 32_767, 41_285, 52_015, 65_535, 82_570, 104_031, 131_071, 165_140,
  208_063, 262_143, 330_280, 416_127, 524_287, 660_561, 832_255,
]

// The whole point that a code stands for. Unlike a float, it doesn't depend on how decoding rounds.
fn direction_point(bits: Int, code: u64) -> List<Int> {
  v = DirectionCodec.with_bits(bits).decode(code)
  scale = F64(direction_radii[bits - 3]) / (v.x.abs() + v.y.abs() + v.z.abs())
  [v.x, v.y, v.z].map(part => Int((part * scale).round()))
}

fn rotation_point(bits: Int, code: u64) -> List<Int> {
  [x, y, z, w] = RotationCodec.with_bits(bits).decode(code).parts
  scale = F64(rotation_radii[bits - 6]) / max(max(x.abs(), y.abs()), max(z.abs(), w.abs()))
  [x, y, z, w].map(part => Int((part * scale).round()))
}

// The codes at both ends, and some in between. A seed gives the same ones in every release.
fn sample_codes(code_count: u64) -> List<u64> {
  var rng = random.new(1)
  var codes = List.filled_by(100, _ => rng.next() % code_count)
  for code in 0..min(code_count, 8) { codes.extend([code, code_count - 1 - code]) }
  codes
}

// Stands for a list that's too long to write out.
fn fingerprint(numbers: [Int]) -> u64 {
  var hash: u64 = 0
  for number in numbers {
    hash = ((hash ^ (hash >> 32)) +% u64.wrap(number) +% 1) *% 0x100_0000_01b3
  }

  hash
}

test "each budget keeps its grid of directions" {
  bits = each(3..=64)
  radius = i128(direction_radii[bits - 3])
  expect DirectionCodec.with_bits(bits).code_count() == 4 * radius * radius + 2
}

test "each budget keeps its grid of rotations" {
  bits = each(6..=64)
  radius = i128(rotation_radii[bits - 6])
  expect RotationCodec.with_bits(bits).code_count() == 32 * radius * radius * radius + 8 * radius
}

test "codes 0 and 1 stay the two poles, at every budget" {
  codec = DirectionCodec.with_bits(each(3..=64))
  expect codec.decode(0) == vec3(0.0, 0.0, 1.0)
  expect codec.decode(1) == vec3(0.0, 0.0, -1.0)
}

// Each quarter, each cell of a quarter, and the last code of all.
test direction_point {
  5, 2                      => [1, 0, 1]
  5, 3                      => [0, 1, 1]
  5, 4                      => [-1, 0, 1]
  5, 5                      => [0, -1, 1]
  5, 6                      => [1, 1, 0]
  5, 7                      => [-1, 1, 0]
  5, 8                      => [-1, -1, 0]
  5, 9                      => [1, -1, 0]
  5, 10                     => [2, 0, 0]
  5, 14                     => [1, 0, -1]
  64, 0xffff_fffc_0000_0005 => [0, -1, -2_147_483_646]
}

// Each digit of a face, both ends of each face, and the identity.
test rotation_point {
  6, 0  => [1, -1, -1, -1]
  6, 1  => [1, -1, -1, 0]
  6, 3  => [1, -1, 0, -1]
  6, 9  => [1, 0, -1, -1]
  6, 26 => [1, 1, 1, 1]
  6, 27 => [0, 1, -1, -1]
  6, 35 => [0, 1, 1, 1]
  6, 36 => [0, 0, 1, -1]
  6, 38 => [0, 0, 1, 1]
  6, 39 => [0, 0, 0, 1]
  64, 0 => [832_255, -832_255, -832_255, -832_255]
}

test "a direction's code stays the same" {
  // At radius 127 this is the point (-27, 40, -60), in quarter 1, row 87 and column 99.
  expect DirectionCodec.with_bits(16).encode(vec3(-27.0, 40.0, -60.0))
    == 2 + 4 * (87 * 127 + 99) + 1
}

test "a rotation's code stays the same" {
  // At radius 511 this is the point (-100, 511, 0, 7), on the second face.
  code = RotationCodec.with_bits(32).encode(Quat { parts: [100.0, -511.0, 0.0, -7.0] })
  expect code == 1023 * 1023 * 1023 + (410 * 1023 + 511) * 1023 + 518
}

test "a list's code stays the same" {
  // There are 1,275 ways to leave under 50 to the last two parts, and 20 to leave under 20 to one.
  expect ProportionCodec.with_total(3, 100).encode([0.5, 0.3, 0.2]) == 1275 + 20
}

test "saved directions keep their meaning, at every budget" {
  var points = List<Int>()
  for bits in 3..=64 {
    for code in sample_codes(DirectionCodec.with_bits(bits).code_count()) {
      points.append(direction_point(bits, code))
    }
  }

  expect fingerprint(points) == 0xdf11_6e47_ab39_0b24
}

test "saved rotations keep their meaning, at every budget" {
  var points = List<Int>()
  for bits in 6..=64 {
    for code in sample_codes(RotationCodec.with_bits(bits).code_count()) {
      points.append(rotation_point(bits, code))
    }
  }

  expect fingerprint(points) == 0x7733_0dca_276b_ae6d
}

test "saved lists keep their meaning, at every budget" {
  var shares = List<Int>()
  for (parts, fewest_bits) in [(1, 0), (2, 1), (3, 2), (4, 2), (8, 3), (40, 6)] {
    for bits in fewest_bits..=64 {
      codec = ProportionCodec.with_bits(parts, bits)
      for code in sample_codes(codec.code_count()) { shares.append(codec.decode(code)) }
    }
  }

  expect fingerprint(shares) == 0xaef3_c1c0_763b_43af
}

// Small whole numbers often tie, so this also pins the ties that rounding settles.
test "packing the same values again gives the same codes, at every budget" {
  parts = [0.0, 1.0, -3.0, 4.0]
  var codes = List<u64>()
  for bits in 6..=64 {
    (directions, rotations) = (DirectionCodec.with_bits(bits), RotationCodec.with_bits(bits))
    lists = ProportionCodec.with_bits(4, bits)
    for n in 1..256 {
      (x, y, z, w) = (parts[n % 4], parts[n / 4 % 4], parts[n / 16 % 4], parts[n / 64])
      if w == 0.0 { codes.push(directions.encode(vec3(x, y, z))) }
      codes.push(rotations.encode(Quat { parts: [x, y, z, w] }))
      codes.push(lists.encode([x, y, z, w].map(part => part.abs() / 10.0)))
    }
  }

  expect fingerprint(codes.map(code => Int.wrap(code))) == 0x74ac_8f8e_970c_ea1d
}
