// What does and doesn't have an error of exactly 0.

import big { Integer }
import packed_units { BadSetup, DirectionCodec, DirectionPack, RotationCodec, RotationPack }
import packed_units { ProportionCodec, ProportionPack }
import random
import vectors { vec3 }
import extra/space { Quat }
import ../test/checks { offer_of }
import ./pack_helpers { hex }
import ./value_helpers { exact, mapped, quat }

test "a decoded direction has no error, and packs within 0" {
  codec = DirectionCodec.with_bits(16)
  direction = codec.decode(10330)
  expect codec.error(direction) == 0.0
  expect DirectionPack.write_within([direction], 0.0) == hex("01 10 01 5A 28")
}

test "a decoded rotation has no error in either form, and packs within 0" {
  codec = RotationCodec.with_bits(32)
  sign = each(1.0, -1.0)
  rotation = mapped(codec.decode(3871381735), part => sign * part)
  expect codec.error(rotation) == 0.0
  expect RotationPack.write_within([rotation], 0.0) == hex("02 20 01 E7 98 C0 E6")
}

test "directions from any pack are packed again within 0, in no more bits" (seed: u32) {
  var rng = random.new(seed)
  codec = DirectionCodec.with_bits(3 + rng.below(62))
  bytes = DirectionPack.write(codec, List.filled_by(20, _ => codec.decode_lossy(rng.next())))
  directions = DirectionPack.open(bytes).values()
  expect DirectionPack.open(DirectionPack.write_within(directions, 0.0)).codec().bits()
    <= codec.bits()

  with_minus_zeros = directions.map(v => v.map(part => if part == 0.0 { -0.0 } else { part }))
  expect codec.report(with_minus_zeros).worst_error == 0.0
}

test "rotations from any pack are packed again within 0, in no more bits" (seed: u32) {
  var rng = random.new(seed)
  codec = RotationCodec.with_bits(6 + rng.below(59))
  bytes = RotationPack.write(codec, List.filled_by(20, _ => codec.decode_lossy(rng.next())))
  rotations = RotationPack.open(bytes).values()
  expect RotationPack.open(RotationPack.write_within(rotations, 0.0)).codec().bits() <= codec.bits()

  // Subtracting turns every sign but that of a zero.
  turned = rotations.map(q => mapped(q, part => 0.0 - part))
  expect codec.report(turned + turned.map(q => mapped(q, part => -part))).worst_error == 0.0
}

test "a direction that loses a tiny component is refused within 0" {
  tilted = [vec3(1.0, 1e-200, 0.0)]
  expect offer_of(() => DirectionPack.write_within(tilted, 0.0)) is some(offer)
    and offer.is_near(1e-200, 1e-214)
  expect offer_of(() => DirectionPack.write_within([vec3(1e308, 5e-324, 0.0)], 0.0)) == 5e-324
  expect DirectionPack.write_within(tilted, 1e-199) == hex("01 03 01 02")
  expect DirectionPack.write_within([vec3(1.0, -0.0, 0.0)], 0.0) == hex("01 03 01 02")
}

test "a rotation that loses a tiny component is refused within 0" {
  turned = [quat(1e-200, 0.0, 0.0, 1.0)]
  expect offer_of(() => RotationPack.write_within(turned, 0.0)) is some(offer)
    and offer.is_near(2e-200, 1e-214)
  expect RotationCodec.with_bits(32).error(quat(5e-324, 0.0, 0.0, 1.0)) == 1e-323
  expect RotationCodec.with_bits(32).error(quat(5e-324, 0.0, 0.0, 1e308)) == 5e-324

  // Rounding half of this turn, and then doubling it, would give 1e-323.
  parts = [-3.556003556005334, -1.524001524002286, 1e-323, -1.016001016001524]
  expect RotationCodec.with_bits(14).error(Quat { parts }) == 5e-324
}

test "both of a direction's lost components count" {
  tilted = vec3(1.0, 3e-200, 4e-200)
  error = DirectionCodec.with_bits(16).error(tilted)
  expect error.is_near(5e-200, 1e-214)
  expect offer_of(() => DirectionPack.write_within([tilted], 0.0)) == error
}

test "both of a rotation's lost components count" {
  turned = quat(3e-200, 4e-200, 0.0, -1.0)
  error = RotationCodec.with_bits(32).error(turned)
  expect error.is_near(1e-199, 1e-213)
  expect offer_of(() => RotationPack.write_within([turned], 0.0)) == error
  expect RotationPack.write_within([turned], 1e-198) == hex("02 06 01 27")
}

test "a list that loses a tiny weight is refused within 0" {
  expect offer_of(() => ProportionPack.write_within(2, [[1e308, 5e-324]], 0.0)) == 5e-324
}

test "rounding decides whether any other value is within 0" {
  directions = [vec3(1.0, 2.0, 3.0)]
  expect DirectionPack.write_within(directions, 0.0) fails BadSetup.tolerance_too_fine(_)
  expect DirectionPack.write_within(directions, 1e-15) succeeds
}

fn exact_dot(a: [F64], b: [F64]) -> Integer {
  var sum = Integer.from_int(0)
  for at, part in a { sum = sum.add(exact(part).mul(exact(b[at]))) }
  sum
}

// The sine of the angle between two vectors, times a factor. Its square is worked out exactly. The
// angles here are so small that each is its own sine.
fn true_angle(a: [F64], b: [F64], factor: F64 = 1.0) -> F64 {
  (below, dot) = (exact_dot(a, a).mul(exact_dot(b, b)), exact_dot(a, b))
  above = below.sub(dot.mul(dot))
  shift = (below.magnitude.bit_length() - above.magnitude.bit_length()) / 2
  squared_sine = above.shl(2 * shift).divide_to_float(below) else panic("neither vector is zero")
  (factor * squared_sine.sqrt()).ldexp(-shift)
}

// Gives a decoded value any length, and one of its zeros a size that even the finest grid loses.
fn with_a_speck(decoded: [F64], at: Size, edit rng: random.Rng) -> List<F64> {
  exponent = if rng.chance(0.5) { 0 } else { rng.between(-1000, 1022) }
  length = [1.0, -1.0, 1.0 + rng.float()][rng.below(3)].ldexp(exponent)
  var parts = decoded.map(part => part * length)
  speck_exponent = max(exponent - 35 - rng.below(1 << rng.between(5, 11)), -1074)
  parts[at] = (1.0 + rng.float()).ldexp(speck_exponent).copysign(rng.normal())
  parts
}

// Among the smallest floats, the step from one to the next is more than a hundredth.
fn is_about(error: F64, truth: F64) -> Bool {
  error > 0.0 and error.is_near(truth, truth / 100.0 + 5e-324)
}

test "a direction's lost component gives an error of about the true angle" (seed: u32) {
  var rng = random.new(seed)
  (codec, lost) = (DirectionCodec.with_bits(3 + rng.below(62)), each(0..3))
  flat = List.filled_by(3, at => if at == lost { 0.0 } else { rng.normal() })
  on_grid = codec.decode(codec.encode(vec3(flat[0], flat[1], flat[2])))
  parts = with_a_speck([on_grid.x, on_grid.y, on_grid.z], lost, edit rng)

  direction = vec3(parts[0], parts[1], parts[2])
  back = codec.decode(codec.encode(direction))
  expect is_about(codec.error(direction), true_angle(parts, [back.x, back.y, back.z]))
}

test "a rotation's lost component gives an error of about the true turn" (seed: u32) {
  var rng = random.new(seed)
  (codec, lost) = (RotationCodec.with_bits(6 + rng.below(59)), each(0..4))
  var flat = [rng.normal(), rng.normal(), rng.normal(), rng.normal()]
  flat[lost] = 0.0
  parts = with_a_speck(codec.decode(codec.encode(Quat { parts: flat })).parts, lost, edit rng)

  rotation = quat(parts[0], parts[1], parts[2], parts[3])
  back = codec.decode(codec.encode(rotation))
  expect is_about(codec.error(rotation), true_angle(parts, back.parts, factor: 2.0))
}

test "a lost weight gives an error of about its fraction of the whole" (seed: u32) {
  var rng = random.new(seed)
  weights = with_a_speck([1.0, 0.0], 1, edit rng).map(weight => weight.abs())
  error = ProportionCodec.with_bits(2, 1 + rng.below(32)).error(weights)
  expect is_about(error, weights[1] / weights[0])
}
