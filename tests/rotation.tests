import packed_units { BadItem, RotationCodec, Report, UnusedCode }
import random
import extra/space { Quat }
import ./value_helpers { mapped, quat }

type Budget = Int where 6 <= it <= 64

fn shifted(parts: [F64; 4], by: Size) -> Quat<F64> {
  quat(parts[by % 4], parts[(by + 1) % 4], parts[(by + 2) % 4], parts[(by + 3) % 4])
}

fn random_rotation(edit rng: random.Rng) -> Quat<F64> {
  // Some components are zero, tiny or tied, which puts the rotation on or near an edge.
  part = [0.0, 1.0, -1.0, 1e-9, rng.normal(), rng.normal(), rng.normal(), rng.normal()]
  var parts = [part[rng.below(8)], part[rng.below(8)], part[rng.below(8)], rng.normal()]
  rng.shuffle(edit parts)
  Quat { parts }.normalize() else panic("one part isn't zero")
}

// The angle of the turn that takes one rotation to the other.
fn angle_between(a: Quat<F64>, b: Quat<F64>) -> F64 {
  a.inverse().times(b).to_rotation_vector().length()
}

test "a budget is from 6 to 64 bits" {
  expect RotationCodec.with_bits(each(Int.min_value(), 0, 5)) fails :too_few_bits(6)
  expect RotationCodec.with_bits(65) fails :too_many_bits
  expect RotationCodec.with_bits(6).code_count() == 40
  expect RotationCodec.with_bits(32).code_count() == 4_269_854_680
}

test "the width of its codes is enough to rebuild a codec" {
  codec = RotationCodec.with_bits(each(6..=64))
  expect RotationCodec.with_bits(codec.bits()).code_count() == codec.code_count()
}

test "the identity and the half turns about the axes survive exactly, at every budget" {
  codec = RotationCodec.with_bits(each(6..=64))
  half_turns = [quat(1.0, 0.0, 0.0, 0.0), quat(0.0, 1.0, 0.0, 0.0), quat(0.0, 0.0, 1.0, 0.0)]
  for rotation in [Quat<F64>.identity(), half_turns[0], half_turns[1], half_turns[2]] {
    expect codec.decode(codec.encode(rotation)) == rotation
    expect codec.decode(codec.encode(mapped(rotation, part => -part))) == rotation
  }
}

test "both forms get the same code, even with ties and zeros" {
  codec = RotationCodec.with_bits(each(6, 9, 32, 64))
  parts = [-1.0, -0.5, 0.0, 0.5, 1.0]
  for n in 0..625 {
    rotation = quat(parts[n % 5], parts[n / 5 % 5], parts[n / 25 % 5], parts[n / 125])
    if rotation.parts.all(part => part == 0.0) { continue }
    expect codec.encode(rotation) == codec.encode(mapped(rotation, part => -part))
  }
}

test "no code at all is closer than the one that's picked" (seed: u32) {
  codec = RotationCodec.with_bits(each(6, 9, 10, 12))
  var rng = random.new(seed)
  all = List.filled_by(Int(codec.code_count()), code => codec.decode(u64(code)))
  for _ in 0..3 {
    rotation = random_rotation(edit rng)
    inverse = rotation.inverse()
    picked = inverse.times(codec.decode(codec.encode(rotation))).parts[3].abs()
    expect all.all(other => inverse.times(other).parts[3].abs() <= picked + 1e-14)
  }
}

test "on a fine grid, no code nearby is closer" (bits: Budget, seed: u32) {
  codec = RotationCodec.with_bits(bits)
  var rng = random.new(seed)
  rotation = random_rotation(edit rng)
  picked = angle_between(rotation, codec.decode(codec.encode(rotation)))
  for _ in 0..30 {
    var nearby = copy rotation
    for edit part in nearby.parts { part += rng.normal() * picked }
    expect picked <= angle_between(rotation, codec.decode(codec.encode(nearby))) + 1e-14
  }
}

test "a tie goes to the smaller kept components, on every face" {
  (bits, tied, winner, loser) = each(
    (6, [1.0, 1.0, 1.0, 3.0], [0.0, 0.0, 0.0, 1.0], [1.0, 1.0, 1.0, 1.0]),
    (12, [2.0, -2.0, 5.0, 7.0], [1.0, -1.0, 3.0, 5.0], [2.0, -2.0, 4.0, 5.0]),
  )

  (codec, shift) = (RotationCodec.with_bits(bits), each(0..4))
  (rotation, picked, other) = (shifted(tied, shift), shifted(winner, shift), shifted(loser, shift))
  expect angle_between(rotation, picked).is_near(angle_between(rotation, other), 1e-15)
  expect codec.encode(rotation) == codec.encode(picked)
  expect codec.encode(rotation) != codec.encode(other)
}

// Rounding happens to settle the ties above. In these, the two distances are the same float.
test "a turn halfway between two codes gets the smaller one" {
  (bits, radius, halfway, low) =
    each((6, 1.0, 0.41421356237309503, 0.0), (16, 12.0, 0.2079872407968905, 2.0))

  (codec, shift, at) = (RotationCodec.with_bits(bits), each(0..4), each(0..3))
  var tied = [0.0, 0.0, 0.0, 1.0], winner = [0.0, 0.0, 0.0, radius]
  tied[at] = halfway
  winner[at] = low
  expect codec.encode(shifted(tied, shift)) == codec.encode(shifted(winner, shift))
}

test "a decoded rotation has unit length, and gets its code again" (bits: Budget, number: u64) {
  codec = RotationCodec.with_bits(bits)
  code = number % codec.code_count()
  rotation = codec.decode(code)
  [x, y, z, w] = rotation.parts
  expect (x * x + y * y + z * z + w * w).is_near(1.0, 1e-15)
  expect max(max(x, y), max(z, w)) >= -min(min(x, y), min(z, w))
  expect codec.encode(rotation) == code
}

test "the length of a quaternion doesn't matter, however extreme" {
  codec = RotationCodec.with_bits(each(9, 32, 64))
  rotation = quat(1.0, -4.0, 0.0, 3.0)
  scale = each(F64.from_bits(1), 1e-200, 3.0, F64.max_value() / 4.0)
  expect codec.encode(mapped(rotation, part => part * scale)) == codec.encode(rotation)
}

test "only a quaternion that is no rotation is refused" (bits: Budget, parts: [F64; 4]) {
  codec = RotationCodec.with_bits(bits)
  if parts.any(part => not part.is_finite()) {
    expect codec.encode(Quat { parts }) fails :not_finite
  } else if parts.all(part => part == 0.0) {
    expect codec.encode(Quat { parts }) fails :all_zero
  } else {
    expect codec.encode(Quat { parts }) < codec.code_count()
  }
}

test "a spare code is refused" {
  expect RotationCodec.with_bits(6).decode(40) fails UnusedCode { code: 40, code_count: 40 }
}

test "a tolerance is kept, with no bit to spare" (seed: u32) {
  var rng = random.new(seed)
  tolerance = F64(10).pow(0.5 - 6.0 * rng.float())
  codec = RotationCodec.with_tolerance(tolerance)
  expect codec.bits() == 6 or RotationCodec.with_bits(codec.bits() - 1).max_error() > tolerance
  for _ in 0..30 {
    rotation = random_rotation(edit rng)
    expect angle_between(rotation, codec.decode(codec.encode(rotation)))
      <= codec.max_error()
      <= tolerance
  }
}

test "a tolerance that 64 bits can't keep is refused" {
  finest = RotationCodec.with_bits(64).max_error()
  too_fine = each(finest * 0.99, 0.0, -1.0, F64.nan())
  expect RotationCodec.with_tolerance(finest).bits() == 64
  expect RotationCodec.with_tolerance(too_fine) fails :tolerance_too_fine(offered)
    and offered == finest
}

test "the middle of a cell by the identity comes close to the error bound, and stays within it" {
  (bits, radius) = each((24, 80.0), (32, 511.0), (64, 832_255.0))
  codec = RotationCodec.with_bits(bits)
  middle = quat(0.5, -0.5, 0.5, radius).normalize() else panic("it isn't zero")
  error = angle_between(middle, codec.decode(codec.encode(middle)))
  expect codec.max_error() * 0.99 < error <= codec.max_error()
}

test "the worst cell of every grid stays within the error bound" {
  codec = RotationCodec.with_bits(each(6..=64))
  radius = (F64(codec.code_count()) / 32.0).cbrt().round()
  worst = quat(0.5, -0.5, 0.5, radius).normalize() else panic("it isn't zero")
  error = angle_between(worst, codec.decode(codec.encode(worst)))
  expect codec.max_error() * (0.99 - 1.0 / radius) < error <= codec.max_error()
}

// A NaN would slip past a report's comparisons, and its claims.
test "any rotation's error is a number within the bound" (bits: Budget, parts: [F64; 4]) {
  codec = RotationCodec.with_bits(bits)
  error = codec.error(Quat { parts }) catch _ { return }
  expect 0.0 <= error <= codec.max_error()
}

test "a report finds the worst rotation" (bits: Budget, seed: u32) {
  codec = RotationCodec.with_bits(bits)
  var rng = random.new(seed)
  items = List.filled_by(20, _ => random_rotation(edit rng))
  errors = items.map(item => angle_between(item, codec.decode(codec.encode(item))))
  report = codec.report(items)
  expect errors.all(error => error <= report.worst_error + 1e-14)
  expect report.worst_index is some(at) and errors[at].is_near(report.worst_error, 1e-14)
}

test "a report on no rotations names none, and one on both forms names the first" {
  codec = RotationCodec.with_bits(6)
  expect codec.report([]) == Report { worst_error: 0.0, worst_index: none }

  items = [Quat<F64>.identity(), quat(1.0, 0.0, 0.0, 4.0), quat(-1.0, 0.0, 0.0, -4.0)]
  report = codec.report(items)
  expect report.worst_index == 1 and report.worst_error.is_near(0.489957, 5e-7)
}

test "a report names the item that can't be packed" {
  items = [Quat<F64>.identity(), quat(0.0, F64.nan(), 0.0, 1.0)]
  expect RotationCodec.with_bits(32).report(items) fails BadItem { index: 1, problem: :not_finite }
}

test "an error is the same at any length, and for both forms" {
  scale = each(F64.from_bits(1), 1.0, -1.0, F64.max_value() / 4.0)
  error = RotationCodec.with_bits(6).error(quat(scale, 0.0, 0.0, 4.0 * scale))
  expect error.is_near(2.0 * F64(0.25).atan(), 1e-14)
}

test "a lossy decode takes any number, and changes only the spare codes" (bits: Budget, code: u64) {
  codec = RotationCodec.with_bits(bits)
  expect codec.decode_lossy(code) == codec.decode(code % codec.code_count())
}
