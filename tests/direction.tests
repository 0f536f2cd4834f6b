import packed_units { BadItem, DirectionCodec, Report, UnusedCode }
import random
import vectors { Vec3, vec3 }
import extra/space { angle_between }

type Budget = Int where 3 <= it <= 64

fn random_direction(edit rng: random.Rng) -> Vec3<F64> {
  // Some components are zero, tiny or tied, which puts the direction on or near an edge.
  part = [0.0, 1.0, -1.0, 1e-9, rng.normal(), rng.normal(), rng.normal(), rng.normal()]
  var parts = [part[rng.below(8)], part[rng.below(8)], rng.normal()]
  rng.shuffle(edit parts)
  vec3(parts[0], parts[1], parts[2])
}

test "a budget is from 3 to 64 bits" {
  expect DirectionCodec.with_bits(each(Int.min_value(), 0, 2)) fails :too_few_bits(3)
  expect DirectionCodec.with_bits(65) fails :too_many_bits
  expect DirectionCodec.with_bits(3).code_count() == 6
  expect DirectionCodec.with_bits(16).code_count() == 64_518
}

test "the width of its codes is enough to rebuild a codec" {
  codec = DirectionCodec.with_bits(each(3..=64))
  expect DirectionCodec.with_bits(codec.bits()).code_count() == codec.code_count()
}

test "the axes survive exactly, at every budget" {
  codec = DirectionCodec.with_bits(each(3..=64))
  for one in [1.0, -1.0] {
    for axis in [vec3(one, 0.0, 0.0), vec3(0.0, one, 0.0), vec3(0.0, 0.0, one)] {
      expect codec.decode(codec.encode(axis)) == axis
    }
  }
}

test "no code at all is closer than the one that's picked" (seed: u32) {
  codec = DirectionCodec.with_bits(each(3, 5, 6, 7, 9))
  var rng = random.new(seed)
  all = List.filled_by(Int(codec.code_count()), code => codec.decode(u64(code)))
  for _ in 0..10 {
    direction = random_direction(edit rng)
    picked = codec.decode(codec.encode(direction))
    expect all.all(other => other.dot(direction) <= picked.dot(direction) + 1e-14)
  }
}

test "on a fine grid, no code nearby is closer" (bits: Budget, seed: u32) {
  codec = DirectionCodec.with_bits(bits)
  var rng = random.new(seed)
  direction = random_direction(edit rng)
  picked = angle_between(direction, codec.decode(codec.encode(direction)))
  reach = direction.length() * picked * 2.0
  for _ in 0..30 {
    nearby = direction + vec3(rng.normal(), rng.normal(), rng.normal()).scale(reach)
    expect picked <= angle_between(direction, codec.decode(codec.encode(nearby))) + 1e-15
  }
}

test "a tie goes to the smaller y, and then to the smaller x, in every octant" {
  codec = DirectionCodec.with_bits(3)
  (x, y, z) = (each(1.0, -1.0), each(1.0, -1.0), each(1.0, -1.0))
  expect codec.decode(codec.encode(vec3(x, y, 0.0))) == vec3(x, 0.0, 0.0)
  for tied in [vec3(x, 0.0, z), vec3(0.0, y, z), vec3(x, y, z)] {
    expect codec.decode(codec.encode(tied)) == vec3(0.0, 0.0, z)
  }
}

test "a tie goes the same way on a fine grid" {
  // The radius is 2 * low + 1.
  (bits, low) = each((16, 63.0), (32, 16_383.0), (64, 1_073_741_823.0))
  codec = DirectionCodec.with_bits(bits)
  expect codec.encode(vec3(1.0, 1.0, 0.0)) == codec.encode(vec3(low + 1.0, low, 0.0))
  expect codec.encode(vec3(1.0, 0.0, 1.0)) == codec.encode(vec3(low, 0.0, low + 1.0))
  expect codec.encode(vec3(0.0, 1.0, 1.0)) == codec.encode(vec3(0.0, low, low + 1.0))
}

test "rounding can settle a tie first" {
  // (0, 1, 2) is exactly as close, but its distance comes out larger in the last place.
  codec = DirectionCodec.with_bits(6)
  expect codec.encode(vec3(1.0, 4.0, 4.0)) == codec.encode(vec3(0.0, 2.0, 1.0))
}

test "a decoded direction has unit length, and gets its code again" (bits: Budget, number: u64) {
  codec = DirectionCodec.with_bits(bits)
  code = number % codec.code_count()
  expect codec.decode(code).length().is_near(1.0, 1e-15)
  expect codec.encode(codec.decode(code)) == code
}

test "the length of a vector doesn't matter, however extreme" {
  codec = DirectionCodec.with_bits(each(8, 32, 64))
  scale = each(F64.from_bits(1), 1e-200, 3.0, F64.max_value() / 2.0)
  expect codec.encode(vec3(2.0, -1.0, 2.0).scale(scale)) == codec.encode(vec3(2.0, -1.0, 2.0))
}

test "only a vector with no direction is refused" (bits: Budget, x: F64, y: F64, z: F64) {
  codec = DirectionCodec.with_bits(bits)
  if [x, y, z].any(part => not part.is_finite()) {
    expect codec.encode(vec3(x, y, z)) fails :not_finite
  } else if [x, y, z].all(part => part == 0.0) {
    expect codec.encode(vec3(x, y, z)) fails :all_zero
  } else {
    expect codec.encode(vec3(x, y, z)) < codec.code_count()
  }
}

test "a spare code is refused" {
  expect DirectionCodec.with_bits(3).decode(6) fails UnusedCode { code: 6, code_count: 6 }
}

test "a tolerance is kept, with no bit to spare" (seed: u32) {
  var rng = random.new(seed)
  tolerance = F64(10).pow(0.5 - 9.5 * rng.float())
  codec = DirectionCodec.with_tolerance(tolerance)
  expect codec.bits() == 3 or DirectionCodec.with_bits(codec.bits() - 1).max_error() > tolerance
  for _ in 0..30 {
    direction = random_direction(edit rng)
    expect angle_between(direction, codec.decode(codec.encode(direction)))
      <= codec.max_error()
      <= tolerance
  }
}

test "a tolerance that 64 bits can't keep is refused" {
  finest = DirectionCodec.with_bits(64).max_error()
  too_fine = each(finest * 0.99, 0.0, -1.0, F64.nan())
  expect DirectionCodec.with_tolerance(finest).bits() == 64
  expect DirectionCodec.with_tolerance(too_fine) fails :tolerance_too_fine(offered)
    and offered == finest
}

test "the middle of a face comes close to the error bound, and stays within it" {
  codec = DirectionCodec.with_bits(each(16, 24, 32, 48, 64))  // No radius here is a multiple of 3.
  middle = vec3(1.0, -1.0, 1.0)
  error = angle_between(middle, codec.decode(codec.encode(middle)))
  expect codec.max_error() * 0.99 < error <= codec.max_error()
}

test "the worst cell of every grid stays within the error bound" {
  codec = DirectionCodec.with_bits(each(3..=64))
  radius = Int((codec.code_count() - 2) / 4).isqrt()

  // If the middle of a face is a grid point, this is the middle of a triangle beside it.
  (r, step) = (F64(radius), if radius % 3 == 0 { 1.0 } else { 0.0 })
  worst = vec3(r + step, r + step, r - 2.0 * step)
  error = angle_between(worst, codec.decode(codec.encode(worst)))
  expect codec.max_error() * (0.99 - 1.0 / r) < error <= codec.max_error()
}

// A NaN would slip past a report's comparisons, and its claims.
test "any direction's error is a number within the bound" (bits: Budget, x: F64, y: F64, z: F64) {
  codec = DirectionCodec.with_bits(bits)
  error = codec.error(vec3(x, y, z)) catch _ { return }
  expect 0.0 <= error <= codec.max_error()
}

test "a report finds the worst direction" (bits: Budget, seed: u32) {
  codec = DirectionCodec.with_bits(bits)
  var rng = random.new(seed)
  items = List.filled_by(20, _ => random_direction(edit rng))
  errors = items.map(item => angle_between(item, codec.decode(codec.encode(item))))
  report = codec.report(items)
  expect errors.all(error => error <= report.worst_error + 1e-14)
  expect report.worst_index is some(at) and errors[at].is_near(report.worst_error, 1e-14)
}

test "a report on no data, exact data, tied data and bad data" {
  codec = DirectionCodec.with_bits(3)
  (up, slanted, zero) = (vec3(0.0, 0.0, 1.0), vec3(1.0, 1.0, 0.0), vec3(0.0, 0.0, 0.0))
  expect codec.report([]) == Report { worst_error: 0.0, worst_index: none }
  expect codec.report([up, up]) == Report { worst_error: 0.0, worst_index: 0 }
  expect codec.report([up, slanted, slanted]).worst_index == 1
  expect codec.report([up, zero, zero]) fails BadItem { index: 1, problem: :all_zero }
}

test "an error is the same at any length" {
  scale = each(F64.from_bits(1), 1.0, F64.max_value())
  expect DirectionCodec.with_bits(3)
    .error(vec3(scale, scale, 0.0))
    .to_degrees()
    .is_near(45.0, 1e-12)
}

test "a lossy decode takes any number, and changes only the spare codes" (bits: Budget, code: u64) {
  codec = DirectionCodec.with_bits(bits)
  expect codec.decode_lossy(code) == codec.decode(code % codec.code_count())
}
