// Packs a rotation by dropping its quaternion's largest component.
//
// The other three are kept as fractions of the dropped one, which puts the quaternion on the
// surface of a hypercube. Keeping them as they are would leave codes whose squares add up to more
// than one.

must only panic explicitly

part specs/rotation, proofs/rotation

import vectors { Vec3, vec3 }
import extra/space { Quat }
import ../grids/hypercube { Point, Radius }
import ../grids/search { last_fitting }
import ./angles { error_between }
import ./budget { Bits, bits_for, check_budget, max_bits }
import ./problems { BadItem, BadSetup, BadValue, UnusedCode }
import ./proofs/estimates { normalizes_exactly, is_about, order_is_kept }
import ./report { Report, is_report_on, measure }

pub type RotationCodec { radius: Radius }
  // No finer grid has codes of the same width, so the width says which codec this is.
  claim hypercube.is_finest(@radius, bits_for(hypercube.code_count(@radius)))

// Returns the finest codec whose codes fit in `bits`, which can be from 6 to 64.
pub fn RotationCodec.with_bits(bits: Int) -> RotationCodec fails BadSetup {
  claim succeeds == (6 <= bits <= 64)
  claim if succeeds {
    result.bits() <= bits and hypercube.is_finest(result.radius, bits)
  }

  check_budget(bits, hypercube.code_count(1))
  RotationCodec { radius: largest_radius(bits) }
}

// Returns the codec with the fewest bits whose `max_error` is within an angle.
pub fn RotationCodec.with_tolerance(radians: F64) -> RotationCodec fails BadSetup {
  claim if succeeds { result.max_error() <= radians }
  claim every bits in 6..=max_bits {
    if RotationCodec.with_bits(bits).max_error() <= radians { succeeds and result.bits() <= bits }
  }

  for bits in 6..=max_bits {
    codec = RotationCodec.with_bits(bits)
    if codec.max_error() <= radians { return codec }
  }

  fail :tolerance_too_fine(RotationCodec.with_bits(max_bits).max_error())
}

// The codes run from 0 to one less than this.
pub fn RotationCodec.code_count(self) -> u64 { hypercube.code_count(@radius) }

// The width of a code. Passing it to `with_bits` gives this codec again.
pub fn RotationCodec.bits(self) -> Bits { bits_for(@code_count()) }

// No rotation comes back further off than a turn by this angle, in radians.
pub fn RotationCodec.max_error(self) -> F64 {
  // Every place on a face is within sqrt(3) / 2 of a whole point, and at least the radius from the
  // center. A turn is twice the angle between quaternions. The last term allows for rounding.
  F64(3).sqrt() / F64(@radius) + 1e-14
}

// Returns the code of the closest rotation. The quaternion can have any length but zero.
pub fn RotationCodec.encode(self, rotation: Quat<F64>) -> u64 fails BadValue {
  claim never panics
  claim succeeds == is_rotation(rotation)
  claim if succeeds { result < @code_count() and result < 1 << @bits() }
  claim if succeeds {
    picked = hypercube.point_at(result, @radius)
    is_closest(mirrored(picked, rotation), rotation, @radius)
      or is_closest(mirrored(opposite(picked), rotation), rotation, @radius)
  }

  claim if succeeds and is_identity(rotation) {
    hypercube.point_at(result, @radius) == Point { x: 0, y: 0, z: 0, w: @radius }
  }

  [x, y, z, w] = rotation.parts
  if not (x.is_finite() and y.is_finite() and z.is_finite() and w.is_finite()) { fail :not_finite }
  if x == 0.0 and y == 0.0 and z == 0.0 and w == 0.0 { fail :all_zero }

  // The search never sees the signs, so q and -q get opposite points, which share a code.
  nearest = nearest_point(x.abs(), y.abs(), z.abs(), w.abs(), @radius)
  point = Point {
    x: with_sign(nearest.x, x),
    y: with_sign(nearest.y, y),
    z: with_sign(nearest.z, z),
    w: with_sign(nearest.w, w),
  }

  proof hypercube.point_survives(point, @radius)
  prove mirrored(point, rotation) == nearest
  hypercube.code_of(point, @radius)
}

// Returns the unit quaternion that a code stands for. Its largest component is positive.
pub fn RotationCodec.decode(self, code: u64) -> Quat<F64> fails UnusedCode {
  claim succeeds == (code < @code_count())
  claim if succeeds {
    is_unit(result) and points_at(result, hypercube.point_at(code, @radius))
  }

  if code >= @code_count() { fail UnusedCode { code, code_count: @code_count() } }
  unit_quaternion(hypercube.point_at(code, @radius))
}

// Decodes any number to a valid rotation. A spare code wraps around to one that's in use.
pub fn RotationCodec.decode_lossy(self, code: u64) -> Quat<F64> {
  claim never panics
  claim is_unit(result)

  unit_quaternion(hypercube.point_at(code % @code_count(), @radius))
}

// Returns the angle, in radians, of the turn between a rotation and what its code decodes to.
pub fn RotationCodec.error(self, rotation: Quat<F64>) -> F64 fails BadValue {
  claim if succeeds and is_either_form(@decode(@encode(rotation)), rotation) { result == 0.0 }
  claim if succeeds and loses_a_component(rotation, @decode(@encode(rotation))) { result > 0.0 }

  decoded = unit_quaternion(hypercube.point_at(@encode(rotation), @radius))
  error_between(:rotation, rotation.parts, decoded.parts, () => turn_between(rotation, decoded))
}

// Finds the rotation with the largest `error`.
pub fn RotationCodec.report(self, rotations: [Quat<F64>]) -> Report fails BadItem {
  claim succeeds == every rotation in rotations { is_rotation(rotation) }
  claim if succeeds {
    is_report_on(result, rotations.map(rotation => @error(rotation)))
  }

  claim if fails BadItem { index, .. } {
    index == rotations.find_where(rotation => not is_rotation(rotation))
  }

  measure(rotations, rotation => @error(rotation))
}

fn largest_radius(bits: Bits) -> Radius {
  proved require bits >= 6

  spec width = bits_for(hypercube.code_count(result))
  claim hypercube.is_finest(result, bits)
  claim width <= bits and hypercube.is_finest(result, width)

  radius = last_fitting(1, hypercube.max_radius, r => bits_for(hypercube.code_count(r)) <= bits)
  prove bits_for(hypercube.code_count(radius)) <= bits
  prove radius == hypercube.max_radius or bits_for(hypercube.code_count(radius + 1)) > bits
  radius
}

// Divides by the largest component, so that later products neither overflow nor vanish.
fn rescaled(q: Quat<F64>) -> Quat<F64> {
  [x, y, z, w] = q.parts
  largest = max(max(x.abs(), y.abs()), max(z.abs(), w.abs()))
  Quat { parts: [x / largest, y / largest, z / largest, w / largest] }
}

// The angle of the turn from a rotation of any length to a unit one.
fn turn_between(rotation: Quat<F64>, unit: Quat<F64>) -> F64 {
  [x, y, z, w] = rescaled(rotation).inverse().times(unit).parts
  2.0 * (x * x + y * y + z * z).sqrt().atan2(w.abs())
}

fn with_sign(size: Size, sign: F64) -> Int {
  if sign < 0.0 { -size } else if sign > 0.0 { size } else { 0 }
}

// Drops the largest of four components, none of them negative, and finds the other three's place.
fn nearest_point(x: F64, y: F64, z: F64, w: F64, radius: Radius) -> Point {
  proved require is_rotation(Quat { parts: [x, y, z, w] }), x >= 0.0, y >= 0.0, z >= 0.0, w >= 0.0

  if x >= y and x >= z and x >= w {
    [a, b, c] = nearest_in_face([y, z, w], x, radius)
    Point { x: radius, y: a, z: b, w: c }
  } else if y >= z and y >= w {
    [a, b, c] = nearest_in_face([x, z, w], y, radius)
    Point { x: a, y: radius, z: b, w: c }
  } else if z >= w {
    [a, b, c] = nearest_in_face([x, y, w], z, radius)
    Point { x: a, y: b, z: radius, w: c }
  } else {
    [a, b, c] = nearest_in_face([x, y, z], w, radius)
    Point { x: a, y: b, z: c, w: radius }
  }
}

// Tests the eight corners of the cell that the kept components land in.
fn nearest_in_face(kept: [F64; 3], dropped: F64, radius: Radius) -> [Int; 3] {
  proved require 0.0 < dropped, dropped.is_finite(), every part in kept { 0.0 <= part <= dropped }
  claim 0 <= result[0] <= radius and 0 <= result[1] <= radius and 0 <= result[2] <= radius
  claim is_unbeaten(result, place_of(kept, dropped, radius), radius)
  claim is_closest_corner(result, place_of(kept, dropped, radius), radius)
  claim every at in 0..3 {
    if kept[at] == 0.0 { result[at] == 0 }
  }

  target = [
    position_of(kept[0], dropped, radius),
    position_of(kept[1], dropped, radius),
    position_of(kept[2], dropped, radius),
  ]

  [a, b, c] = [cell_of(target[0], radius), cell_of(target[1], radius), cell_of(target[2], radius)]

  proof miss_is_distance([a, b, c], target, radius)
  var best = 0, best_miss = F64.infinity()
  for corner in 0..8 {
    invariant 0 <= best < max(corner, 1)
    invariant identical(
      best_miss,
      if corner == 0 {
        F64.infinity()
      } else {
        miss(target, [a + best % 2, b + best / 2 % 2, c + best / 4], radius)
      },
    )
    invariant every other: [Int; 3] {
      if is_corner(other, target, radius)
          and (other[0] - a) + 2 * (other[1] - b) + 4 * (other[2] - c) < corner {
        not beats(other, [a + best % 2, b + best / 2 % 2, c + best / 4], target, radius)
      }
    }

    corner_miss = miss(target, [a + corner % 2, b + corner / 2 % 2, c + corner / 4], radius)
    if corner_miss < best_miss { (best, best_miss) = (corner, corner_miss) }
  }

  nearest = [a + best % 2, b + best / 2 % 2, c + best / 4]
  proof unbeaten_is_closest(nearest, target, radius)
  proof zeros_stay_zero(nearest, target, radius)
  nearest
}

fn position_of(kept: F64, dropped: F64, radius: Radius) -> F64 {
  proved require 0.0 <= kept <= dropped, 0.0 < dropped, dropped.is_finite()
  claim 0.0 <= result <= F64(radius) + 0.5

  fraction = kept / dropped
  prove 0.0 <= fraction <= 1.0
  fraction * F64(radius)
}

// The far edge of a face belongs to its last cell.
fn cell_of(position: F64, radius: Radius) -> Int {
  proved require 0.0 <= position <= F64(radius) + 0.5
  claim never panics
  claim 0 <= result < radius

  min(position.to_int(0, radius) else panic("the position is in the face"), radius - 1)
}

// The squared distance from the target to the line through a corner, which grows with the angle
// between them. Both have the radius as their dropped component.
fn miss(target: [F64; 3], corner: [Int; 3], radius: Radius) -> F64 {
  (a, b, c, dropped) = (F64(corner[0]), F64(corner[1]), F64(corner[2]), F64(radius))
  (gap_a, gap_b, gap_c) = (target[0] - a, target[1] - b, target[2] - c)
  along = gap_a * a + gap_b * b + gap_c * c
  length_squared = a * a + b * b + c * c + dropped * dropped
  gap_a * gap_a + gap_b * gap_b + gap_c * gap_c - along * along / length_squared
}

fn unit_quaternion(point: Point) -> Quat<F64> {
  proved require any radius in 1..=hypercube.max_radius { hypercube.is_on_surface(point, radius) }
  claim is_unit(result)
  claim points_at(result, point)

  (x, y, z, w) = (F64(point.x), F64(point.y), F64(point.z), F64(point.w))
  length = (x * x + y * y + z * z + w * w).sqrt()

  // Multiplying by 1 / length would be quicker, but then the identity wouldn't come out exactly.
  Quat { parts: [x / length, y / length, z / length, w / length] }
}
