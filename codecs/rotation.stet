// Packs a rotation by dropping its quaternion's largest component.
//
// The other three are kept as fractions of the dropped one, which puts the quaternion on the
// surface of a hypercube. Keeping them as they are would leave codes whose squares add up to more
// than one.

must only panic explicitly

part proofs/rotation

import vectors { Vec3, vec3 }
import extra/space { Quat }
import ../grids/hypercube { Axis, Point, Radius }
import ../grids/search { last_fitting }
import ./angles { error_between }
import ./budget { Bits, bits_for, check_budget, max_bits }
import ./problems { BadItem, BadSetup, BadValue, UnusedCode }
import ./proofs/estimates { normalizes_exactly, is_about, order_is_kept }
import ./report { Report, is_report_on, measure }

pub type RotationCodec { radius: Radius }
  // No finer grid has codes of the same width, so the width says which codec this is.
  claim hypercube.is_finest(@radius, bits_for(hypercube.code_count(@radius)))

// Returns the finest codec whose codes fit in `bits`, which can be from 6 to 64.
pub fn RotationCodec.with_bits(bits: Int) -> RotationCodec fails BadSetup {
  claim succeeds == (6 <= bits <= 64)
  claim if succeeds {
    result.bits() <= bits and hypercube.is_finest(result.radius, bits)
  }

  check_budget(bits, hypercube.code_count(1))
  RotationCodec { radius: largest_radius(bits) }
}

// Returns the codec with the fewest bits whose `max_error` is within an angle.
pub fn RotationCodec.with_tolerance(radians: F64) -> RotationCodec fails BadSetup {
  claim if succeeds { result.max_error() <= radians }
  claim every bits in 6..=max_bits {
    if RotationCodec.with_bits(bits).max_error() <= radians { succeeds and result.bits() <= bits }
  }

  for bits in 6..=max_bits {
    codec = RotationCodec.with_bits(bits)
    if codec.max_error() <= radians { return codec }
  }

  fail :tolerance_too_fine(RotationCodec.with_bits(max_bits).max_error())
}

// The codes run from 0 to one less than this.
pub fn RotationCodec.code_count(self) -> u64 { hypercube.code_count(@radius) }

// The width of a code. Passing it to `with_bits` gives this codec again.
pub fn RotationCodec.bits(self) -> Bits { bits_for(@code_count()) }

// No rotation comes back further off than a turn by this angle, in radians.
pub fn RotationCodec.max_error(self) -> F64 {
  // Every place on a face is within sqrt(3) / 2 of a whole point, and at least the radius from the
  // center. A turn is twice the angle between quaternions. The last term allows for rounding.
  F64(3).sqrt() / F64(@radius) + 1e-14
}

// Returns the code of the closest rotation. The quaternion can have any length but zero.
pub fn RotationCodec.encode(self, rotation: Quat<F64>) -> u64 fails BadValue {
  claim never panics
  claim succeeds == is_rotation(rotation)
  claim if succeeds { result < @code_count() and result < 1 << @bits() }
  claim if succeeds {
    picked = hypercube.point_at(result, @radius)
    is_closest(mirrored(picked, rotation), rotation, @radius)
      or is_closest(mirrored(opposite(picked), rotation), rotation, @radius)
  }

  claim if succeeds and is_identity(rotation) {
    hypercube.point_at(result, @radius) == Point { x: 0, y: 0, z: 0, w: @radius }
  }

  [x, y, z, w] = rotation.parts
  if not (x.is_finite() and y.is_finite() and z.is_finite() and w.is_finite()) { fail :not_finite }
  if x == 0.0 and y == 0.0 and z == 0.0 and w == 0.0 { fail :all_zero }

  // The search never sees the signs, so q and -q get opposite points, which share a code.
  nearest = nearest_point(x.abs(), y.abs(), z.abs(), w.abs(), @radius)
  point = Point {
    x: with_sign(nearest.x, x),
    y: with_sign(nearest.y, y),
    z: with_sign(nearest.z, z),
    w: with_sign(nearest.w, w),
  }

  proof hypercube.point_survives(point, @radius)
  prove mirrored(point, rotation) == nearest
  hypercube.code_of(point, @radius)
}

// Returns the unit quaternion that a code stands for. Its largest component is positive.
pub fn RotationCodec.decode(self, code: u64) -> Quat<F64> fails UnusedCode {
  claim succeeds == (code < @code_count())
  claim if succeeds {
    is_unit(result) and points_at(result, hypercube.point_at(code, @radius))
  }

  if code >= @code_count() { fail UnusedCode { code, code_count: @code_count() } }
  unit_quaternion(hypercube.point_at(code, @radius))
}

// Decodes any number to a valid rotation. A spare code wraps around to one that's in use.
pub fn RotationCodec.decode_lossy(self, code: u64) -> Quat<F64> {
  claim never panics
  claim is_unit(result)

  unit_quaternion(hypercube.point_at(code % @code_count(), @radius))
}

// Returns the angle, in radians, of the turn between a rotation and what its code decodes to.
pub fn RotationCodec.error(self, rotation: Quat<F64>) -> F64 fails BadValue {
  claim if succeeds and is_either_form(@decode(@encode(rotation)), rotation) { result == 0.0 }
  claim if succeeds and loses_a_component(rotation, @decode(@encode(rotation))) { result > 0.0 }

  decoded = unit_quaternion(hypercube.point_at(@encode(rotation), @radius))
  error_between(:rotation, rotation.parts, decoded.parts, () => turn_between(rotation, decoded))
}

// Finds the rotation with the largest `error`.
pub fn RotationCodec.report(self, rotations: [Quat<F64>]) -> Report fails BadItem {
  claim succeeds == every rotation in rotations { is_rotation(rotation) }
  claim if succeeds {
    is_report_on(result, rotations.map(rotation => @error(rotation)))
  }

  claim if fails BadItem { index, .. } {
    index == rotations.find_where(rotation => not is_rotation(rotation))
  }

  measure(rotations, rotation => @error(rotation))
}

pub spec fn is_rotation(q: Quat<F64>) -> Bool {
  [x, y, z, w] = q.parts
  x.is_finite()
    and y.is_finite()
    and z.is_finite()
    and w.is_finite()
    and (x != 0.0 or y != 0.0 or z != 0.0 or w != 0.0)
}

pub spec fn is_identity(q: Quat<F64>) -> Bool {
  q.parts[0] == 0.0 and q.parts[1] == 0.0 and q.parts[2] == 0.0
}

pub spec fn is_either_form(a: Quat<F64>, b: Quat<F64>) -> Bool {
  [x, y, z, w] = b.parts
  a.parts == [x, y, z, w] or a.parts == [-x, -y, -z, -w]
}

pub spec fn loses_a_component(q: Quat<F64>, back: Quat<F64>) -> Bool {
  any at in 0..4 { q.parts[at] != 0.0 and back.parts[at] == 0.0 }
}

pub spec fn is_unit(q: Quat<F64>) -> Bool {
  [x, y, z, w] = q.parts
  (x * x + y * y + z * z + w * w - 1.0).abs() <= 1e-14
}

// A unit quaternion times a point's length is that point, up to rounding.
pub spec fn points_at(q: Quat<F64>, point: Point) -> Bool {
  (x, y, z, w) = (F64(point.x), F64(point.y), F64(point.z), F64(point.w))
  length = (x * x + y * y + z * z + w * w).sqrt()
  (q.parts[0] * length - x).abs() <= 1e-15 * length
    and (q.parts[1] * length - y).abs() <= 1e-15 * length
    and (q.parts[2] * length - z).abs() <= 1e-15 * length
    and (q.parts[3] * length - w).abs() <= 1e-15 * length
}

pub spec fn opposite(point: Point) -> Point {
  require is_in_range(point)

  Point { x: -point.x, y: -point.y, z: -point.z, w: -point.w }
}

// Flips a point in each axis where the quaternion is negative.
pub spec fn mirrored(point: Point, q: Quat<F64>) -> Point {
  require is_in_range(point)

  Point {
    x: if q.parts[0] < 0.0 { -point.x } else { point.x },
    y: if q.parts[1] < 0.0 { -point.y } else { point.y },
    z: if q.parts[2] < 0.0 { -point.z } else { point.z },
    w: if q.parts[3] < 0.0 { -point.w } else { point.w },
  }
}

pub spec fn is_in_range(point: Point) -> Bool {
  max(max(point.x.abs(), point.y.abs()), max(point.z.abs(), point.w.abs())) <= hypercube.max_radius
}

// A mirrored point is on the face of the quaternion's first largest component, and is the closest
// corner of the cell that the other three land in.
pub spec fn is_closest(point: Point, q: Quat<F64>, radius: Radius) -> Bool {
  (x, y, z, w) = (q.parts[0].abs(), q.parts[1].abs(), q.parts[2].abs(), q.parts[3].abs())
  largest = max(max(x, y), max(z, w))
  if x == largest {
    point.x == radius
      and is_closest_corner([point.y, point.z, point.w], place_of([y, z, w], x, radius), radius)
  } else if y == largest {
    point.y == radius
      and is_closest_corner([point.x, point.z, point.w], place_of([x, z, w], y, radius), radius)
  } else if z == largest {
    point.z == radius
      and is_closest_corner([point.x, point.y, point.w], place_of([x, y, w], z, radius), radius)
  } else {
    point.w == radius
      and is_closest_corner([point.x, point.y, point.z], place_of([x, y, z], w, radius), radius)
  }
}

// Where a quaternion meets the face of its dropped component.
pub spec fn place_of(kept: [F64; 3], dropped: F64, radius: Radius) -> [F64; 3] {
  r = F64(radius)
  [kept[0] / dropped * r, kept[1] / dropped * r, kept[2] / dropped * r]
}

// A place's neighbors are the corners of its cell: each component is rounded down, or one more.
pub spec fn is_corner(corner: [Int; 3], place: [F64; 3], radius: Radius) -> Bool {
  is_beside(corner[0], place[0], radius)
    and is_beside(corner[1], place[1], radius)
    and is_beside(corner[2], place[2], radius)
}

pub spec fn is_beside(whole: Int, position: F64, radius: Radius) -> Bool {
  position.to_int() is some(low) and 0 <= whole - min(low, radius - 1) <= 1
}

// The squared distance from a place to the line through a corner, by Lagrange's identity. The unit
// is a cell.
pub spec fn squared_distance(place: [F64; 3], corner: [Int; 3], radius: Radius) -> F64 {
  opaque

  (line, r) = (vec3(F64(corner[0]), F64(corner[1]), F64(corner[2])), F64(radius))
  gap = vec3(place[0], place[1], place[2]) - line
  (line.cross(gap).length_squared() + gap.scale(r).length_squared())
    / (line.length_squared() + r * r)
}

// No other corner is closer by more than rounding can hide.
pub spec fn is_closest_corner(corner: [Int; 3], place: [F64; 3], radius: Radius) -> Bool {
  opaque

  is_corner(corner, place, radius) and every other: [Int; 3] {
    if is_corner(other, place, radius) {
      squared_distance(place, corner, radius) <= squared_distance(place, other, radius) + 1e-11
    }
  }
}

// In a tie, the smaller corner wins, comparing from the last component back.
spec fn beats(a: [Int; 3], b: [Int; 3], place: [F64; 3], radius: Radius) -> Bool {
  (miss_a, miss_b) = (miss(place, a, radius), miss(place, b, radius))
  miss_a < miss_b or (miss_a == miss_b and (a[2], a[1], a[0]) < (b[2], b[1], b[0]))
}

spec fn is_unbeaten(corner: [Int; 3], place: [F64; 3], radius: Radius) -> Bool {
  is_corner(corner, place, radius) and every other: [Int; 3] {
    if is_corner(other, place, radius) { not beats(other, corner, place, radius) }
  }
}

pub proof fn both_forms_share_a_code(codec: RotationCodec, x: F64, y: F64, z: F64, w: F64) {
  require is_rotation(Quat { parts: [x, y, z, w] })
  claim codec.encode(Quat { parts: [x, y, z, w] }) == codec.encode(Quat { parts: [-x, -y, -z, -w] })
}

// The identity comes back exactly, in either form and at any length.
pub proof fn identity_survives(codec: RotationCodec, q: Quat<F64>) {
  require is_rotation(q), is_identity(q)
  claim codec.decode(codec.encode(q)) == Quat.identity()

  length_of_identity_is_exact(codec)
  center_is_identity(hypercube.point_at(codec.encode(q), codec.radius), codec.radius)
}

pub proof fn bits_rebuild_the_codec(codec: RotationCodec) {
  claim RotationCodec.with_bits(codec.bits()) == codec
}

fn largest_radius(bits: Bits) -> Radius {
  proved require bits >= 6

  spec width = bits_for(hypercube.code_count(result))
  claim hypercube.is_finest(result, bits)
  claim width <= bits and hypercube.is_finest(result, width)

  radius = last_fitting(1, hypercube.max_radius, r => bits_for(hypercube.code_count(r)) <= bits)
  prove bits_for(hypercube.code_count(radius)) <= bits
  prove radius == hypercube.max_radius or bits_for(hypercube.code_count(radius + 1)) > bits
  radius
}

// Divides by the largest component, so that later products neither overflow nor vanish.
fn rescaled(q: Quat<F64>) -> Quat<F64> {
  [x, y, z, w] = q.parts
  largest = max(max(x.abs(), y.abs()), max(z.abs(), w.abs()))
  Quat { parts: [x / largest, y / largest, z / largest, w / largest] }
}

// The angle of the turn from a rotation of any length to a unit one.
fn turn_between(rotation: Quat<F64>, unit: Quat<F64>) -> F64 {
  [x, y, z, w] = rescaled(rotation).inverse().times(unit).parts
  2.0 * (x * x + y * y + z * z).sqrt().atan2(w.abs())
}

fn with_sign(size: Size, sign: F64) -> Int {
  if sign < 0.0 { -size } else if sign > 0.0 { size } else { 0 }
}

// Drops the largest of four components, none of them negative, and finds the other three's place.
fn nearest_point(x: F64, y: F64, z: F64, w: F64, radius: Radius) -> Point {
  proved require is_rotation(Quat { parts: [x, y, z, w] }), x >= 0.0, y >= 0.0, z >= 0.0, w >= 0.0

  if x >= y and x >= z and x >= w {
    [a, b, c] = nearest_in_face([y, z, w], x, radius)
    Point { x: radius, y: a, z: b, w: c }
  } else if y >= z and y >= w {
    [a, b, c] = nearest_in_face([x, z, w], y, radius)
    Point { x: a, y: radius, z: b, w: c }
  } else if z >= w {
    [a, b, c] = nearest_in_face([x, y, w], z, radius)
    Point { x: a, y: b, z: radius, w: c }
  } else {
    [a, b, c] = nearest_in_face([x, y, z], w, radius)
    Point { x: a, y: b, z: c, w: radius }
  }
}

// Tests the eight corners of the cell that the kept components land in.
fn nearest_in_face(kept: [F64; 3], dropped: F64, radius: Radius) -> [Int; 3] {
  proved require 0.0 < dropped, dropped.is_finite(), every part in kept { 0.0 <= part <= dropped }
  claim 0 <= result[0] <= radius and 0 <= result[1] <= radius and 0 <= result[2] <= radius
  claim is_unbeaten(result, place_of(kept, dropped, radius), radius)
  claim is_closest_corner(result, place_of(kept, dropped, radius), radius)
  claim every at in 0..3 {
    if kept[at] == 0.0 { result[at] == 0 }
  }

  target = [
    position_of(kept[0], dropped, radius),
    position_of(kept[1], dropped, radius),
    position_of(kept[2], dropped, radius),
  ]

  [a, b, c] = [cell_of(target[0], radius), cell_of(target[1], radius), cell_of(target[2], radius)]

  proof miss_is_distance([a, b, c], target, radius)
  var best = 0, best_miss = F64.infinity()
  for corner in 0..8 {
    invariant 0 <= best < max(corner, 1)
    invariant identical(
      best_miss,
      if corner == 0 {
        F64.infinity()
      } else {
        miss(target, [a + best % 2, b + best / 2 % 2, c + best / 4], radius)
      },
    )
    invariant every other: [Int; 3] {
      if is_corner(other, target, radius)
          and (other[0] - a) + 2 * (other[1] - b) + 4 * (other[2] - c) < corner {
        not beats(other, [a + best % 2, b + best / 2 % 2, c + best / 4], target, radius)
      }
    }

    corner_miss = miss(target, [a + corner % 2, b + corner / 2 % 2, c + corner / 4], radius)
    if corner_miss < best_miss { (best, best_miss) = (corner, corner_miss) }
  }

  nearest = [a + best % 2, b + best / 2 % 2, c + best / 4]
  proof unbeaten_is_closest(nearest, target, radius)
  proof zeros_stay_zero(nearest, target, radius)
  nearest
}

fn position_of(kept: F64, dropped: F64, radius: Radius) -> F64 {
  proved require 0.0 <= kept <= dropped, 0.0 < dropped, dropped.is_finite()
  claim 0.0 <= result <= F64(radius) + 0.5

  fraction = kept / dropped
  prove 0.0 <= fraction <= 1.0
  fraction * F64(radius)
}

// The far edge of a face belongs to its last cell.
fn cell_of(position: F64, radius: Radius) -> Int {
  proved require 0.0 <= position <= F64(radius) + 0.5
  claim never panics
  claim 0 <= result < radius

  min(position.to_int(0, radius) else panic("the position is in the face"), radius - 1)
}

// The squared distance from the target to the line through a corner, which grows with the angle
// between them. Both have the radius as their dropped component.
fn miss(target: [F64; 3], corner: [Int; 3], radius: Radius) -> F64 {
  (a, b, c, dropped) = (F64(corner[0]), F64(corner[1]), F64(corner[2]), F64(radius))
  (gap_a, gap_b, gap_c) = (target[0] - a, target[1] - b, target[2] - c)
  along = gap_a * a + gap_b * b + gap_c * c
  length_squared = a * a + b * b + c * c + dropped * dropped
  gap_a * gap_a + gap_b * gap_b + gap_c * gap_c - along * along / length_squared
}

fn unit_quaternion(point: Point) -> Quat<F64> {
  proved require any radius in 1..=hypercube.max_radius { hypercube.is_on_surface(point, radius) }
  claim is_unit(result)
  claim points_at(result, point)

  (x, y, z, w) = (F64(point.x), F64(point.y), F64(point.z), F64(point.w))
  length = (x * x + y * y + z * z + w * w).sqrt()

  // Multiplying by 1 / length would be quicker, but then the identity wouldn't come out exactly.
  Quat { parts: [x / length, y / length, z / length, w / length] }
}
