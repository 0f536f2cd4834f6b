// Packs a direction as the nearest whole point on an octahedron.

must only panic explicitly

part specs/direction, proofs/direction

import vectors { Vec3, vec3 }
import extra/space { angle_between }
import ../grids/octahedron { Point, Radius }
import ../grids/search { last_fitting }
import ./angles { error_between }
import ./budget { Bits, bits_for, check_budget, max_bits }
import ./problems { BadItem, BadSetup, BadValue, UnusedCode }
import ./proofs/estimates { normalizes_exactly, is_about, order_is_kept }
import ./report { Report, is_report_on, measure }

pub type DirectionCodec { radius: Radius }
  // No finer grid has codes of the same width, so the width says which codec this is.
  claim octahedron.is_finest(@radius, bits_for(octahedron.code_count(@radius)))

// Returns the finest codec whose codes fit in `bits`, which can be from 3 to 64.
pub fn DirectionCodec.with_bits(bits: Int) -> DirectionCodec fails BadSetup {
  claim succeeds == (3 <= bits <= 64)
  claim if succeeds {
    result.bits() <= bits and octahedron.is_finest(result.radius, bits)
  }

  check_budget(bits, octahedron.code_count(1))
  DirectionCodec { radius: largest_radius(bits) }
}

// Returns the codec with the fewest bits whose `max_error` is within an angle.
pub fn DirectionCodec.with_tolerance(radians: F64) -> DirectionCodec fails BadSetup {
  claim if succeeds { result.max_error() <= radians }
  claim every bits in 3..=max_bits {
    if DirectionCodec.with_bits(bits).max_error() <= radians { succeeds and result.bits() <= bits }
  }

  for bits in 3..=max_bits {
    codec = DirectionCodec.with_bits(bits)
    if codec.max_error() <= radians { return codec }
  }

  fail :tolerance_too_fine(DirectionCodec.with_bits(max_bits).max_error())
}

// The codes run from 0 to one less than this.
pub fn DirectionCodec.code_count(self) -> u64 { octahedron.code_count(@radius) }

// The width of a code. Passing it to `with_bits` gives this codec again.
pub fn DirectionCodec.bits(self) -> Bits { bits_for(@code_count()) }

// No direction comes back further off than this angle, in radians.
pub fn DirectionCodec.max_error(self) -> F64 {
  // Every place on a face is within sqrt(2/3) of a whole point, and at least radius / sqrt(3) from
  // the center. The last term allows for rounding.
  F64(2).sqrt() / F64(@radius) + 1e-14
}

// Returns the code of the closest direction. The vector can have any length but zero.
pub fn DirectionCodec.encode(self, direction: Vec3<F64>) -> u64 fails BadValue {
  claim never panics
  claim succeeds == is_direction(direction)
  claim if succeeds { result < @code_count() and result < 1 << @bits() }
  claim if succeeds {
    picked = mirrored(octahedron.point_at(result, @radius), direction)
    is_closest_corner(picked, place_of(direction, @radius), @radius)
      and if is_on_axis(direction) { picked == vertex_of(direction, @radius) }
  }

  Vec3 { x, y, z } = direction
  if not (x.is_finite() and y.is_finite() and z.is_finite()) { fail :not_finite }
  if x == 0.0 and y == 0.0 and z == 0.0 { fail :all_zero }

  // The grid is the same in every octant, so the search is made in the positive one.
  nearest = nearest_point(rescaled(direction).map(part => part.abs()), @radius)
  prove if is_on_axis(direction) { nearest == vertex_of(direction, @radius) }
  point = Point {
    x: if x < 0.0 { -nearest.x } else { nearest.x },
    y: if y < 0.0 { -nearest.y } else { nearest.y },
    z: if z < 0.0 { -nearest.z } else { nearest.z },
  }

  proof octahedron.point_survives(point, @radius)
  prove mirrored(point, direction) == nearest
  octahedron.code_of(point, @radius)
}

// Returns the unit vector that a code stands for.
pub fn DirectionCodec.decode(self, code: u64) -> Vec3<F64> fails UnusedCode {
  claim succeeds == (code < @code_count())
  claim if succeeds {
    is_unit(result) and points_at(result, octahedron.point_at(code, @radius))
  }

  if code >= @code_count() { fail UnusedCode { code, code_count: @code_count() } }
  unit_vector(octahedron.point_at(code, @radius))
}

// Decodes any number to a valid direction. A spare code wraps around to one that's in use.
pub fn DirectionCodec.decode_lossy(self, code: u64) -> Vec3<F64> {
  claim never panics
  claim is_unit(result)

  unit_vector(octahedron.point_at(code % @code_count(), @radius))
}

// Returns the angle, in radians, between a direction and what its code decodes to.
pub fn DirectionCodec.error(self, direction: Vec3<F64>) -> F64 fails BadValue {
  claim if succeeds and @decode(@encode(direction)) == direction { result == 0.0 }
  claim if succeeds and loses_a_component(direction, @decode(@encode(direction))) { result > 0.0 }

  decoded = unit_vector(octahedron.point_at(@encode(direction), @radius))
  error_between(:direction, components(direction), components(decoded), () => {
    angle_between(rescaled(direction), decoded)
  })
}

// Finds the direction with the largest `error`.
pub fn DirectionCodec.report(self, directions: [Vec3<F64>]) -> Report fails BadItem {
  claim succeeds == every direction in directions { is_direction(direction) }
  claim if succeeds {
    is_report_on(result, directions.map(direction => @error(direction)))
  }

  claim if fails BadItem { index, .. } {
    index == directions.find_where(direction => not is_direction(direction))
  }

  measure(directions, direction => @error(direction))
}

fn largest_radius(bits: Bits) -> Radius {
  proved require bits >= 3

  spec width = bits_for(octahedron.code_count(result))
  claim octahedron.is_finest(result, bits)
  claim width <= bits and octahedron.is_finest(result, width)

  last_fitting(1, octahedron.max_radius, r => bits_for(octahedron.code_count(r)) <= bits)
}

// Divides by the largest component, so that later sums and squares neither overflow nor vanish.
fn rescaled(v: Vec3<F64>) -> Vec3<F64> {
  claim if is_direction(v) {
    result.x.abs() <= 1.0
      and result.y.abs() <= 1.0
      and result.z.abs() <= 1.0
      and (result.x.abs() == 1.0 or result.y.abs() == 1.0 or result.z.abs() == 1.0)
  }

  claim if is_direction(v) {
    (v.x != 0.0 or result.x == 0.0)
      and (v.y != 0.0 or result.y == 0.0)
      and (v.z != 0.0 or result.z == 0.0)
  }

  largest = max(v.x.abs(), max(v.y.abs(), v.z.abs()))
  v.map(part => part / largest)
}

fn components(v: Vec3<F64>) -> [F64; 3] { [v.x, v.y, v.z] }

// Scales a direction with no negative component onto the octahedron, and tests the corners of the
// cell that it lands in.
fn nearest_point(direction: Vec3<F64>, radius: Radius) -> Point {
  proved require 0.0 <= direction.x <= 1.0, 0.0 <= direction.y <= 1.0, 0.0 <= direction.z <= 1.0
  proved require direction.x == 1.0 or direction.y == 1.0 or direction.z == 1.0
  claim never panics
  claim octahedron.is_on_surface(result, radius)

  spec place = direction.scale(F64(radius) / (direction.x + direction.y + direction.z))
  claim is_unbeaten(result, place, radius) and is_closest_corner(result, place, radius)
  claim if is_on_axis(direction) { result == vertex_of(direction, radius) }

  target = direction.scale(F64(radius) / (direction.x + direction.y + direction.z))
  prove is_on_face(target, radius)
  (low_x, low_y) = cell_of(target.x, target.y, radius)

  var best = Point { x: low_x, y: low_y, z: radius - low_x - low_y }
  var best_miss = miss(target, best)
  for corner in 1..4 {
    invariant is_corner(best, target, radius) and identical(best_miss, miss(target, best))
    invariant every other: Point {
      if is_corner(other, target, radius) and (other.x - low_x) + 2 * (other.y - low_y) < corner {
        not beats(other, best, target)
      }
    }

    (x, y) = (low_x + corner % 2, low_y + corner / 2)
    candidate = Point { x, y, z: radius - x - y }
    candidate_miss = miss(target, candidate)
    if candidate.z >= 0 and candidate_miss < best_miss {
      (best, best_miss) = (candidate, candidate_miss)
    }
  }

  proof unbeaten_is_closest(best, target, radius)
  proof axis_gets_its_vertex(best, direction, radius)
  best
}

// Rounding may have put the target a little past the face's edge, but never by a whole cell.
fn cell_of(x: F64, y: F64, radius: Radius) -> (Int, Int) {
  proved require 0.0 <= x <= 3e9, 0.0 <= y <= 3e9, x + y <= F64(radius) + 0.25
  claim never panics
  claim result.0 >= 0 and result.1 >= 0 and result.0 + result.1 <= radius

  low_x = x.to_int() else panic("the target is on the octahedron")
  low_y = y.to_int() else panic("the target is on the octahedron")
  (low_x, low_y)
}

// The squared distance from the target to the line through a point, which grows with the angle
// between them. A dot product would round to 1 for every corner of a fine grid.
fn miss(target: Vec3<F64>, point: Point) -> F64 {
  line = vec3(F64(point.x), F64(point.y), F64(point.z))
  line.cross(target - line).length_squared() / line.length_squared()
}

fn unit_vector(point: Point) -> Vec3<F64> {
  proved require 1 <= point.x.abs() + point.y.abs() + point.z.abs() <= octahedron.max_radius
  claim is_unit(result)
  claim points_at(result, point)

  (x, y, z) = (F64(point.x), F64(point.y), F64(point.z))
  length = (x * x + y * y + z * z).sqrt()

  // Multiplying by 1 / length would be quicker, but then an axis wouldn't come out as exactly 1.
  vec3(x / length, y / length, z / length)
}
