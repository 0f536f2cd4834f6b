// The terms that the claims in direction.stet use, and the rules about several of its calls.

part of direction

pub spec fn is_direction(v: Vec3<F64>) -> Bool {
  v.x.is_finite()
    and v.y.is_finite()
    and v.z.is_finite()
    and (v.x != 0.0 or v.y != 0.0 or v.z != 0.0)
}

pub spec fn is_on_axis(v: Vec3<F64>) -> Bool {
  Int(v.x != 0.0) + Int(v.y != 0.0) + Int(v.z != 0.0) == 1
}

// The vertex of the octahedron on a vector's axis, once that's mirrored into the positive octant.
pub spec fn vertex_of(v: Vec3<F64>, radius: Radius) -> Point {
  Point {
    x: if v.x == 0.0 { 0 } else { radius },
    y: if v.y == 0.0 { 0 } else { radius },
    z: if v.z == 0.0 { 0 } else { radius },
  }
}

pub spec fn loses_a_component(v: Vec3<F64>, back: Vec3<F64>) -> Bool {
  (v.x != 0.0 and back.x == 0.0) or (v.y != 0.0 and back.y == 0.0) or (v.z != 0.0 and back.z == 0.0)
}

pub spec fn is_unit(v: Vec3<F64>) -> Bool {
  (v.x * v.x + v.y * v.y + v.z * v.z - 1.0).abs() <= 1e-14
}

// A unit vector times a point's length is that point, up to rounding.
pub spec fn points_at(v: Vec3<F64>, point: Point) -> Bool {
  line = vec3(F64(point.x), F64(point.y), F64(point.z))
  length = line.length_squared().sqrt()
  (v.x * length - line.x).abs() <= 1e-15 * length
    and (v.y * length - line.y).abs() <= 1e-15 * length
    and (v.z * length - line.z).abs() <= 1e-15 * length
}

// Flips a point in each axis where the direction is negative.
pub spec fn mirrored(point: Point, direction: Vec3<F64>) -> Point {
  require point.x.abs() + point.y.abs() + point.z.abs() <= octahedron.max_radius

  Point {
    x: if direction.x < 0.0 { -point.x } else { point.x },
    y: if direction.y < 0.0 { -point.y } else { point.y },
    z: if direction.z < 0.0 { -point.z } else { point.z },
  }
}

// Where a direction meets the octahedron, once it's mirrored into the positive octant.
pub spec fn place_of(v: Vec3<F64>, radius: Radius) -> Vec3<F64> {
  largest = max(v.x.abs(), max(v.y.abs(), v.z.abs()))
  (x, y, z) = ((v.x / largest).abs(), (v.y / largest).abs(), (v.z / largest).abs())
  vec3(x, y, z).scale(F64(radius) / (x + y + z))
}

// A place's neighbors are the corners of its cell: x and y are each rounded down, or one more.
pub spec fn is_corner(point: Point, place: Vec3<F64>, radius: Radius) -> Bool {
  low_x = place.x.to_int() else return false
  low_y = place.y.to_int() else return false
  0 <= point.x - low_x <= 1
    and 0 <= point.y - low_y <= 1
    and point.z >= 0
    and point.x + point.y + point.z == radius
}

// The squared distance from a place to the line through a point, by Pythagoras. The unit is a cell.
pub spec fn squared_distance(place: Vec3<F64>, point: Point) -> F64 {
  opaque

  line = vec3(F64(point.x), F64(point.y), F64(point.z))
  gap = place - line
  gap.length_squared() - gap.dot(line) * gap.dot(line) / line.length_squared()
}

// No other corner is closer by more than rounding can hide.
pub spec fn is_closest_corner(point: Point, place: Vec3<F64>, radius: Radius) -> Bool {
  is_corner(point, place, radius) and every other: Point {
    if is_corner(other, place, radius) {
      squared_distance(place, point) <= squared_distance(place, other) + 1e-11
    }
  }
}

// In a tie, the corner with the smaller y wins, and then the one with the smaller x.
spec fn beats(a: Point, b: Point, place: Vec3<F64>) -> Bool {
  wins_tie = a.y < b.y or (a.y == b.y and a.x < b.x)
  miss(place, a) < miss(place, b) or (miss(place, a) == miss(place, b) and wins_tie)
}

spec fn is_unbeaten(point: Point, place: Vec3<F64>, radius: Radius) -> Bool {
  is_corner(point, place, radius) and every other: Point {
    if is_corner(other, place, radius) { not beats(other, point, place) }
  }
}

// A vector of any length along an axis comes back as exactly that axis.
pub proof fn axes_survive(codec: DirectionCodec, v: Vec3<F64>) {
  require is_direction(v), is_on_axis(v)
  claim codec.decode(codec.encode(v)) == vec3(v.x.sign(), v.y.sign(), v.z.sign())

  spec point = octahedron.point_at(codec.encode(v), codec.radius)
  length_of_axis_is_exact(codec)
  vertex_is_axis(point, codec.radius)
}

pub proof fn bits_rebuild_the_codec(codec: DirectionCodec) {
  claim DirectionCodec.with_bits(codec.bits()) == codec
}
