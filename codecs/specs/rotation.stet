// The terms that the claims in rotation.stet use, and the rules about several of its calls.

part of rotation

pub spec fn is_rotation(q: Quat<F64>) -> Bool {
  [x, y, z, w] = q.parts
  x.is_finite()
    and y.is_finite()
    and z.is_finite()
    and w.is_finite()
    and (x != 0.0 or y != 0.0 or z != 0.0 or w != 0.0)
}

pub spec fn is_identity(q: Quat<F64>) -> Bool {
  q.parts[0] == 0.0 and q.parts[1] == 0.0 and q.parts[2] == 0.0
}

pub spec fn is_either_form(a: Quat<F64>, b: Quat<F64>) -> Bool {
  [x, y, z, w] = b.parts
  a.parts == [x, y, z, w] or a.parts == [-x, -y, -z, -w]
}

pub spec fn loses_a_component(q: Quat<F64>, back: Quat<F64>) -> Bool {
  any at in 0..4 { q.parts[at] != 0.0 and back.parts[at] == 0.0 }
}

pub spec fn is_unit(q: Quat<F64>) -> Bool {
  [x, y, z, w] = q.parts
  (x * x + y * y + z * z + w * w - 1.0).abs() <= 1e-14
}

// A unit quaternion times a point's length is that point, up to rounding.
pub spec fn points_at(q: Quat<F64>, point: Point) -> Bool {
  (x, y, z, w) = (F64(point.x), F64(point.y), F64(point.z), F64(point.w))
  length = (x * x + y * y + z * z + w * w).sqrt()
  (q.parts[0] * length - x).abs() <= 1e-15 * length
    and (q.parts[1] * length - y).abs() <= 1e-15 * length
    and (q.parts[2] * length - z).abs() <= 1e-15 * length
    and (q.parts[3] * length - w).abs() <= 1e-15 * length
}

pub spec fn opposite(point: Point) -> Point {
  require is_in_range(point)

  Point { x: -point.x, y: -point.y, z: -point.z, w: -point.w }
}

// Flips a point in each axis where the quaternion is negative.
pub spec fn mirrored(point: Point, q: Quat<F64>) -> Point {
  require is_in_range(point)

  Point {
    x: if q.parts[0] < 0.0 { -point.x } else { point.x },
    y: if q.parts[1] < 0.0 { -point.y } else { point.y },
    z: if q.parts[2] < 0.0 { -point.z } else { point.z },
    w: if q.parts[3] < 0.0 { -point.w } else { point.w },
  }
}

pub spec fn is_in_range(point: Point) -> Bool {
  max(max(point.x.abs(), point.y.abs()), max(point.z.abs(), point.w.abs())) <= hypercube.max_radius
}

// A mirrored point is on the face of the quaternion's first largest component, and is the closest
// corner of the cell that the other three land in.
pub spec fn is_closest(point: Point, q: Quat<F64>, radius: Radius) -> Bool {
  (x, y, z, w) = (q.parts[0].abs(), q.parts[1].abs(), q.parts[2].abs(), q.parts[3].abs())
  largest = max(max(x, y), max(z, w))
  if x == largest {
    point.x == radius
      and is_closest_corner([point.y, point.z, point.w], place_of([y, z, w], x, radius), radius)
  } else if y == largest {
    point.y == radius
      and is_closest_corner([point.x, point.z, point.w], place_of([x, z, w], y, radius), radius)
  } else if z == largest {
    point.z == radius
      and is_closest_corner([point.x, point.y, point.w], place_of([x, y, w], z, radius), radius)
  } else {
    point.w == radius
      and is_closest_corner([point.x, point.y, point.z], place_of([x, y, z], w, radius), radius)
  }
}

// Where a quaternion meets the face of its dropped component.
pub spec fn place_of(kept: [F64; 3], dropped: F64, radius: Radius) -> [F64; 3] {
  r = F64(radius)
  [kept[0] / dropped * r, kept[1] / dropped * r, kept[2] / dropped * r]
}

// A place's neighbors are the corners of its cell: each component is rounded down, or one more.
pub spec fn is_corner(corner: [Int; 3], place: [F64; 3], radius: Radius) -> Bool {
  is_beside(corner[0], place[0], radius)
    and is_beside(corner[1], place[1], radius)
    and is_beside(corner[2], place[2], radius)
}

pub spec fn is_beside(whole: Int, position: F64, radius: Radius) -> Bool {
  position.to_int() is some(low) and 0 <= whole - min(low, radius - 1) <= 1
}

// The squared distance from a place to the line through a corner, by Lagrange's identity. The unit
// is a cell.
pub spec fn squared_distance(place: [F64; 3], corner: [Int; 3], radius: Radius) -> F64 {
  opaque

  (line, r) = (vec3(F64(corner[0]), F64(corner[1]), F64(corner[2])), F64(radius))
  gap = vec3(place[0], place[1], place[2]) - line
  (line.cross(gap).length_squared() + gap.scale(r).length_squared())
    / (line.length_squared() + r * r)
}

// No other corner is closer by more than rounding can hide.
pub spec fn is_closest_corner(corner: [Int; 3], place: [F64; 3], radius: Radius) -> Bool {
  opaque

  is_corner(corner, place, radius) and every other: [Int; 3] {
    if is_corner(other, place, radius) {
      squared_distance(place, corner, radius) <= squared_distance(place, other, radius) + 1e-11
    }
  }
}

// In a tie, the smaller corner wins, comparing from the last component back.
spec fn beats(a: [Int; 3], b: [Int; 3], place: [F64; 3], radius: Radius) -> Bool {
  (miss_a, miss_b) = (miss(place, a, radius), miss(place, b, radius))
  miss_a < miss_b or (miss_a == miss_b and (a[2], a[1], a[0]) < (b[2], b[1], b[0]))
}

spec fn is_unbeaten(corner: [Int; 3], place: [F64; 3], radius: Radius) -> Bool {
  is_corner(corner, place, radius) and every other: [Int; 3] {
    if is_corner(other, place, radius) { not beats(other, corner, place, radius) }
  }
}

pub proof fn both_forms_share_a_code(codec: RotationCodec, x: F64, y: F64, z: F64, w: F64) {
  require is_rotation(Quat { parts: [x, y, z, w] })
  claim codec.encode(Quat { parts: [x, y, z, w] }) == codec.encode(Quat { parts: [-x, -y, -z, -w] })
}

// The identity comes back exactly, in either form and at any length.
pub proof fn identity_survives(codec: RotationCodec, q: Quat<F64>) {
  require is_rotation(q), is_identity(q)
  claim codec.decode(codec.encode(q)) == Quat.identity()

  length_of_identity_is_exact(codec)
  center_is_identity(hypercube.point_at(codec.encode(q), codec.radius), codec.radius)
}

pub proof fn bits_rebuild_the_codec(codec: RotationCodec) {
  claim RotationCodec.with_bits(codec.bits()) == codec
}
