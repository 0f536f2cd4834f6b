// Numbers the whole points on the surface of a four-dimensional cube, with no gaps or repeats, and
// gives opposite points the same code.
//
// A point belongs to the face of its first component that is as large as the radius. That component
// is made positive and dropped, and the other three are the digits of the point's place in the
// face. A component before the dropped one is smaller than the radius, so it has two fewer values.

must not panic

part specs/hypercube, proofs/hypercube

// A larger cube has more than 2^64 codes.
pub const max_radius = 832_255

pub type Radius = Int where 1 <= it <= max_radius
type Axis = Int where 0 <= it <= 3
pub data Point { x: Int, y: Int, z: Int, w: Int }

pub fn code_count(radius: Radius) -> u64 {
  claim result == exact_count(radius)

  face_start(3, radius) + u64(face_size(3, radius))
}

pub fn code_of(point: Point, radius: Radius) -> u64 {
  proved require is_on_surface(point, radius)
  claim result < code_count(radius)

  Point { x, y, z, w } = point
  if x.abs() == radius { return code_in_face(0, signed([y, z, w], x), radius) }
  if y.abs() == radius { return code_in_face(1, signed([x, z, w], y), radius) }
  if z.abs() == radius { return code_in_face(2, signed([x, y, w], z), radius) }
  code_in_face(3, signed([x, y, z], w), radius)
}

pub fn point_at(code: u64, radius: Radius) -> Point {
  proved require code < code_count(radius)
  claim is_on_surface(result, radius)
  claim first_largest(result, radius) == radius

  face = Int(code >= face_start(1, radius))
    + Int(code >= face_start(2, radius))
    + Int(code >= face_start(3, radius))
  [a, b, c] = kept_at(face, Int(code - face_start(face, radius)), radius)
  match face {
    0 => Point { x: radius, y: a, z: b, w: c }
    1 => Point { x: a, y: radius, z: b, w: c }
    2 => Point { x: a, y: b, z: radius, w: c }
    else => Point { x: a, y: b, z: c, w: radius }
  }
}

// Negates the kept components if the dropped one was negative.
fn signed(kept: [Int; 3], dropped: Int) -> [Int; 3] {
  proved require every part in kept { part.abs() <= max_radius }

  if dropped < 0 { [-kept[0], -kept[1], -kept[2]] } else { kept }
}

// How far from zero one of a face's three kept components can be.
fn reach(face: Axis, digit: Int, radius: Radius) -> Int {
  if digit < face { radius - 1 } else { radius }
}

fn base(face: Axis, digit: Int, radius: Radius) -> Int { 2 * reach(face, digit, radius) + 1 }

fn face_size(face: Axis, radius: Radius) -> Int {
  base(face, 0, radius) * base(face, 1, radius) * base(face, 2, radius)
}

fn face_start(face: Axis, radius: Radius) -> u64 {
  (if face > 0 { u64(face_size(0, radius)) } else { 0 })
    + (if face > 1 { u64(face_size(1, radius)) } else { 0 })
    + (if face > 2 { u64(face_size(2, radius)) } else { 0 })
}

fn code_in_face(face: Axis, kept: [Int; 3], radius: Radius) -> u64 {
  proved require every digit in 0..3 { kept[digit].abs() <= reach(face, digit, radius) }
  claim 0 <= result - face_start(face, radius) < face_size(face, radius)
  claim kept_at(face, result - face_start(face, radius), radius) == kept

  first = kept[0] + reach(face, 0, radius)
  second = first * base(face, 1, radius) + kept[1] + reach(face, 1, radius)
  place = second * base(face, 2, radius) + kept[2] + reach(face, 2, radius)
  proof digit_comes_back(first, kept[1] + reach(face, 1, radius), base(face, 1, radius))
  proof digit_comes_back(second, kept[2] + reach(face, 2, radius), base(face, 2, radius))
  face_start(face, radius) + u64(place)
}

fn kept_at(face: Axis, place: Int, radius: Radius) -> [Int; 3] {
  proved require 0 <= place < face_size(face, radius)
  claim every digit in 0..3 { result[digit].abs() <= reach(face, digit, radius) }

  rest = place / base(face, 2, radius)
  proof quotient_is_below(
    place,
    base(face, 0, radius) * base(face, 1, radius),
    base(face, 2, radius),
  )
  [
    rest / base(face, 1, radius) - reach(face, 0, radius),
    rest % base(face, 1, radius) - reach(face, 1, radius),
    place % base(face, 2, radius) - reach(face, 2, radius),
  ]
}
