// Numbers the whole points on an octahedron, |x| + |y| + |z| = radius, with no gaps or repeats.
//
// The two poles come first. The rest is cut into four quarters that run from pole to pole, and each
// quarter's two triangular faces are folded into one square.

must not panic

part specs/octahedron

// A larger octahedron has more than 2^64 points.
pub const max_radius = (1 << 31) - 1

pub type Radius = Int where 1 <= it <= max_radius
pub data Point { x: Int, y: Int, z: Int }

pub fn code_count(radius: Radius) -> u64 {
  claim result == exact_count(radius)

  4 * u64(radius * radius) + 2
}

pub fn code_of(point: Point, radius: Radius) -> u64 {
  proved require is_on_surface(point, radius)
  claim result < code_count(radius)

  Point { x, y, z } = point
  if x == 0 and y == 0 {
    return if z > 0 { 0 } else { 1 }
  }

  // Turn the point about the z axis, into the quarter where x > 0 and y >= 0.
  (quarter, along, across) = if x > 0 and y >= 0 {
    (0, x, y)
  } else if y > 0 {
    (1, y, -x)
  } else if x < 0 {
    (2, -x, -y)
  } else {
    (3, -y, x)
  }

  (row, column) = if z >= 0 { (along - 1, across) } else { (radius - along, radius - 1 - across) }
  2 + 4 * u64(row * radius + column) + u64(quarter)
}

pub fn point_at(code: u64, radius: Radius) -> Point {
  proved require code < code_count(radius)
  claim is_on_surface(result, radius)

  if code < 2 {
    return Point { x: 0, y: 0, z: if code == 0 { radius } else { -radius } }
  }

  cell = Int((code - 2) / 4)
  (row, column) = (cell / radius, cell % radius)
  is_upper = row + column < radius
  (along, across) = if is_upper { (row + 1, column) } else { (radius - row, radius - 1 - column) }
  height = radius - along - across
  z = if is_upper { height } else { -height }

  match (code - 2) % 4 {
    0 => Point { x: along, y: across, z }
    1 => Point { x: -across, y: along, z }
    2 => Point { x: -along, y: -across, z }
    else => Point { x: across, y: -along, z }
  }
}
