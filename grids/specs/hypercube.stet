// The terms that the claims in hypercube.stet use, and the rules about several of its calls.

part of hypercube

pub spec fn is_on_surface(point: Point, radius: Int) -> Bool {
  max(max(point.x.abs(), point.y.abs()), max(point.z.abs(), point.w.abs())) == radius
}

pub spec fn first_largest(point: Point, radius: Int) -> Int {
  if point.x.abs() == radius { return point.x }
  if point.y.abs() == radius { return point.y }
  if point.z.abs() == radius { point.z } else { point.w }
}

pub spec fn are_opposite(a: Point, b: Point) -> Bool {
  a.x == -b.x and a.y == -b.y and a.z == -b.z and a.w == -b.w
}

pub spec fn exact_count(radius: Int) -> Int { 32 * radius * radius * radius + 8 * radius }

// The codes fit in `bits`, and those of the next larger cube don't.
pub spec fn is_finest(radius: Int, bits: Size) -> Bool {
  exact_count(radius) <= 1 << bits < exact_count(radius + 1)
}

pub proof fn opposites_share_a_code(a: Point, b: Point, radius: Radius) {
  require is_on_surface(a, radius), are_opposite(a, b)
  claim code_of(a, radius) == code_of(b, radius)
}

pub proof fn point_survives(point: Point, radius: Radius) {
  require is_on_surface(point, radius)

  spec back = point_at(code_of(point, radius), radius)
  claim back == point or are_opposite(back, point)
}

pub proof fn code_survives(code: u64, radius: Radius) {
  require code < code_count(radius)
  claim code_of(point_at(code, radius), radius) == code
}
