// The terms that the claims in octahedron.stet use, and the rules about several of its calls.

part of octahedron

pub spec fn is_on_surface(point: Point, radius: Int) -> Bool {
  point.x.abs() + point.y.abs() + point.z.abs() == radius
}

pub spec fn exact_count(radius: Int) -> Int { 4 * radius * radius + 2 }

// The codes fit in `bits`, and those of the next larger octahedron don't.
pub spec fn is_finest(radius: Int, bits: Size) -> Bool {
  exact_count(radius) <= 1 << bits < exact_count(radius + 1)
}

pub proof fn point_survives(point: Point, radius: Radius) {
  require is_on_surface(point, radius)
  claim point_at(code_of(point, radius), radius) == point
}

pub proof fn code_survives(code: u64, radius: Radius) {
  require code < code_count(radius)
  claim code_of(point_at(code, radius), radius) == code
}
