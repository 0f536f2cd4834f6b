// Lemmas for the claims in direction.stet.

part of direction

// The place is on the octahedron's positive face, up to rounding.
spec fn is_on_face(place: Vec3<F64>, radius: Radius) -> Bool {
  0.0 <= place.x <= 3e9
    and 0.0 <= place.y <= 3e9
    and 0.0 <= place.z <= 3e9
    and (place.x + place.y + place.z - F64(radius)).abs() <= 0.125
}

proof fn unbeaten_is_closest(point: Point, place: Vec3<F64>, radius: Radius) {
  require is_on_face(place, radius), is_unbeaten(point, place, radius)
  claim is_closest_corner(point, place, radius)

  miss_is_distance(point, place, radius)
  prove every other: Point {
    if is_corner(other, place, radius) {
      squared_distance(place, point) <= squared_distance(place, other) + 1e-11
    }
  } by {
    // Each corner's miss is about its distance, so the two put corners in nearly the same order.
    miss_is_distance(other, place, radius)
    order_is_kept(
      miss(place, point),
      miss(place, other),
      squared_distance(place, point),
      squared_distance(place, other),
    )
  }
}

proof fn miss_is_distance(point: Point, place: Vec3<F64>, radius: Radius) {
  require is_on_face(place, radius), is_corner(point, place, radius)
  claim is_about(miss(place, point), squared_distance(place, point))

  spec line = vec3(F64(point.x), F64(point.y), F64(point.z))
  cross_matches_pythagoras(line, place - line)
}

proof fn cross_matches_pythagoras(line: Vec3<F64>, gap: Vec3<F64>) {
  require 0.0 <= line.x <= 3e9, 0.0 <= line.y <= 3e9, 0.0 <= line.z <= 3e9
  require line.x >= 1.0 or line.y >= 1.0 or line.z >= 1.0
  require gap.x.abs() <= 2.5, gap.y.abs() <= 2.5, gap.z.abs() <= 2.5
  claim is_about(
    line.cross(gap).length_squared() / line.length_squared(),
    gap.length_squared() - gap.dot(line) * gap.dot(line) / line.length_squared(),
  )
}

proof fn axis_gets_its_vertex(point: Point, direction: Vec3<F64>, radius: Radius) {
  require direction.x == 1.0 or direction.y == 1.0 or direction.z == 1.0
  require is_unbeaten(
    point,
    direction.scale(F64(radius) / (direction.x + direction.y + direction.z)),
    radius,
  )
  claim if is_on_axis(direction) { point == vertex_of(direction, radius) }

  spec place = direction.scale(F64(radius) / (direction.x + direction.y + direction.z))
  spec vertex = vertex_of(direction, radius)
  if is_on_axis(direction) {
    prove direction.x + direction.y + direction.z == 1.0
    prove identical(direction.x + direction.y + direction.z, 1.0)
    spec scale = F64(radius) / (direction.x + direction.y + direction.z)
    scales_exactly(direction.x, scale, vertex.x, radius)
    scales_exactly(direction.y, scale, vertex.y, radius)
    scales_exactly(direction.z, scale, vertex.z, radius)
    no_gap_is_no_miss(
      vec3(F64(vertex.x), F64(vertex.y), F64(vertex.z)),
      place - vec3(F64(vertex.x), F64(vertex.y), F64(vertex.z)),
    )
    prove place.x.to_int() == vertex.x and place.y.to_int() == vertex.y
    prove is_corner(vertex, place, radius)
    prove miss(place, vertex) == 0.0
    miss_is_distance(point, place, radius)
    prove miss(place, point) >= 0.0
  }
}

proof fn scales_exactly(part: F64, scale: F64, whole: Int, radius: Radius) {
  require scale == F64(radius), (part == 0.0 and whole == 0) or (part == 1.0 and whole == radius)
  claim part * scale - F64(whole) == 0.0 and (part * scale).to_int() == whole

  if whole == radius { prove 1.0 * F64(whole) == F64(whole) }
}

proof fn no_gap_is_no_miss(line: Vec3<F64>, gap: Vec3<F64>) {
  require 0.0 <= line.x <= 3e9, 0.0 <= line.y <= 3e9, 0.0 <= line.z <= 3e9
  require line.x >= 1.0 or line.y >= 1.0 or line.z >= 1.0
  require gap == vec3(0.0, 0.0, 0.0)
  claim line.cross(gap).length_squared() / line.length_squared() == 0.0

  prove line.cross(gap) == vec3(0.0, 0.0, 0.0)
  prove line.length_squared() >= 0.5
}

proof fn vertex_is_axis(point: Point, radius: Radius) {
  require normalizes_exactly(radius), octahedron.is_on_surface(point, radius)
  require point.x.abs() == radius or point.y.abs() == radius or point.z.abs() == radius
  claim unit_vector(point) == vec3(F64(point.x.sign()), F64(point.y.sign()), F64(point.z.sign()))

  spec (x, y, z, r) = (F64(point.x), F64(point.y), F64(point.z), F64(radius))
  prove identical(-r * -r, r * r)
  prove identical(x * x + y * y + z * z, r * r)
  divides_exactly(point.x, radius)
  divides_exactly(point.y, radius)
  divides_exactly(point.z, radius)
}

proof fn divides_exactly(whole: Int, radius: Radius) {
  require normalizes_exactly(radius), whole == 0 or whole.abs() == radius
  claim F64(whole) / F64(radius) == F64(whole.sign())

  spec r = F64(radius)
  if whole < 0 { prove F64(whole) / r == -1.0 }
}

const radii: List<Radius> = List.filled_by(62, at => largest_radius(at + 3))

// The prover can't show this of radii in general, so it works it out for each budget's.
proof fn length_of_axis_is_exact(codec: DirectionCodec) {
  claim normalizes_exactly(codec.radius)

  prove every at in 0..62 { normalizes_exactly(radii[at]) }
  prove every at in 0..62 { octahedron.is_finest(radii[at], at + 3) }
  prove codec.radius == radii[codec.bits() - 3]
}
