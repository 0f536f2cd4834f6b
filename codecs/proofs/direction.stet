// Lemmas for the claims in direction.stet.

part of direction

// The place is on the octahedron's positive face, up to rounding.
spec fn is_on_face(place: Vec3<F64>, radius: Radius) -> Bool {
  0.0 <= place.x <= 3e9
    and 0.0 <= place.y <= 3e9
    and 0.0 <= place.z <= 3e9
    and (place.x + place.y + place.z - F64(radius)).abs() <= 0.125
}

proof fn unbeaten_is_closest(point: Point, place: Vec3<F64>, radius: Radius) {
  require is_on_face(place, radius), is_unbeaten(point, place, radius)
  claim is_closest_corner(point, place, radius)

  miss_is_distance(point, place, radius)
  prove every other: Point {
    if is_corner(other, place, radius) {
      squared_distance(place, point) <= squared_distance(place, other) + 1e-11
    }
  } by {
    miss_is_distance(other, place, radius)
    order_is_kept(
      miss(place, point),
      miss(place, other),
      squared_distance(place, point),
      squared_distance(place, other),
    )
  }
}

proof fn miss_is_distance(point: Point, place: Vec3<F64>, radius: Radius) {
  require is_on_face(place, radius), is_corner(point, place, radius)
  claim is_about(miss(place, point), squared_distance(place, point))

  spec line = vec3(F64(point.x), F64(point.y), F64(point.z))
  prove 0 <= point.x <= radius and 0 <= point.y <= radius and 0 <= point.z <= radius
  prove (place.x - line.x).abs() <= 1.01
  prove (place.y - line.y).abs() <= 1.01
  prove (place.z - line.z).abs() <= 2.5
  cross_matches_pythagoras(line, place - line)
}

proof fn cross_matches_pythagoras(line: Vec3<F64>, gap: Vec3<F64>) {
  require 0.0 <= line.x <= 3e9, 0.0 <= line.y <= 3e9, 0.0 <= line.z <= 3e9
  require line.x >= 1.0 or line.y >= 1.0 or line.z >= 1.0
  require gap.x.abs() <= 2.5, gap.y.abs() <= 2.5, gap.z.abs() <= 2.5
  claim is_about(
    line.cross(gap).length_squared() / line.length_squared(),
    gap.length_squared() - gap.dot(line) * gap.dot(line) / line.length_squared(),
  )
}
