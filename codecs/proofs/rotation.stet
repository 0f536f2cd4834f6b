// Lemmas for the claims in rotation.stet.

part of rotation

// The place is in the positive part of a face, up to rounding.
spec fn is_on_face(place: [F64; 3], radius: Radius) -> Bool {
  edge = F64(radius) + 0.5
  0.0 <= place[0] <= edge and 0.0 <= place[1] <= edge and 0.0 <= place[2] <= edge
}

proof fn unbeaten_is_closest(corner: [Int; 3], place: [F64; 3], radius: Radius) {
  require is_on_face(place, radius), is_unbeaten(corner, place, radius)
  claim is_closest_corner(corner, place, radius)

  miss_is_distance(corner, place, radius)
  prove every other: [Int; 3] {
    if is_corner(other, place, radius) {
      squared_distance(place, corner, radius) <= squared_distance(place, other, radius) + 1e-11
    }
  } by {
    // Each corner's miss is about its distance, so the two put corners in nearly the same order.
    miss_is_distance(other, place, radius)
    order_is_kept(
      miss(place, corner, radius),
      miss(place, other, radius),
      squared_distance(place, corner, radius),
      squared_distance(place, other, radius),
    )
  }
}

proof fn miss_is_distance(corner: [Int; 3], place: [F64; 3], radius: Radius) {
  require is_on_face(place, radius), is_corner(corner, place, radius)
  claim is_about(miss(place, corner, radius), squared_distance(place, corner, radius))

  spec line = vec3(F64(corner[0]), F64(corner[1]), F64(corner[2]))

  // A corner is near the place in all three components.
  gap_is_small(corner[0], place[0], radius)
  gap_is_small(corner[1], place[1], radius)
  gap_is_small(corner[2], place[2], radius)
  pythagoras_matches_lagrange(line, vec3(place[0], place[1], place[2]) - line, F64(radius))
}

proof fn gap_is_small(whole: Int, position: F64, radius: Radius) {
  require 0.0 <= position <= F64(radius) + 0.5, is_beside(whole, position, radius)
  claim 0 <= whole <= radius and 0.0 <= F64(whole) <= F64(radius)
  claim (position - F64(whole)).abs() <= 2.0
  claim position - F64(whole) >= -F64(whole)
}

proof fn pythagoras_matches_lagrange(line: Vec3<F64>, gap: Vec3<F64>, r: F64) {
  require 1.0 <= r <= 1e6, 0.0 <= line.x <= r, 0.0 <= line.y <= r, 0.0 <= line.z <= r
  require gap.x.abs() <= 2.0, gap.y.abs() <= 2.0, gap.z.abs() <= 2.0
  claim is_about(
    pythagoras(line, gap, r),
    (line.cross(gap).length_squared() + gap.scale(r).length_squared())
      / (line.length_squared() + r * r),
  )
}

spec fn pythagoras(line: Vec3<F64>, gap: Vec3<F64>, r: F64) -> F64 {
  gap.length_squared() - gap.dot(line) * gap.dot(line) / (line.length_squared() + r * r)
}

// `with_sign` gives 0 for a component that has no sign, so the search has to have found 0 there
// too.
proof fn zeros_stay_zero(corner: [Int; 3], place: [F64; 3], radius: Radius) {
  require is_on_face(place, radius), is_unbeaten(corner, place, radius)
  claim every at in 0..3 {
    if place[at] == 0.0 { corner[at] == 0 }
  }

  spec (a, b, c) = (corner[0], corner[1], corner[2])
  spec gap = vec3(place[0] - F64(a), place[1] - F64(b), place[2] - F64(c))
  gap_is_small(a, place[0], radius)
  gap_is_small(b, place[1], radius)
  gap_is_small(c, place[2], radius)
  if place[0] == 0.0 and a == 1 {
    zero_is_closer(place[0], F64(b), F64(c), gap.y, gap.z, F64(radius))
    prove beats([0, b, c], [1, b, c], place, radius) and is_corner([0, b, c], place, radius)
  }

  if place[1] == 0.0 and b == 1 {
    zero_is_closer(place[1], F64(a), F64(c), gap.x, gap.z, F64(radius))
    prove beats([a, 0, c], [a, 1, c], place, radius) and is_corner([a, 0, c], place, radius)
  }

  if place[2] == 0.0 and c == 1 {
    zero_is_closer(place[2], F64(a), F64(b), gap.x, gap.y, F64(radius))
    prove beats([a, b, 0], [a, b, 1], place, radius) and is_corner([a, b, 0], place, radius)
  }
}

proof fn zero_is_closer(zero: F64, a: F64, b: F64, gap_a: F64, gap_b: F64, r: F64) {
  require zero == 0.0, 1.0 <= r <= 1e6, 0.0 <= a <= r, 0.0 <= b <= r
  require gap_a.abs() <= 2.0, gap_b.abs() <= 2.0, gap_a >= -a, gap_b >= -b
  claim pythagoras(vec3(0.0, a, b), vec3(zero - 0.0, gap_a, gap_b), r)
    < pythagoras(vec3(1.0, a, b), vec3(zero - 1.0, gap_a, gap_b), r)
  claim pythagoras(vec3(a, 0.0, b), vec3(gap_a, zero - 0.0, gap_b), r)
    < pythagoras(vec3(a, 1.0, b), vec3(gap_a, zero - 1.0, gap_b), r)
  claim pythagoras(vec3(a, b, 0.0), vec3(gap_a, gap_b, zero - 0.0), r)
    < pythagoras(vec3(a, b, 1.0), vec3(gap_a, gap_b, zero - 1.0), r)

  spec squares = gap_a * gap_a + gap_b * gap_b
  spec along = gap_a * a + gap_b * b
  spec length = a * a + b * b + r * r
  prove 0.0 <= squares <= 9.0 and 0.9 <= length <= 4e12 and along.abs() <= 5e6
  prove a * a <= 1.01 * (r * r) and b * b <= 1.01 * (r * r)
  prove gap_a * a >= -1.01 * (a * a) - 0.001 and gap_b * b >= -1.01 * (b * b) - 0.001
  prove along >= -0.75 * length
  prove along.abs() <= 4.1 * r
  prove along * along <= 20.0 * length
  step_aside_is_further(squares, along, length)

  spec near = squares - along * along / length
  spec far = squares + 1.0 - (along - 1.0) * (along - 1.0) / (length + 1.0)
  prove pythagoras(vec3(0.0, a, b), vec3(zero - 0.0, gap_a, gap_b), r) <= near + 0.001
  prove pythagoras(vec3(a, 0.0, b), vec3(gap_a, zero - 0.0, gap_b), r) <= near + 0.001
  prove pythagoras(vec3(a, b, 0.0), vec3(gap_a, gap_b, zero - 0.0), r) <= near + 0.001
  prove pythagoras(vec3(1.0, a, b), vec3(zero - 1.0, gap_a, gap_b), r) >= far - 0.001
  prove pythagoras(vec3(a, 1.0, b), vec3(gap_a, zero - 1.0, gap_b), r) >= far - 0.001
  prove pythagoras(vec3(a, b, 1.0), vec3(gap_a, gap_b, zero - 1.0), r) >= far - 0.001
}

// The difference is (length + along)^2 / (length * (length + 1)).
proof fn step_aside_is_further(squares: F64, along: F64, length: F64) {
  require 0.0 <= squares <= 9.0, 0.9 <= length <= 4e12, along.abs() <= 5e6
  require along >= -0.75 * length, along * along <= 20.0 * length

  spec near = squares - along * along / length
  spec far = squares + 1.0 - (along - 1.0) * (along - 1.0) / (length + 1.0)
  claim -30.0 <= near and near + 0.01 <= far <= 11.0
}

proof fn center_is_identity(point: Point, radius: Radius) {
  require normalizes_exactly(radius), point == Point { x: 0, y: 0, z: 0, w: radius }
  require hypercube.is_on_surface(point, radius)
  claim unit_quaternion(point) == Quat.identity()

  spec (x, y, z, w, r) = (F64(point.x), F64(point.y), F64(point.z), F64(point.w), F64(radius))
  prove identical(x * x + y * y + z * z + w * w, r * r)
}

const radii: List<Radius> = List.filled_by(59, at => largest_radius(at + 6))

// The prover can't show this of radii in general, so it works it out for each budget's.
proof fn length_of_identity_is_exact(codec: RotationCodec) {
  claim normalizes_exactly(codec.radius)

  prove every at in 0..59 { normalizes_exactly(radii[at]) }
  prove every at in 0..59 { hypercube.is_finest(radii[at], at + 6) }
  prove codec.radius == radii[codec.bits() - 6]
}
