test "each code of a small cube is exactly one pair of opposite points" {
  radius = each(1..=3)
  side = List.filled_by(2 * radius + 1, i => i - radius)
  pairs = side.flat_map(a => side.map(b => (a, b)))
  var uses = List.filled(Int(code_count(radius)), 0)
  for (x, y) in pairs {
    for (z, w) in pairs {
      if [x, y, z, w].all(part => part.abs() < radius) { continue }
      both = [Point { x, y, z, w }, Point { x: -x, y: -y, z: -z, w: -w }]
      code = code_of(both[0], radius)
      expect both.has(point_at(code, radius))
      uses[Int(code)] += 1
    }
  }

  expect uses.all(count => count == 2)
}

test "the largest cube is the last whose codes fit in 64 bits" {
  (last, next) = (i128(max_radius), i128(max_radius + 1))
  expect code_count(max_radius) == 32 * last * last * last + 8 * last
  expect 32 * next * next * next + 8 * next > u64.max_value()
  inner = max_radius - 1
  expect point_at(code_count(max_radius) - 1, max_radius)
    == Point { x: inner, y: inner, z: inner, w: max_radius }
}
