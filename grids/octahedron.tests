test "the codes of a small octahedron are exactly its points" {
  radius = each(1..=6)
  var codes = List<u64>()
  for x in -radius..=radius {
    for y in -radius..=radius {
      for z in -radius..=radius {
        if x.abs() + y.abs() + z.abs() != radius { continue }
        code = code_of(Point { x, y, z }, radius)
        expect point_at(code, radius) == Point { x, y, z }
        codes.push(code)
      }
    }
  }

  expect codes.sorted() == List.filled_by(Int(code_count(radius)), i => u64(i))
}

test "the last code of the largest octahedron fits in 64 bits" {
  last = code_count(max_radius) - 1
  expect last == 0xffff_fffc_0000_0005
  expect point_at(last, max_radius) == Point { x: 0, y: -1, z: 1 - max_radius }
}
