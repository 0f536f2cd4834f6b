// Lists every way of sharing out a total, with the largest first shares first.
fn all_sharings(parts: Int, total: Int) -> List<List<Int>> {
  var all = List<List<Int>>()
  for first in reverse 0..total + 1 {
    if parts == 1 { return [[total]] }
    for rest in all_sharings(parts - 1, total - first) { all.push([first] + rest) }
  }

  all
}

test "the codes count through every way of sharing, in order" {
  (parts, total) = (each(1..=7), each(1..=5))
  simplex = Simplex.new(parts, total) else panic("these are small")
  all = all_sharings(parts, total)
  expect simplex.code_count == u64(all.size)
  for code, shares in all {
    expect simplex.code_of(shares) == u64(code)
    expect simplex.shares_at(u64(code)) == shares
  }
}

test "the last code of a 64-bit numbering gives everything to the last part" {
  (parts, total) = each((3, 6_074_000_998), (4, 4_801_277), (5, 145_052), (34, 34))
  expect Simplex.new(parts + 1, total) is none
  simplex = Simplex.new(parts, total) else panic("this just fits")
  shares = List.filled(parts - 1, 0) + [total]
  expect simplex.shares_at(simplex.code_count - 1) == shares
  expect simplex.code_of(shares) == simplex.code_count - 1
}
