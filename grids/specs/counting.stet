// The terms that the claims in counting.stet use.

part of counting

// The number of ways to share out any amount below `limit`. Either the amount is below `limit - 1`
// too, or it's exactly that, and the last part takes whatever the others leave.
pub spec fn ways_below(parts: Int, limit: Int) -> Int {
  decreases max(parts, 0) + max(limit, 0)
  claim result >= 0 and (result > 0) == (limit > 0)

  if limit <= 0 { return 0 }
  if parts <= 0 { return 1 }
  ways_below(parts, limit - 1) + ways_below(parts - 1, limit)
}

spec fn is_row(row: [u64], parts: Int, max_limit: Int) -> Bool {
  row.size == max_limit + 1 and every limit, ways in row { ways == ways_below(parts, limit) }
}
