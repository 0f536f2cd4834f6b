// Counts the ways of sharing out a whole number.

must only panic explicitly

part specs/counting, proofs/counting

// Above this, a float can't tell one whole share from the next.
pub const max_total = 1 << 53

pub type Total = Int where 1 <= it <= max_total
pub type Parts = Size where it >= 1

// Returns the number of ways to share out exactly `total`, or none if that doesn't fit in a u64.
pub fn ways_to_share(parts: Parts, total: Total) -> u64? {
  claim (result is none) == (ways_below(parts - 1, total + 1) > u64.max_value())
  claim if result is some(ways) { ways == ways_below(parts - 1, total + 1) }

  // Counting along the smaller number at least doubles the ways, so there are at most 64 steps.
  (fewer, more) = (min(parts - 1, total), max(parts - 1, total))
  proof parts_and_units_swap(parts - 1, total)
  var ways: u64 = 1
  for step in 1..fewer + 1 {
    invariant ways == ways_below(step - 1, more + 1)

    proof one_more_part(step, more + 1)
    proof ways_only_grow(step, more + 1, fewer, more + 1)
    ways = try u64.of(i128(ways) * (more + step) / step)
  }

  ways
}

// Gives `ways_below` in constant time, up to a number of parts and a limit.
//
// There's a formula for up to three parts, or up to three units. Otherwise each further part has a
// row. The rows hold at most about 145,000 counts in all, since the largest has to fit in a u64.
pub type WaysTable {
  pub readonly max_parts: Size,
  pub readonly max_limit: Total,
  rows: List<List<u64>>,
}
  claim ways_below(@max_parts, @max_limit) <= u64.max_value()
  claim @max_parts < 1 << 56 and @rows.size == row_count(@max_parts, @max_limit)
  claim every at, row in @rows { is_row(row, at + 4, @max_limit) }

fn row_count(max_parts: Size, max_limit: Total) -> Size {
  if max_limit <= 4 { 0 } else { max(max_parts - 3, 0) }
}

pub fn WaysTable.new(max_parts: Size, max_limit: Total) -> WaysTable {
  proved require max_parts < 1 << 56, ways_below(max_parts, max_limit) <= u64.max_value()
  claim result.max_parts == max_parts and result.max_limit == max_limit

  var rows = List<List<u64>>()
  for at in 0..row_count(max_parts, max_limit) {
    invariant rows.size == at and every done, row in rows { is_row(row, done + 4, max_limit) }

    var row: List<u64> = [0]
    for limit in 1..max_limit + 1 {
      invariant is_row(row, at + 4, limit - 1)

      proof ways_only_grow(at + 4, limit, max_parts, max_limit)
      row.push(row[limit - 1] + if at == 0 { by_formula(3, limit) } else { rows[at - 1][limit] })
    }

    rows.push(row)
  }

  WaysTable { max_parts, max_limit, rows }
}

pub inline fn WaysTable.get(self, parts: Size, limit: Size) -> u64 {
  proved require parts <= @max_parts, limit <= @max_limit
  claim result == ways_below(parts, limit)

  proof ways_only_grow(parts, limit, @max_parts, @max_limit)
  if parts <= 3 { return by_formula(parts, limit) }
  if not @rows.is_empty() { return @rows[parts - 4][limit] }
  if limit == 0 { return 0 }
  proof parts_and_units_swap(parts, limit - 1)
  by_formula(limit - 1, parts + 1)
}

inline fn by_formula(parts: Size, limit: Size) -> u64 {
  proved require parts <= 3, ways_below(parts, limit) <= u64.max_value()
  claim result == ways_below(parts, limit)

  proof formulas(limit)
  n = i128(limit)
  match parts {
    0 => u64(limit > 0)
    1 => u64(limit)
    2 => u64(n * (n + 1) / 2)
    else => u64(n * (n + 1) * (n + 2) / 6)
  }
}
