// Numbers the ways of sharing out a total among some parts, with no gaps or repeats.
//
// The order is the reverse of a dictionary's, so code 0 gives everything to the first part. Each
// share adds the number of ways that agree with it so far but leave less for the later parts.

must only panic explicitly

import ./counting { Parts, Total, WaysTable, ways_below, ways_only_grow, ways_to_share }
import ./search { last_fitting }

pub type Simplex {
  pub readonly parts: Parts,
  pub readonly total: Total,
  pub readonly code_count: u64,
  ways: WaysTable,
}
  claim @code_count == ways_below(@parts - 1, @total + 1)
  claim @ways.max_parts == @parts - 1 and @ways.max_limit == @total

pub spec fn is_sharing(shares: [Int], parts: Int, total: Int) -> Bool {
  shares.size == parts and shares.sum() == total and every share in shares { share >= 0 }
}

// The first code that starts with these shares, which for a full list is its own code.
pub spec fn first_code(shares: [Int], parts: Int, total: Int) -> Int {
  if shares.is_empty() { return 0 }
  first_code(shares[..shares.size - 1], parts, total)
    + ways_below(parts - shares.size, total - shares.sum())
}

// Returns none if the codes wouldn't fit in a u64.
pub fn Simplex.new(parts: Parts, total: Total) -> Simplex? {
  claim (result is none) == (ways_below(parts - 1, total + 1) > u64.max_value())
  claim if result is some(simplex) { simplex.parts == parts and simplex.total == total }

  code_count = try ways_to_share(parts, total)
  Simplex { parts, total, code_count, ways: WaysTable.new(parts - 1, total) }
}

pub fn Simplex.code_of(self, shares: [Int]) -> u64 {
  proved require is_sharing(shares, @parts, @total)
  claim result < @code_count and result == first_code(shares, @parts, @total)

  var code: u64 = 0, left: Int = @total
  for at in 0..@parts - 1 {
    invariant left == @total - shares[..at].sum() and 0 <= left <= @total
    invariant code == first_code(shares[..at], @parts, @total)
    invariant code + ways_below(@parts - 1 - at, left + 1) <= @code_count

    later_parts = @parts - 1 - at
    proof ways_only_grow(later_parts, left - shares[at] + 1, later_parts, left + 1)
    left -= shares[at]
    code += @ways.get(later_parts, left)
  }

  code
}

pub fn Simplex.shares_at(self, code: u64) -> List<Int> {
  proved require code < @code_count
  claim is_sharing(result, @parts, @total) and first_code(result, @parts, @total) == code

  var shares = List<Int>(), rest = code, left: Int = @total
  shares.reserve(@parts)
  for at in 0..@parts - 1 {
    invariant is_sharing(shares, at, @total - left) and 0 <= left <= @total
    invariant first_code(shares, @parts, @total) + rest == code

    // What remains of the code numbers one way for the remaining parts to share what's left.
    invariant rest < ways_below(@parts - 1 - at, left + 1)

    later_parts = @parts - 1 - at
    passed_on = @amount_at(rest, later_parts, left)
    shares.push(left - passed_on)
    rest -= @ways.get(later_parts, passed_on)
    left = passed_on
  }

  shares.push(left)
  shares
}

// Returns the amount that some parts share in the way with this number, out of those that share up
// to `most`.
fn Simplex.amount_at(self, way: u64, parts: Parts, most: Size) -> Size {
  proved require parts < @parts, most <= @total, way < ways_below(parts, most + 1)
  claim result <= most and ways_below(parts, result) <= way < ways_below(parts, result + 1)

  last_fitting(0, most, amount => @ways.get(parts, amount) <= way)
}

// Two full lists with the same code agree in their first `count` shares.
pub proof fn same_code_same_shares(a: [Int], b: [Int], total: Int, count: Int) {
  require is_sharing(a, a.size, total), is_sharing(b, a.size, total), 0 <= count <= a.size
  require first_code(a, a.size, total) == first_code(b, a.size, total)
  decreases count
  claim a[..count] == b[..count]

  if count > 0 {
    same_code_same_shares(a, b, total, count - 1)
    code_is_in_block(a, total, count)
    code_is_in_block(b, total, count)
    spec (left_a, left_b) = (total - a[..count].sum(), total - b[..count].sum())
    if left_a < left_b {
      ways_only_grow(a.size - count, left_a + 1, a.size - count, left_b)
    }

    if left_b < left_a {
      ways_only_grow(a.size - count, left_b + 1, a.size - count, left_a)
    }
  }
}

// The lists that start with the same shares have codes in one block, which ends where the block
// for leaving one more to the later parts begins.
proof fn code_is_in_block(shares: [Int], total: Int, count: Int) {
  require is_sharing(shares, shares.size, total), 1 <= count <= shares.size
  decreases shares.size - count

  spec later_parts = shares.size - count
  spec left = total - shares[..count].sum()
  spec offset =
    first_code(shares, shares.size, total) - first_code(shares[..count - 1], shares.size, total)
  claim left >= 0 and ways_below(later_parts, left) <= offset < ways_below(later_parts, left + 1)

  if count < shares.size {
    code_is_in_block(shares, total, count + 1)
    ways_only_grow(later_parts - 1, left - shares[count] + 1, later_parts - 1, left + 1)
  }
}
