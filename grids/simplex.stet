// Numbers the ways of sharing out a total among some parts, with no gaps or repeats.
//
// The order is the reverse of a dictionary's, so code 0 gives everything to the first part. Each
// share adds the number of ways that agree with it so far but leave less for the later parts.

must only panic explicitly

part specs/simplex, proofs/simplex

import ./counting { Parts, Total, WaysTable, ways_below, ways_only_grow, ways_to_share }
import ./search { last_fitting }

pub type Simplex {
  pub readonly parts: Parts,
  pub readonly total: Total,
  pub readonly code_count: u64,
  ways: WaysTable,
}
  claim @code_count == ways_below(@parts - 1, @total + 1)
  claim @ways.max_parts == @parts - 1 and @ways.max_limit == @total

// Returns none if the codes wouldn't fit in a u64.
pub fn Simplex.new(parts: Parts, total: Total) -> Simplex? {
  claim (result is none) == (ways_below(parts - 1, total + 1) > u64.max_value())
  claim if result is some(simplex) { simplex.parts == parts and simplex.total == total }

  code_count = try ways_to_share(parts, total)
  Simplex { parts, total, code_count, ways: WaysTable.new(parts - 1, total) }
}

pub fn Simplex.code_of(self, shares: [Int]) -> u64 {
  proved require is_sharing(shares, @parts, @total)
  claim result < @code_count and result == first_code(shares, @parts, @total)

  var code: u64 = 0, left: Int = @total
  for at in 0..@parts - 1 {
    invariant left == @total - shares[..at].sum() and 0 <= left <= @total
    invariant code == first_code(shares[..at], @parts, @total)
    invariant code + ways_below(@parts - 1 - at, left + 1) <= @code_count

    later_parts = @parts - 1 - at
    proof ways_only_grow(later_parts, left - shares[at] + 1, later_parts, left + 1)
    left -= shares[at]
    code += @ways.get(later_parts, left)
  }

  code
}

pub fn Simplex.shares_at(self, code: u64) -> List<Int> {
  proved require code < @code_count
  claim is_sharing(result, @parts, @total) and first_code(result, @parts, @total) == code

  var shares = List<Int>(), rest = code, left: Int = @total
  shares.reserve(@parts)
  for at in 0..@parts - 1 {
    invariant is_sharing(shares, at, @total - left) and 0 <= left <= @total
    invariant first_code(shares, @parts, @total) + rest == code

    // What remains of the code numbers one way for the remaining parts to share what's left.
    invariant rest < ways_below(@parts - 1 - at, left + 1)

    later_parts = @parts - 1 - at
    passed_on = @amount_at(rest, later_parts, left)
    shares.push(left - passed_on)
    rest -= @ways.get(later_parts, passed_on)
    left = passed_on
  }

  shares.push(left)
  shares
}

// Returns the amount that some parts share in the way with this number, out of those that share up
// to `most`.
fn Simplex.amount_at(self, way: u64, parts: Parts, most: Size) -> Size {
  proved require parts < @parts, most <= @total, way < ways_below(parts, most + 1)
  claim result <= most and ways_below(parts, result) <= way < ways_below(parts, result + 1)

  last_fitting(0, most, amount => @ways.get(parts, amount) <= way)
}
