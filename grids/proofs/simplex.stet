// Lemmas for the claims in simplex.stet.

part of simplex

// Two full lists with the same code agree in their first `count` shares.
pub proof fn same_code_same_shares(a: [Int], b: [Int], total: Int, count: Int) {
  require is_sharing(a, a.size, total), is_sharing(b, a.size, total), 0 <= count <= a.size
  require first_code(a, a.size, total) == first_code(b, a.size, total)
  decreases count
  claim a[..count] == b[..count]

  if count > 0 {
    same_code_same_shares(a, b, total, count - 1)
    code_is_in_block(a, total, count)
    code_is_in_block(b, total, count)
    spec (left_a, left_b) = (total - a[..count].sum(), total - b[..count].sum())
    if left_a < left_b {
      ways_only_grow(a.size - count, left_a + 1, a.size - count, left_b)
    }

    if left_b < left_a {
      ways_only_grow(a.size - count, left_b + 1, a.size - count, left_a)
    }
  }
}

// The lists that start with the same shares have codes in one block, which ends where the block
// for leaving one more to the later parts begins.
proof fn code_is_in_block(shares: [Int], total: Int, count: Int) {
  require is_sharing(shares, shares.size, total), 1 <= count <= shares.size
  decreases shares.size - count

  spec later_parts = shares.size - count
  spec left = total - shares[..count].sum()
  spec offset =
    first_code(shares, shares.size, total) - first_code(shares[..count - 1], shares.size, total)
  claim left >= 0 and ways_below(later_parts, left) <= offset < ways_below(later_parts, left + 1)

  if count < shares.size {
    code_is_in_block(shares, total, count + 1)
    ways_only_grow(later_parts - 1, left - shares[count] + 1, later_parts - 1, left + 1)
  }
}
