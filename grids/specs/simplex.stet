// The terms that the claims in simplex.stet use.

part of simplex

pub spec fn is_sharing(shares: [Int], parts: Int, total: Int) -> Bool {
  shares.size == parts and shares.sum() == total and every share in shares { share >= 0 }
}

// The first code that starts with these shares, which for a full list is its own code.
pub spec fn first_code(shares: [Int], parts: Int, total: Int) -> Int {
  if shares.is_empty() { return 0 }
  first_code(shares[..shares.size - 1], parts, total)
    + ways_below(parts - shares.size, total - shares.sum())
}
