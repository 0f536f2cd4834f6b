// The terms that the claims in exact_rounding.stet use. Most of them say what it means for shares
// to be the closest that keep every weight.

part of exact_rounding

pub spec fn values_of(numbers: [Integer]) -> [Int] { numbers.map(number => number.value()) }

// No share is a unit over its exact part. Moving a unit from a share that has one to spare would
// bring them no closer, and moving it to an earlier share would take them further off.
pub spec fn is_settled(shares: [Int], weights: [Int], total: Int) -> Bool {
  whole = weights.sum()
  shares.size == weights.size and every i, weight in weights {
    short = shortfall(shares[i], weight, whole, total)
    short > -whole and every j, other in weights {
      shares[j] <= 1 or short - shortfall(shares[j], other, whole, total) + Int(i < j) <= whole
    }
  }
}

// The sum of squared differences from the exact parts, times the square of `whole`.
pub spec fn squared_distance(shares: [Int], weights: [Int], whole: Int, total: Int) -> Int {
  require shares.size <= weights.size

  share = shares.last() else return 0
  short = shortfall(share, weights[shares.size - 1], whole, total)
  squared_distance(shares[..shares.size - 1], weights, whole, total) + short * short
}

// The shares are at least as close as the others. They're closer if the others have the larger
// share at the first part where they differ.
pub spec fn is_preferred(shares: [Int], others: [Int], weights: [Int], total: Int) -> Bool {
  if shares.size != weights.size or others.size != weights.size { return false }
  distance = squared_distance(shares, weights, weights.sum(), total)
  other_distance = squared_distance(others, weights, weights.sum(), total)
  distance <= other_distance and every at in 0..shares.size {
    if shares[..at] == others[..at] and shares[at] < others[at] { distance < other_distance }
  }
}
