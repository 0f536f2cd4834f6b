// The terms that the claims in shares.stet use.

part of shares

pub spec fn keeps_weights(shares: [Int], weights: [F64]) -> Bool {
  shares.size == weights.size and every at, weight in weights {
    if weight > 0.0 { shares[at] >= 1 } else { shares[at] == 0 }
  }
}
