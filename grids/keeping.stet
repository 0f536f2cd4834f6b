// Says what it means for shares to be the closest that keep every weight. Only claims use this.

import ./rounding { shortfall }

// No share is a unit over its exact part. Moving a unit from a share that has one to spare would
// bring them no closer, and moving it to an earlier share would take them further off.
pub spec fn is_settled(shares: [Int], weights: [Int], total: Int) -> Bool {
  whole = weights.sum()
  shares.size == weights.size and every i, weight in weights {
    short = shortfall(shares[i], weight, whole, total)
    short > -whole and every j, other in weights {
      shares[j] <= 1 or short - shortfall(shares[j], other, whole, total) + Int(i < j) <= whole
    }
  }
}

// If there's a unit for each weight and one weight has none, some share has two.
pub proof fn a_unit_is_spare(shares: [Int], weights: [Int], lost: Int) {
  require shares.size == weights.size
  require every at, share in shares { share == 0 or weights[at] > 0 }
  require lost >= 0, lost >= shares.size or (shares[lost] == 0 and weights[lost] > 0)
  claim shares.any(share => share > 1)
    or shares.sum() + Int(lost < shares.size) <= weights.count(weight => weight > 0)

  if shares.size > 0 {
    a_unit_is_spare(shares[..shares.size - 1], weights[..weights.size - 1], lost)
  }
}
