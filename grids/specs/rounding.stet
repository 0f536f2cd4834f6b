// The terms that the claims in rounding.stet use.

part of rounding

// How far a share falls short of its weight's exact part of the total, times the weights' sum.
pub spec fn shortfall(share: Int, weight: Int, whole: Int, total: Int) -> Int {
  weight * total - share * whole
}

// Every share is its exact part rounded up or down, and moving one unit from any share to any other
// would bring them no closer.
pub spec fn is_closest(shares: [Int], weights: [Int], total: Int) -> Bool {
  whole = weights.sum()
  shares.size == weights.size and every i, weight in weights {
    short = shortfall(shares[i], weight, whole, total)
    short.abs() < whole
      and every j, other in weights { short - shortfall(shares[j], other, whole, total) <= whole }
  }
}

// If two parts have an equal right to a unit, the earlier one gets it. So moving a unit to an
// earlier share would always take them further off.
pub spec fn favors_earlier(shares: [Int], weights: [Int], total: Int) -> Bool {
  whole = weights.sum()
  shares.size == weights.size and every i, weight in weights {
    short = shortfall(shares[i], weight, whole, total)
    every j in i + 1..weights.size {
      short - shortfall(shares[j], weights[j], whole, total) < whole
    }
  }
}
