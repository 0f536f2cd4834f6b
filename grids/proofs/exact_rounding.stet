// Lemmas for the claims in exact_rounding.stet.

part of exact_rounding

proof fn stays_within_total(share: Int, weight: Int, whole: Int, total: Total) {
  require whole > 0, weight <= whole, shortfall(share, weight, whole, total) >= 0
  claim share <= total
}

proof fn quotient_fits(above: Int, below: Int, above_bits: Int, below_bits: Int) {
  require 0 <= above < power(2, above_bits), below_bits > 0, power(2, below_bits - 1) <= below
  claim above * power(2, below_bits + 62) / (below * power(2, above_bits)) < 1 << 63

  power_is_shift(below_bits - 1)
  power_is_shift(below_bits + 62)
  shift_of_sum(below_bits - 1, 63)
}

pub proof fn power_is_shift(count: Int) {
  require count >= 0
  claim power(2, count) == 1 << count

  if count > 0 { power_is_shift(count - 1) }
}

// If there's a unit for each weight and one weight has none, some share has two.
proof fn a_unit_is_spare(shares: [Int], weights: [Int], lost: Int) {
  require shares.size == weights.size
  require every at, share in shares { share == 0 or weights[at] > 0 }
  require lost >= 0, lost >= shares.size or (shares[lost] == 0 and weights[lost] > 0)
  claim shares.any(share => share > 1)
    or shares.sum() + Int(lost < shares.size) <= weights.count(weight => weight > 0)

  if shares.size > 0 {
    a_unit_is_spare(shares[..shares.size - 1], weights[..weights.size - 1], lost)
  }
}

// If moving one unit can't improve on the shares, nor can moving any number.
pub proof fn settled_is_best(shares: [Int], others: [Int], weights: [Int], total: Int) {
  require is_settled(shares, weights, total), weights.sum() > 0
  require others.size == shares.size, others.sum() == shares.sum()
  require every at, share in shares { share > 1 or others[at] >= share }
  claim is_preferred(shares, others, weights, total)

  spec neediest = first_neediest(shares, weights, total, shares.size)
  moves_add_up(shares, others, weights, total, neediest, shares.size)
}

// Of the first `count` parts, the earliest whose shortfall is largest.
spec fn first_neediest(shares: [Int], weights: [Int], total: Int, count: Int) -> Int {
  require 1 <= count <= shares.size, shares.size == weights.size
  decreases count
  claim 0 <= result < count and every at in 0..count {
    shortfall(shares[at], weights[at], weights.sum(), total) + Int(at < result)
      <= shortfall(shares[result], weights[result], weights.sum(), total)
  }

  if count == 1 { return 0 }
  (best, last, whole) =
    (first_neediest(shares, weights, total, count - 1), count - 1, weights.sum())
  if shortfall(shares[last], weights[last], whole, total)
      > shortfall(shares[best], weights[best], whole, total) {
    last
  } else {
    best
  }
}

// Each unit that a part gains costs at least the `price` of giving one to the neediest part, and
// each that a part loses saves at most that. To break even, only parts before the neediest may lose
// units, and only the rest may gain them.
proof fn moves_add_up(
  shares: [Int],
  others: [Int],
  weights: [Int],
  total: Int,
  neediest: Int,
  count: Int,
) {
  require 0 <= count <= shares.size, 0 <= neediest < shares.size
  require others.size == shares.size, weights.size == shares.size, weights.sum() > 0

  spec whole = weights.sum()
  spec most = shortfall(shares[neediest], weights[neediest], whole, total)

  require every at, share in shares {
    short = shortfall(share, weights[at], whole, total)
    short + Int(at < neediest) <= most
      and (others[at] >= share or most - short + Int(neediest <= at) <= whole)
  }

  decreases count

  spec price = whole * (whole - 2 * most)
  spec cost = squared_distance(others[..count], weights, whole, total)
    - squared_distance(shares[..count], weights, whole, total)
  spec gained = others[..count].sum() - shares[..count].sum()
  claim cost >= gained * price
  claim if cost == gained * price {
    every at in 0..count {
      if at < neediest { others[at] <= shares[at] } else { others[at] >= shares[at] }
    }
  }

  if count > 0 {
    spec last = count - 1
    moves_add_up(shares, others, weights, total, neediest, last)
    one_part_moves(
      shortfall(shares[last], weights[last], whole, total),
      others[last] - shares[last],
      most,
      whole,
    )
  }
}

proof fn one_part_moves(short: Int, gained: Int, most: Int, whole: Int) {
  require whole > 0, short <= most, gained >= 0 or most - short <= whole

  spec after = short - gained * whole
  spec extra = after * after - short * short - gained * (whole * (whole - 2 * most))
  claim extra >= 0
  claim if (gained > 0 and short < most) or (gained < 0 and most - short < whole) { extra > 0 }
}
