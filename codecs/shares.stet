// Finds the whole shares that are closest to a list of floats.
//
// Rounding the top 60 bits is quick, and nearly always enough. Big integers take over where the
// bits below those could change the answer.

must only panic explicitly

part specs/shares, proofs/shares

import ../grids/counting { Total }
import ../grids/exact_rounding { is_settled, restore_lost_weights, round_exactly }
import ../grids/rounding { Weight, favors_earlier, is_closest, round_to_shares, shortfall, sum_of }
import ./problems { BadValue }
import ./scaling { Width, are_weights, exact_sizes, exact_weights, is_scaling, whole_weights }

pub fn closest_shares(weights: [F64], total: Total) -> List<Int> fails BadValue {
  claim succeeds == are_weights(weights)
  claim if succeeds {
    result.sum() == total and every share in result { share >= 0 }
  }

  claim if succeeds { is_closest(result, exact_sizes(weights), total) }
  claim if succeeds { favors_earlier(result, exact_sizes(weights), total) }
  claim if succeeds {
    every at, weight in weights { weight != 0.0 or result[at] == 0 }
  }

  scaled = whole_weights(weights)
  shares = round_to_shares(scaled, total)
  if keeps_every_bit(scaled, weights) or is_far_from_a_tie(shares, scaled, total) {
    proof lost_bits_change_nothing(shares, scaled, weights, total)
    return shares
  }

  round_exactly(exact_weights(weights), total)
}

// Returns the closest shares of those that give every weight above zero a unit.
pub fn closest_keeping_shares(weights: [F64], total: Total) -> List<Int> fails BadValue {
  claim succeeds == (are_weights(weights) and weights.count(weight => weight > 0.0) <= total)
  claim if succeeds { result.sum() == total and keeps_weights(result, weights) }
  claim if succeeds { is_settled(result, exact_sizes(weights), total) }
  claim if closest_shares(weights, total) returns closest and keeps_weights(closest, weights) {
    succeeds and result == closest
  }

  shares = closest_shares(weights, total)
  if every at, weight in weights { weight == 0.0 or shares[at] > 0 } { return shares }
  if weights.count(weight => weight > 0.0) > total { fail :too_many_to_keep(total) }
  restore_lost_weights(shares, exact_weights(weights), total)
}

// A float has 53 bits, so a scaled weight that's as long as that has lost none.
inline fn keeps_every_bit(scaled: [Weight], weights: [F64]) -> Bool {
  proved require scaled.size == weights.size

  every at, weight in weights { scaled[at] >= 1 << 52 or weight == 0.0 }
}

// Whether the shares would still be the closest if each weight were larger by anything up to one.
fn is_far_from_a_tie(shares: [Int], weights: [Weight], total: Total) -> Bool {
  proved require is_closest(shares, weights, total)
  claim if result { wins_by((weights.size + 1) * total, shares, weights, total) }

  whole = sum_of(weights)
  var lowest: i128 = 0, highest: i128 = 0
  for at, weight in weights {
    invariant -whole <= lowest <= 0 <= highest <= whole
    invariant every i in 0..at {
      lowest <= shortfall(shares[i], weights[i], whole, total) <= highest
    }

    short = i128(weight) * total - shares[at] * whole
    (lowest, highest) = (min(lowest, short), max(highest, short))
  }

  highest - lowest + i128(weights.size + 1) * total < whole
}
