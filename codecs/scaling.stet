// Turns a list of floats into whole numbers in the same ratios.
//
// This takes each float apart by its bits, since proofs can't follow `frexp` and `ldexp`.

must not panic

part specs/scaling, proofs/scaling

import big { Integer }
import ../grids/exact_rounding { power_is_shift, values_of }
import ../grids/rounding { Weight, weight_bits }
import ./problems { BadValue }

// A float's size, counted in the smallest positive float, is `significand << exponent`.
data Binary { significand: Int, exponent: Int }
  where 0 <= significand < 1 << 53
    and 0 <= exponent <= 2046
    and (exponent == 0 or significand >= 1 << 52)

// The number of bits in such a count.
pub type Width = Int where 0 <= it <= 53 + 2046

// Scales the weights by the power of two that gives the largest one `weight_bits` bits. Unlike a
// division by their sum, that can't overflow, and it keeps whole numbers such as decoded shares in
// their exact ratios. A much smaller weight can lose its last bits.
pub fn whole_weights(weights: [F64]) -> List<Weight> fails BadValue {
  claim succeeds == are_weights(weights)
  claim if succeeds { result.size == weights.size and result.sum() > 0 }
  claim if succeeds {
    any width: Width { is_scaling(result, weights, width) }
  }

  claim if succeeds { result.any(weight => weight >= 1 << 59) }
  claim if succeeds {
    every at, weight in weights { weight != 0.0 or result[at] == 0 }
  }

  var largest = 0.0
  for at, weight in weights {
    invariant largest == 0.0 or any i in 0..at { identical(weights[i], largest) }

    if not weight.is_finite() { fail :not_finite }
    if weight < 0.0 { fail :negative }
    largest = max(largest, weight)
  }

  if largest == 0.0 { fail :all_zero }

  width = width_of(largest)
  prove every weight in weights { units_of(weight) < 1 << width } by {
    units_keep_order(weight, largest)
  }

  scaled: List<Weight> = weights.map(weight => whole_weight(weight, width))
  prove is_scaling(scaled, weights, width)
  scaled
}

// Counts each weight in the smallest positive float, which loses nothing but can take 2,098 bits.
pub fn exact_weights(weights: [F64]) -> List<Integer> {
  claim values_of(result) == exact_sizes(weights)
  claim every weight in result { weight.value() >= 0 }
  claim if are_weights(weights) { values_of(result).sum() > 0 }

  weights.map(exact_weight)
}

fn exact_weight(x: F64) -> Integer {
  claim result.value() == units_of(x)
  claim (result.value() == 0) == (x == 0.0)

  Binary { significand, exponent } = binary_of(x)
  proof power_is_shift(exponent)
  Integer.from_int(significand).shl(exponent)
}

fn binary_of(x: F64) -> Binary {
  claim result.significand << result.exponent == units_of(x)

  (field, fraction) = (Int((x.bits() >> 52) & 0x7ff), Int(x.bits() & ((1 << 52) - 1)))
  if field == 0 { return Binary { significand: fraction, exponent: 0 } }
  Binary { significand: (1 << 52) + fraction, exponent: field - 1 }
}

fn width_of(x: F64) -> Width {
  proved require x > 0.0
  claim result > 0 and 1 << (result - 1) <= units_of(x) < 1 << result

  Binary { significand, exponent } = binary_of(x)
  u64(significand).bit_width() + exponent
}

fn whole_weight(x: F64, width: Width) -> Weight {
  proved require width > 0, units_of(x) < 1 << width
  claim result == (units_of(x) << 60) / (1 << width)
  claim if units_of(x) >= 1 << (width - 1) { result >= 1 << 59 }
  claim if x == 0.0 { result == 0 }

  Binary { significand, exponent } = binary_of(x)
  shift = exponent + weight_bits - width
  proof shifts_combine(significand, exponent, width)
  if shift >= 0 { significand << shift } else { significand >> min(-shift, 53) }
}
