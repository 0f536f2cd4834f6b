// The terms that the claims in scaling.stet use.

part of scaling

pub spec fn are_weights(weights: [F64]) -> Bool {
  weights.all(weight => weight.is_finite() and weight >= 0.0)
    and weights.any(weight => weight > 0.0)
}

// A finite float's exact size in units of 2^-1074, as IEEE 754 defines it.
pub spec fn units_of(x: F64) -> Int {
  claim result >= 0

  (field, fraction) = (Int(x.bits() / (1 << 52) % 2048), Int(x.bits() % (1 << 52)))
  if field == 0 { fraction } else { ((1 << 52) + fraction) << (field - 1) }
}

pub spec fn exact_sizes(weights: [F64]) -> [Int] { weights.map(weight => units_of(weight)) }

// Each weight has been scaled by the same power of two, and rounded down.
pub spec fn is_scaling(scaled: [Weight], weights: [F64], width: Width) -> Bool {
  scaled.size == weights.size
    and every at, weight in weights { scaled[at] == (units_of(weight) << 60) / (1 << width) }
}
