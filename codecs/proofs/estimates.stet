// Facts about rounding that the proofs for directions and rotations share.

// Compares two formulas for one squared distance, which round differently.
pub spec fn is_about(estimate: F64, value: F64) -> Bool {
  -1000.0 <= value <= 1000.0 and -1000.0 <= estimate <= 1000.0 and (estimate - value).abs() <= 4e-12
}

pub proof fn order_is_kept(a: F64, b: F64, near_a: F64, near_b: F64) {
  require is_about(a, near_a), is_about(b, near_b), not (b < a)
  claim near_a <= near_b + 1e-11
}

// Nothing is lost when a point this far along an axis is scaled to unit length.
pub spec fn normalizes_exactly(distance: Size) -> Bool {
  r = F64(distance)
  (r * r).sqrt() == r and r / r == 1.0 and -r / r == -1.0
}
