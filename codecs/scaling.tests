import random

// The same scaling by float arithmetic. This checks that `units_of` reads the bits rightly.
fn plain_weights(weights: [F64]) -> List<Int> {
  var largest = 0.0
  for weight in weights { largest = max(largest, weight) }
  (_, exponent) = largest.frexp()
  weights.map(weight => Int(weight.ldexp(60 - exponent)))
}

test "weights at the edges of a float's range scale as ldexp scales them" {
  normal = F64.smallest_normal()
  sizes = [F64.from_bits(1), normal.nextafter(0.0), normal, 1e-18, 2e-18, 0.1, 1.0, F64.max_value()]
  weights = [each(sizes), 0.0, -0.0, each(sizes)]
  expect whole_weights(weights) == plain_weights(weights)
}

test "weights of any size scale as ldexp scales them" (seed: u32) {
  var rng = random.new(seed)
  top = rng.below(2098) - 1074
  weights = List.filled_by(8, at => (1.0 + rng.float()).ldexp(top - rng.below(10 * at + 1)))
  expect whole_weights(weights) == plain_weights(weights)
}
