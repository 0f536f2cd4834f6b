// Lemmas for the claims in scaling.stet.

part of scaling

// Scaling rounds a weight down, unless the result is long enough to hold all 53 of its bits.
pub proof fn loses_under_one(x: F64, width: Width) {
  spec (exact, step) = (units_of(x) << 60, 1 << width)
  spec scaled = exact / step
  claim scaled * step <= exact < (scaled + 1) * step
  claim if scaled >= 1 << 52 or x == 0.0 { scaled * step == exact }

  spec binary = binary_of(x)
  long_results_are_exact(binary.significand, binary.exponent, width)
}

proof fn long_results_are_exact(n: Int, exponent: Int, width: Int) {
  require 0 <= n < 1 << 53, exponent >= 0, width >= 0

  spec (exact, step) = ((n << exponent) << 60, 1 << width)
  claim exact / step < 1 << 52 or exact / step * step == exact

  spec shift = exponent + 60 - width
  shift_of_sum(exponent, 60)
  if shift >= 0 {
    shift_of_sum(shift, width)
    factor_cancels(n << shift, 1, step)
  }
}

proof fn units_keep_order(a: F64, b: F64) {
  require 0.0 <= a <= b, b.is_finite()
  claim units_of(a) <= units_of(b)

  spec (x, y) = (binary_of(a), binary_of(b))
  prove x.exponent < y.exponent or (x.exponent == y.exponent and x.significand <= y.significand)
}

proof fn shifts_combine(n: Int, exponent: Int, width: Int) {
  require 0 <= n < 1 << 53, exponent >= 0, width > 0, n << exponent < 1 << width

  spec shift = exponent + 60 - width
  spec scaled = ((n << exponent) << 60) / (1 << width)
  claim 0 <= scaled < 1 << 60
  claim n == 0 or shift < 60
  claim if shift >= 0 { scaled == n << shift } else { scaled == n / (1 << min(-shift, 53)) }

  shift_of_sum(exponent, 60)
  if shift < 0 { factor_cancels(n, 1 << -shift, 1 << (exponent + 60)) }
}

proof fn factor_cancels(n: Int, divisor: Int, factor: Int) {
  require n >= 0, divisor > 0, factor > 0
  claim n * factor / (divisor * factor) == n / divisor
}
