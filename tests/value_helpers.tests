// Helpers that make values for the tests, or measure them exactly.

import big { Integer }
import extra/space { Quat }

pub fn quat(x: F64, y: F64, z: F64, w: F64) -> Quat<F64> { Quat { parts: [x, y, z, w] } }

pub fn mapped(q: Quat<F64>, change: fn(F64) -> F64) -> Quat<F64> {
  [x, y, z, w] = q.parts
  quat(change(x), change(y), change(z), change(w))
}

// A float as a whole number. Every float is scaled by the same power of two. This goes by `frexp`,
// so that it shares no mistake with the package, which reads a float's bits.
pub fn exact(x: F64) -> Integer {
  (fraction, exponent) = x.frexp()
  Integer.from_int(Int(fraction.ldexp(53))).shl(exponent + 1074)
}
