// Measures how far off a direction or a rotation comes back.

must only panic explicitly

import ../grids/floats { smallest_error }

// A rotation is the same with every sign turned, and its error is a turn, which is twice the angle
// between its quaternions.
pub table Kind | has_two_forms: Bool | error_per_angle: F64 {
  direction    | false               | 1.0
  rotation     | true                | 2.0
}

// The usual formulas can be off by about 1e-15, so they get the size of any error above this right.
const well_measured = 1e-12

// A tiny error is measured with the value's largest component scaled to just under 2^545. That's
// midway between two limits on the square of an area:
// - The largest angle is about `well_measured`, which is under 2^-39. With an exponent e, its area
//   is under 2^(e + 1 - 39). The square of that has to be under 2^1024, so e is at most 550.
// - The smallest is 2^-1075, which is half of a turn by `smallest_error`. Its area is at least
//   2^(e - 1 - 1075). The square of that has to be at least 2^-1074, so e is at least 539.
const scaled_exponent = 545

// Returns a value's error, given the unit vector that it decodes to. There are three cases:
// 1. A value that comes back the same has none, though rounding could find it some.
// 2. Nearly any other has the error that the usual formula for its kind gives.
// 3. But if that's tiny, its rounding could hide a component that came back as zero. So the error
//    of a value that lost one is measured again, in a slower way that never gives 0.
pub inline fn error_between<n>(
  kind: Kind,
  value: [F64; n],
  decoded: [F64; n],
  usual_formula: fn() -> F64,
) -> F64 {
  claim if has_lost_component(value, decoded) { result > 0.0 }

  is_opposite = kind.has_two_forms and every at in 0..n { decoded[at] == -value[at] }
  if decoded == value or is_opposite { return 0.0 }

  usual = usual_formula()
  if usual > well_measured or not has_lost_component(value, decoded) { return usual }

  tiny = tiny_error(kind, value, decoded)
  if tiny > 0.0 { tiny } else { smallest_error }
}

inline fn has_lost_component<n>(value: [F64; n], decoded: [F64; n]) -> Bool {
  any at in 0..n { value[at] != 0.0 and decoded[at] == 0.0 }
}

// Measures an error that isn't much above `well_measured`. Such an angle is its own tangent, which
// is the area that the two vectors span, over their dot product.
inline fn tiny_error<n>(kind: Kind, value: [F64; n], decoded: [F64; n]) -> F64 {
  var largest = 0.0
  for part in value { largest = max(largest, part.abs()) }

  // A power of two scales without rounding.
  (_, exponent) = largest.frexp()
  var scaled = copy value
  for edit part in scaled { part = part.ldexp(scaled_exponent - exponent) }

  var area_squared = 0.0, dot = 0.0
  for i in 0..n {
    dot += scaled[i] * decoded[i]
    for j in 0..i {
      area_in_plane = difference_of_products(scaled[i], decoded[j], scaled[j], decoded[i])
      area_squared += area_in_plane * area_in_plane
    }
  }

  // The division comes last, so that an error among the smallest floats is only rounded once.
  kind.error_per_angle * area_squared.sqrt() / dot.abs()
}

// Kahan's way to find a * b - c * d, which keeps its precision when the two nearly cancel.
fn difference_of_products(a: F64, b: F64, c: F64, d: F64) -> F64 {
  rounded = c * d
  a.mul_add(b, -rounded) - c.mul_add(d, -rounded)
}
