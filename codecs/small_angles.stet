// Measures the error of a direction or a rotation that loses a tiny component.

must only panic explicitly

// The usual formulas can be off by about 1e-15, so they get the size of any error above this right.
const well_measured = 1e-12

const smallest_float = 5e-324

// Returns the rough error, unless its rounding could hide a component that came back as zero. An
// error is `factor` times the angle between the two vectors.
pub inline fn allowing_for_loss(
  rough: F64,
  value: [F64; 4],
  decoded: [F64; 4],
  factor: F64,
) -> F64 {
  if rough > well_measured { return rough }
  if every at in 0..4 { value[at] == 0.0 or decoded[at] != 0.0 } { return rough }

  error = small_error(value, decoded, factor)
  if error > 0.0 { error } else { smallest_float }
}

// Measures an error that isn't much above `well_measured`. Such an angle is its own tangent, which
// is the area that the two vectors span, over their dot product.
fn small_error(vector: [F64; 4], unit: [F64; 4], factor: F64) -> F64 {
  var largest = 0.0
  for part in vector { largest = max(largest, part.abs()) }

  // A power of two scales without rounding. With this one, the area's square neither overflows nor
  // vanishes, for any angle down to the smallest float.
  (_, exponent) = largest.frexp()
  var scaled = copy vector
  for edit part in scaled { part = part.ldexp(545 - exponent) }

  var area_squared = 0.0, dot = 0.0
  for i in 0..4 {
    dot += scaled[i] * unit[i]
    for j in 0..i {
      area_in_plane = difference_of_products(scaled[i], unit[j], scaled[j], unit[i])
      area_squared += area_in_plane * area_in_plane
    }
  }

  factor * area_squared.sqrt() / dot.abs()
}

// Kahan's way to find a * b - c * d, which keeps its precision when the two nearly cancel.
fn difference_of_products(a: F64, b: F64, c: F64, d: F64) -> F64 {
  rounded = c * d
  a.mul_add(b, -rounded) - c.mul_add(d, -rounded)
}
