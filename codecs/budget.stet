// Fits a number of codes to a number of bits.

must not panic

import ./problems { BadSetup }

pub const max_bits = 64

pub type Bits = Int where 0 <= it <= max_bits

// Returns the fewest bits that hold every code below `code_count`.
pub fn bits_for(code_count: u64) -> Bits {
  proved require code_count > 0
  claim code_count <= 1 << result
  claim every fewer in 0..result { code_count > 1 << fewer }

  (code_count - 1).bit_width()
}

// Refuses a budget that is too wide for a code, or too narrow for the coarsest grid.
pub fn check_budget(bits: Int, fewest_codes: u64) fails BadSetup {
  proved require fewest_codes > 0
  claim succeeds == (bits_for(fewest_codes) <= bits <= max_bits)

  if bits > max_bits { fail :too_many_bits }
  if bits < bits_for(fewest_codes) { fail :too_few_bits(bits_for(fewest_codes)) }
}
