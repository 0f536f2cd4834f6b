// The terms that the claims in codes.stet use.

part of codes

// The bytes are just enough for the bits that are used, and the rest of their bits are zeros.
pub spec fn is_filled_out(bytes: [u8], used: Int) -> Bool {
  0 <= 8 * bytes.size - used < 8 and number_at(bytes, used, 8 * bytes.size - used) == 0
}

pub spec fn code_in(bytes: [u8], index: Int, width: Int) -> Int {
  number_at(bytes, index * width, width)
}

pub spec fn holds_codes(bytes: [u8], codes: [u64], width: Int) -> Bool {
  is_filled_out(bytes, codes.size * width)
    and every index, code in codes { code_in(bytes, index, width) == code }
}

pub spec fn Codes.is_spare(self, index: Int) -> Bool {
  code_in(@bytes, index, bits_for(@code_count)) >= @code_count
}
