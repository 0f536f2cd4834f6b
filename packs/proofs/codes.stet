// Lemmas for the claims in codes.stet.

part of codes

// There's only one way to write a list of codes.
pub proof fn same_codes_same_bytes(a: [u8], b: [u8], count: Size, width: Bits) {
  require is_filled_out(a, count * width), is_filled_out(b, count * width)
  require every index in 0..count { code_in(a, index, width) == code_in(b, index, width) }
  claim a == b

  same_codes_same_bits(a, b, count, width)
  same_number_same_bits(a, b, count * width, 8 * a.size - count * width)
  prove every at in 0..a.size { a[at] == b[at] } by {
    low_bits.same_bits_give_same_number(a, 8 * at, b, 8 * at, 8)
  }
}

spec fn has_written(writer: Writer, codes: [u64], width: Int) -> Bool {
  writer.position() == codes.size * width
    and every index, code in codes { writer.number_at(index * width, width) == code }
}

proof fn number_stays(before: Writer, after: Writer, start: Int, width: Int) {
  require after.extends(before), 0 <= start, start + width <= before.position()
  claim after.number_at(start, width) == before.number_at(start, width)
}

proof fn written_number_splits(writer: Writer, start: Int, low: Int, high: Int) {
  require low >= 0, high >= 0
  decreases low
  claim writer.number_at(start, low + high)
    == writer.number_at(start, low) + pow2(low) * writer.number_at(start + low, high)

  if low > 0 { written_number_splits(writer, start + 1, low - 1, high) }
}

proof fn halves_make_the_code(code: u64, width: Bits) {
  require code < 1 << width

  spec (low, high) = (pow2(min(width, 32)), pow2(max(width - 32, 0)))
  claim code % (1 << 32) % low + low * (code / (1 << 32) % high) == code
}

proof fn one_more_is_written(before: Writer, after: Writer, codes: [u64], width: Bits) {
  require codes.size > 0, has_written(before, codes[..codes.size - 1], width)
  require after.extends(before), after.position() == before.position() + width
  require after.number_at(before.position(), width) == codes[codes.size - 1]
  claim has_written(after, codes, width)

  prove every index in 0..codes.size - 1 {
    after.number_at(index * width, width) == codes[index]
  } by {
    number_stays(before, after, index * width, width)
  }
}

proof fn filling_keeps_codes(before: Writer, after: Writer, codes: [u64], width: Bits) {
  require has_written(before, codes, width), after.is_padding_of(before)
  require after.out.size == (before.position() + 7) / 8
  claim holds_codes(after.out, codes, width)

  prove every index, code in codes { code_in(after.out, index, width) == code } by {
    low_bits.written_number_reads_back(
      after.out,
      before.out,
      before.out.size,
      before.buffer,
      index * width,
      width,
    )
  }

  spec used = before.position()
  zero_bits_make_zero(after.out, used, 8 * after.out.size - used)
}

proof fn zero_bits_make_zero(bytes: [u8], start: Int, width: Int) {
  require every bit in start..start + width { bit_at(bytes, bit) == 0 }
  decreases max(width, 0)
  claim number_at(bytes, start, width) == 0

  if width > 0 { zero_bits_make_zero(bytes, start + 1, width - 1) }
}

proof fn same_number_same_bits(a: [u8], b: [u8], start: Int, width: Int) {
  require number_at(a, start, width) == number_at(b, start, width)
  decreases max(width, 0)
  claim every bit in start..start + width { bit_at(a, bit) == bit_at(b, bit) }

  if width > 0 { same_number_same_bits(a, b, start + 1, width - 1) }
}

proof fn same_codes_same_bits(a: [u8], b: [u8], count: Size, width: Bits) {
  require every index in 0..count { code_in(a, index, width) == code_in(b, index, width) }
  decreases count
  claim every bit in 0..count * width { bit_at(a, bit) == bit_at(b, bit) }

  if count > 0 {
    same_codes_same_bits(a, b, count - 1, width)
    same_number_same_bits(a, b, (count - 1) * width, width)
  }
}
