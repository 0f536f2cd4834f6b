// Keeps a list of codes in bytes, each in exactly its codec's width, lowest bit first.

must not panic

import cursor/low_bits
import ../codecs/budget { Bits, bits_for }
import ../codecs/problems { BadItem, BadValue }
import ./problems as pack_problems { BadIndex, BadPack }

// The codes stay as they came, since any number of them fit in no bytes when the width is 0.
pub type Codes {
  pub readonly bytes: List<u8>,
  pub readonly count: Size,
  pub readonly code_count: u64,
} where code_count > 0

pub fn encode_all<T>(items: [T], encode: fn(T) -> u64 fails BadValue) -> List<u64> fails BadItem {
  var codes = List<u64>()
  codes.reserve(items.size)
  for index, item in items {
    codes.push(encode(item) catch problem { fail BadItem { index, problem } })
  }

  codes
}

// Returns the codes with no gaps between them, and zeros to fill out the last byte.
pub fn write_codes(codes: [u64], width: Bits) -> List<u8> {
  var writer = low_bits.Writer.new()
  for code in codes {
    // The writer takes at most 32 bits at a time.
    writer.put(Int(code % (1 << 32)), min(width, 32))
    writer.put(Int(code / (1 << 32)), max(width - 32, 0))
  }

  writer.finish()
}

// Takes bytes that hold exactly `count` codes, some of which may be spare.
pub fn Codes.open(bytes: [u8], count: Size, code_count: u64) -> Codes fails BadPack {
  proved require code_count > 0

  used = count * bits_for(code_count)
  filling = 8 * bytes.size - used
  if filling < 0 { fail :too_few_bytes }
  if filling >= 8 { fail :too_many_bytes }
  if field_at(bytes, used, filling) != 0 { fail :filling_not_zero }
  Codes { bytes, count, code_count }
}

pub fn Codes.refuse_spares(self) fails BadPack {
  // Codes with no bits are never spare, and the bytes put no limit on how many there are.
  if @code_count == 1 { return }

  for index in 0..@count {
    if @written_at(index) >= @code_count { fail :spare_code(index) }
  }
}

// A spare code wraps around to one that's in use, as in `decode_lossy`.
pub fn Codes.get(self, index: Int) -> u64 fails BadIndex {
  if not (0 <= index < @count) { fail BadIndex { index, count: @count } }
  @written_at(index) % @code_count
}

pub inline fn Codes.written_at(self, index: Size) -> u64 {
  width = bits_for(@code_count)
  field_at(@bytes, index * width, width)
}

// One peek is only good for 57 bits, so a field is read in two halves.
inline fn field_at(bytes: [u8], position: Int, width: Bits) -> u64 {
  proved require 0 <= position <= 1 << 62

  if width <= 32 { return short_field_at(bytes, position, width) }
  short_field_at(bytes, position, 32) + (1 << 32) * short_field_at(bytes, position + 32, width - 32)
}

inline fn short_field_at(bytes: [u8], position: Int, width: Bits) -> u64 {
  proved require position >= 0, width <= 32

  low_bits.peek_at(bytes, position) & ((u64(1) << width) - 1)
}
