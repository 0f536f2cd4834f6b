// Keeps a list of codes in bytes, each in exactly its codec's width, lowest bit first.

must not panic

part specs/codes, proofs/codes

import cursor/low_bits { Writer, bit_at, number_at }
import ../codecs/budget { Bits, bits_for }
import ../codecs/problems { BadItem, BadValue }
import ./problems as pack_problems { BadIndex, BadPack }

// The codes stay as they came, since any number of them fit in no bytes when the width is 0.
pub type Codes {
  pub readonly bytes: List<u8>,
  pub readonly count: Size,
  pub readonly code_count: u64,
} where code_count > 0
  claim is_filled_out(@bytes, @count * bits_for(@code_count))

pub fn encode_all<T>(items: [T], encode: fn(T) -> u64 fails BadValue) -> List<u64> fails BadItem {
  claim succeeds == every item in items { encode(item) succeeds }
  claim if succeeds {
    result.size == items.size and every index, item in items { result[index] == encode(item) }
  }

  claim if fails BadItem { index, problem } {
    index < items.size
      and encode(items[index]) fails reason
      and reason == problem
      and every earlier in 0..index { encode(items[earlier]) succeeds }
  }

  var codes = List<u64>()
  codes.reserve(items.size)
  for index, item in items {
    codes.push(encode(item) catch problem { fail BadItem { index, problem } })
  }

  codes
}

// Returns the codes with no gaps between them, and zeros to fill out the last byte.
pub fn write_codes(codes: [u64], width: Bits) -> List<u8> {
  proved require every code in codes { code < 1 << width }
  claim holds_codes(result, codes, width)

  var writer = Writer.new()
  for index, code in codes {
    // The writer holds the earlier codes, and nothing else.
    invariant has_written(writer, codes[..index], width)

    spec before = writer
    put_code(edit writer, code, width)
    proof one_more_is_written(before, writer, codes[..index + 1], width)
  }

  spec unfilled = writer
  writer.align()
  proof filling_keeps_codes(unfilled, writer, codes, width)
  writer.finish()
}

// The writer takes at most 32 bits at a time.
inline fn put_code(edit writer: Writer, code: u64, width: Bits) {
  proved require code < 1 << width

  spec start = (old writer).position()
  claim writer.extends(old writer) and writer.position() == start + width
  claim writer.number_at(start, width) == code

  spec before = writer
  writer.put(Int(code % (1 << 32)), min(width, 32))
  spec half = writer
  writer.put(Int(code / (1 << 32)), max(width - 32, 0))
  proof number_stays(half, writer, before.position(), min(width, 32))
  proof written_number_splits(writer, before.position(), min(width, 32), max(width - 32, 0))
  proof halves_make_the_code(code, width)
}

// Takes bytes that hold exactly `count` codes, some of which may be spare.
pub fn Codes.open(bytes: [u8], count: Size, code_count: u64) -> Codes fails BadPack {
  proved require code_count > 0
  claim succeeds == is_filled_out(bytes, count * bits_for(code_count))
  claim if succeeds {
    result.bytes == bytes and result.count == count and result.code_count == code_count
  }

  used = count * bits_for(code_count)
  filling = 8 * bytes.size - used
  if filling < 0 { fail :too_few_bytes }
  if filling >= 8 { fail :too_many_bytes }
  if field_at(bytes, used, filling) != 0 { fail :filling_not_zero }
  Codes { bytes, count, code_count }
}

pub fn Codes.refuse_spares(self) fails BadPack {
  claim succeeds == every index in 0..@count { not @is_spare(index) }
  claim if fails reason {
    reason is :spare_code(index)
      and index < @count
      and @is_spare(index)
      and every earlier in 0..index { not @is_spare(earlier) }
  }

  // Codes with no bits are never spare, and the bytes put no limit on how many there are.
  if @code_count == 1 { return }

  for index in 0..@count {
    if @written_at(index) >= @code_count { fail :spare_code(index) }
  }
}

// A spare code wraps around to one that's in use, as in `decode_lossy`.
pub fn Codes.get(self, index: Int) -> u64 fails BadIndex {
  claim succeeds == (0 <= index < @count)
  claim if succeeds {
    result == code_in(@bytes, index, bits_for(@code_count)) % @code_count
  }

  if not (0 <= index < @count) { fail BadIndex { index, count: @count } }
  @written_at(index) % @code_count
}

pub inline fn Codes.written_at(self, index: Size) -> u64 {
  claim result == code_in(@bytes, index, bits_for(@code_count))

  width = bits_for(@code_count)
  field_at(@bytes, index * width, width)
}

// One peek is only good for 57 bits, so a field is read in two halves.
inline fn field_at(bytes: [u8], position: Int, width: Bits) -> u64 {
  proved require 0 <= position <= 1 << 62
  claim result == number_at(bytes, position, width)

  if width <= 32 { return short_field_at(bytes, position, width) }
  proof low_bits.number_splits(bytes, position, 32, width - 32)
  short_field_at(bytes, position, 32) + (1 << 32) * short_field_at(bytes, position + 32, width - 32)
}

inline fn short_field_at(bytes: [u8], position: Int, width: Bits) -> u64 {
  proved require position >= 0, width <= 32
  claim result == number_at(bytes, position, width) and result < 1 << 32

  word = low_bits.peek_at(bytes, position)
  proof low_bits.buffer_has_number(word, bytes, position, 64 - (position & 7), width)
  word & ((u64(1) << width) - 1)
}
