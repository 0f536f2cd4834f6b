import random

// Follows the format one bit at a time, so that it shares no mistake with the real writer.
fn plain_bytes(codes: [u64], width: Bits) -> List<u8> {
  var bytes = List.filled((codes.size * width + 7) / 8, u8(0))
  for bit in 0..codes.size * width {
    if (codes[bit / width] >> (bit % width)) & 1 == 1 { bytes[bit / 8] |= u8(1) << (bit % 8) }
  }

  bytes
}

test "codes of every width are written bit by bit, and read back" {
  (width, count) = (each(0..=64), each(0, 1, 8, 19))
  code_count = if width == 64 { u64.max_value() } else { u64(1) << width }
  var rng = random.new(1)
  codes = List.filled_by(count, at => {
    if at % 4 == 1 { code_count - 1 } else { rng.next() % code_count }
  })

  bytes = write_codes(codes, width)
  expect bytes == plain_bytes(codes, width)

  opened = Codes.open(bytes, count, code_count)
  expect opened.refuse_spares() succeeds
  expect List.filled_by(count, index => opened.get(index)) == codes
}

test "the bytes have to be just enough, and every filling bit zero" {
  (width, count) = (each(1, 3, 13, 33, 63), each(1..=8))
  code_count = u64(1) << width
  var bytes = List.filled((count * width + 7) / 8, u8(0))
  expect Codes.open(bytes[1..], count, code_count) fails :too_few_bytes
  expect Codes.open(bytes + [0], count, code_count) fails :too_many_bytes
  for bit in count * width..8 * bytes.size {
    bytes[bytes.size - 1] = u8(1) << (bit % 8)
    expect Codes.open(bytes, count, code_count) fails :filling_not_zero
  }
}

test "the first spare code is named, and reading one wraps it around" {
  code_count: u64 = each(3, 6, (1 << 32) + 1, (1 << 63) + 1)
  bytes = write_codes([code_count - 1, 0, code_count, code_count], bits_for(code_count))
  opened = Codes.open(bytes, 4, code_count)
  expect opened.refuse_spares() fails :spare_code(2)
  expect List.filled_by(4, index => opened.get(index)) == [code_count - 1, 0, 0, 0]
}

test "an index outside the list is refused" {
  index = each(Int.min_value(), -1, 2, Int.max_value())
  expect Codes.open([0], 2, 6).get(index) fails refusal and refusal == BadIndex { index, count: 2 }
}

test "a huge count is answered at once" {
  expect Codes.open([], 1 << 56, u64.max_value()) fails :too_few_bytes
  expect Codes.open([], 1 << 56, 1).refuse_spares() succeeds
}
