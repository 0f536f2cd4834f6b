// The fields at the start of a pack: a byte for its kind, and then some numbers. Those are the
// codec's settings, and last the count of items.

must not panic

part specs/header

import leb128 { encoding }
import ./problems { BadPack }

pub table PackKind | byte: u8 {
  directions       | 1
  rotations        | 2
  proportions      | 3
}

// Says which kind of pack to open some bytes as. It only looks at the first of them.
pub fn PackKind.of_bytes(bytes: [u8]) -> PackKind fails BadPack {
  byte = bytes.first() else fail :too_few_bytes
  PackKind.all.first_where(kind => kind.byte == byte) else fail :unknown_kind(byte)
}

pub fn write_header(kind: PackKind, numbers: [Size]) -> List<u8> {
  claim result == [kind.byte] + encodings(numbers)

  var bytes: List<u8> = [kind.byte]
  for number in numbers { leb128.put(edit bytes, u64(number)) }
  bytes
}

// Returns a header's `n` numbers, and the bytes after it. It only takes what `write_header` writes.
pub fn read_header<n>(bytes: [u8], kind: PackKind) -> ([Size; n], [u8]) fails BadPack {
  claim if succeeds { bytes == [kind.byte] + encodings(result.0) + result.1 }
  claim every written: [Size; n] {
    if bytes.starts_with([kind.byte] + encodings(written)) { succeeds and result.0 == written }
  }

  found = PackKind.of_bytes(bytes)
  if found != kind { fail :wrong_kind(found) }

  var numbers: [Size; n] = [0; n], rest = bytes[1..]
  for at in 0..n {
    (number, after) = read_number(rest)
    (numbers[at], rest) = (number, after)
  }

  // Writing the header again is what refuses a number that takes more bytes than it needs.
  body = bytes.strip_prefix(write_header(kind, numbers)) else fail :bad_header
  (numbers, body)
}

// Returns a number of up to 2^56, which may be padded, and the bytes after it.
fn read_number(bytes: [u8]) -> (Size, [u8]) fails BadPack {
  claim every number: Size {
    if bytes.starts_with(encoding(number)) {
      succeeds and result.0 == number and result.1 == bytes[encoding(number).size..]
    }
  }

  var end = 0
  number = leb128.read(bytes, edit end) else {
    fail if bytes.size < leb128.max_size { :too_few_bytes } else { :bad_header }
  }

  (Size.of(number) else fail :bad_header, bytes[end..])
}
