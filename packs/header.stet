// The fields at the start of a pack: a byte for its kind, and then some numbers.

must not panic

import leb128 { encoding }
import ./problems { BadPack }

pub table PackKind | byte: u8 {
  directions       | 1
  rotations        | 2
  proportions      | 3
}

// Says which kind of pack to open some bytes as. It only looks at the first of them.
pub fn PackKind.of_bytes(bytes: [u8]) -> PackKind fails BadPack {
  byte = bytes.first() else fail :too_few_bytes
  PackKind.all.first_where(kind => kind.byte == byte) else fail :unknown_kind(byte)
}

// Returns the bytes after the first, which has to name this kind.
pub fn skip_kind(bytes: [u8], kind: PackKind) -> [u8] fails BadPack {
  found = PackKind.of_bytes(bytes)
  if found != kind { fail :wrong_kind(found) }
  bytes[1..]
}

pub fn write_number(number: Size) -> List<u8> {
  claim result == encoding(number)

  var bytes = List<u8>()
  leb128.put(edit bytes, u64(number))
  bytes
}

// Returns a number of up to 2^56, and the bytes after it. It takes one that's written in more bytes
// than it needs, so the caller has to compare the header with the one that it would write.
pub fn read_number(bytes: [u8]) -> (Size, [u8]) fails BadPack {
  claim every number: Size {
    if bytes.starts_with(encoding(number)) {
      succeeds and result.0 == number and result.1 == bytes[encoding(number).size..]
    }
  }

  var end = 0
  number = leb128.read(bytes, edit end) else {
    fail if bytes.size < leb128.max_size { :too_few_bytes } else { :bad_header }
  }

  (Size.of(number) else fail :bad_header, bytes[end..])
}
