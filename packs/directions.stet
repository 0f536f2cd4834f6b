// Packs a list of directions into bytes, and opens it again.

must only panic explicitly

import leb128 { encoding }
import vectors { Vec3 }
import ../codecs/direction { DirectionCodec, bits_rebuild_the_codec, is_direction }
import ../codecs/problems { BadItem, BadSetup }
import ./codes { Codes, code_in, encode_all, is_filled_out, same_codes_same_bytes, write_codes }
import ./header { PackKind, read_number, skip_kind, write_number }
import ./problems as pack_problems { BadIndex, BadPack }
import ./tolerance { is_within, smallest_budget }

// An opened pack. It keeps a copy of the bytes, and decodes an item when that's asked for.
pub type DirectionPack { codec: DirectionCodec, codes: Codes }
  claim @codes.code_count == @codec.code_count()

// Returns the bytes of a pack, in which each direction has the code that `encode` gives it.
pub fn DirectionPack.write(codec: DirectionCodec, directions: [Vec3<F64>]) -> List<u8>
    fails BadItem {
  claim succeeds == every direction in directions { is_direction(direction) }
  claim if succeeds { is_pack_of(result, codec, directions) }
  claim if fails BadItem { index, .. } {
    index == directions.find_where(direction => not is_direction(direction))
  }

  codes = encode_all(directions, direction => codec.encode(direction))
  header_of(codec, codes.size) + write_codes(codes, codec.bits())
}

// Packs with the smallest budget at which a report on these directions is within an angle.
pub fn DirectionPack.write_within(directions: [Vec3<F64>], radians: F64) -> List<u8>
    fails BadItem | BadSetup {
  claim succeeds == any bits in 3..=64 { keeps_tolerance(bits, directions, radians) }
  claim if succeeds {
    any bits in 3..=64 {
      is_pack_of(result, DirectionCodec.with_bits(bits), directions)
        and keeps_tolerance(bits, directions, radians)
        and every fewer in 3..bits { not keeps_tolerance(fewer, directions, radians) }
    }
  }

  bits = smallest_budget(
    directions,
    radians,
    3,
    budget => DirectionCodec.with_bits(budget),
    (codec, direction) => codec.error(direction),
  )
  DirectionPack.write(DirectionCodec.with_bits(bits), directions)
}

// Opens bytes that `write` could have written, and refuses any others.
pub fn DirectionPack.open(bytes: [u8]) -> DirectionPack fails BadPack {
  claim never panics
  claim terminates

  pack = DirectionPack.open_lossy(bytes)
  pack.codes.refuse_spares()
  pack
}

// The same as `open`, but a spare code wraps around to one that's in use.
pub fn DirectionPack.open_lossy(bytes: [u8]) -> DirectionPack fails BadPack {
  claim never panics
  claim terminates
  claim if succeeds {
    bytes == header_for(result.codec, result.count()) + result.codes.bytes
  }

  claim every codec: DirectionCodec, count: Size {
    if is_laid_out(bytes, codec, count) {
      succeeds and result.codec == codec and result.count() == count
    }
  } by {
    bits_rebuild_the_codec(codec)
  }

  (width, rest) = read_number(skip_kind(bytes, :directions))
  (count, _) = read_number(rest)
  codec = DirectionCodec.with_bits(width) catch _ { fail :bad_header }

  // This refuses a padded number, and a budget that isn't its codec's width.
  body = bytes.strip_prefix(header_of(codec, count)) else fail :bad_header
  DirectionPack { codec, codes: Codes.open(body, count, codec.code_count()) }
}

pub fn DirectionPack.codec(self) -> DirectionCodec { @codec }

pub fn DirectionPack.count(self) -> Size { @codes.count }

pub fn DirectionPack.code_at(self, index: Int) -> u64 fails BadIndex { @codes.get(index) }

pub fn DirectionPack.value_at(self, index: Int) -> Vec3<F64> fails BadIndex {
  claim never panics
  claim succeeds == (0 <= index < @count())

  @codec.decode_lossy(@code_at(index))
}

// Decodes every item. If the bytes came from a stranger, check `count()` first.
pub fn DirectionPack.values(self) -> List<Vec3<F64>> {
  claim result.size == @count()
  claim every index, value in result { identical(value, @value_at(index)) }

  List.filled_by(@count(), index => @codec.decode_lossy(@codes.written_at(index)))
}

pub spec fn header_for(codec: DirectionCodec, count: Int) -> [u8] {
  require count >= 0

  [u8(1)] + encoding(codec.bits()) + encoding(count)
}

// The bytes have this header, and then room for that many codes, whatever those are.
pub spec fn is_laid_out(bytes: [u8], codec: DirectionCodec, count: Int) -> Bool {
  require count >= 0

  header = header_for(codec, count)
  bytes.starts_with(header) and is_filled_out(bytes[header.size..], count * codec.bits())
}

pub spec fn is_pack_of(bytes: [u8], codec: DirectionCodec, directions: [Vec3<F64>]) -> Bool {
  start = header_for(codec, directions.size).size
  is_laid_out(bytes, codec, directions.size) and every index, direction in directions {
    codec.encode(direction) returns code and code_in(bytes[start..], index, codec.bits()) == code
  }
}

pub spec fn keeps_tolerance(bits: Int, directions: [Vec3<F64>], radians: F64) -> Bool {
  DirectionCodec.with_bits(bits) returns codec
    and is_within(directions, radians, direction => codec.error(direction))
}

// What's packed opens with the same codec and count, and each item is what it would be alone.
pub proof fn directions_survive(bytes: [u8], codec: DirectionCodec, directions: [Vec3<F64>]) {
  require is_pack_of(bytes, codec, directions)

  claim DirectionPack.open(bytes) succeeds

  spec pack = DirectionPack.open(bytes)
  claim pack.codec() == codec and pack.count() == directions.size
  claim every index, direction in directions {
    pack.code_at(index) == codec.encode(direction)
      and identical(pack.value_at(index), codec.decode(codec.encode(direction)))
  }
}

// Bytes that open are the pack of any directions that get their codes.
pub proof fn bytes_survive(bytes: [u8], again: [u8], directions: [Vec3<F64>]) {
  require DirectionPack.open(bytes) returns pack
    and is_pack_of(again, pack.codec(), directions)
    and pack.count() == directions.size
    and every index, direction in directions {
      pack.codec().encode(direction) == pack.code_at(index)
    }

  claim again == bytes

  spec opened = DirectionPack.open(bytes)
  spec body = again[header_for(opened.codec, opened.count()).size..]
  same_codes_same_bytes(body, opened.codes.bytes, opened.count(), opened.codec.bits())
}

fn header_of(codec: DirectionCodec, count: Size) -> List<u8> {
  claim result == header_for(codec, count)

  [PackKind.directions.byte] + write_number(codec.bits()) + write_number(count)
}
