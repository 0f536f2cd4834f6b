// Packs a list of rotations into bytes, and opens it again.
//
// This differs from directions.stet only in its codec, its kind and its smallest budget.

must only panic explicitly

import extra/space { Quat }
import ../codecs/problems { BadItem, BadSetup }
import ../codecs/rotation { RotationCodec, bits_rebuild_the_codec, is_rotation }
import ./codes { Codes, encode_all, same_codes_same_bytes, write_codes }
import ./header { encodings, read_header, write_header }
import ./layout { holds_items, is_laid_out }
import ./problems as pack_problems { BadIndex, BadPack }
import ./tolerance { is_within, smallest_budget }

// An opened pack. It keeps a copy of the bytes, and decodes an item when that's asked for.
pub type RotationPack { codec: RotationCodec, codes: Codes }
  claim @codes.code_count == @codec.code_count()

// Returns the bytes of a pack, in which each rotation has the code that `encode` gives it.
pub fn RotationPack.write(codec: RotationCodec, rotations: [Quat<F64>]) -> List<u8> fails BadItem {
  claim succeeds == every rotation in rotations { is_rotation(rotation) }
  claim if succeeds { is_pack_of(result, codec, rotations) }
  claim if fails BadItem { index, .. } {
    index == rotations.find_where(rotation => not is_rotation(rotation))
  }

  codes = encode_all(rotations, rotation => codec.encode(rotation))
  write_header(:rotations, [codec.bits(), codes.size]) + write_codes(codes, codec.bits())
}

// Packs with the smallest budget at which a report on these rotations is within an angle.
pub fn RotationPack.write_within(rotations: [Quat<F64>], radians: F64) -> List<u8>
    fails BadItem | BadSetup {
  claim succeeds == any bits in 6..=64 { keeps_tolerance(bits, rotations, radians) }
  claim if succeeds {
    any bits in 6..=64 {
      is_pack_of(result, RotationCodec.with_bits(bits), rotations)
        and keeps_tolerance(bits, rotations, radians)
        and every fewer in 6..bits { not keeps_tolerance(fewer, rotations, radians) }
    }
  }

  bits = smallest_budget(
    rotations,
    radians,
    6,
    budget => RotationCodec.with_bits(budget),
    (codec, rotation) => codec.error(rotation),
  )
  RotationPack.write(RotationCodec.with_bits(bits), rotations)
}

// Opens bytes that `write` could have written, and refuses any others.
pub fn RotationPack.open(bytes: [u8]) -> RotationPack fails BadPack {
  claim never panics
  claim terminates

  pack = RotationPack.open_lossy(bytes)
  pack.codes.refuse_spares()
  pack
}

// The same as `open`, but a spare code wraps around to one that's in use.
pub fn RotationPack.open_lossy(bytes: [u8]) -> RotationPack fails BadPack {
  claim never panics
  claim terminates
  claim if succeeds {
    bytes == specified_header(result.codec, result.count()) + result.codes.bytes
  }

  claim every codec: RotationCodec, count: Size {
    if is_laid_out(bytes, specified_header(codec, count), count, codec.bits()) {
      succeeds and result.codec == codec and result.count() == count
    }
  } by {
    bits_rebuild_the_codec(codec)
  }

  ([width, count], body) = read_header<2>(bytes, :rotations)
  codec = RotationCodec.with_bits(width) catch _ { fail :bad_header }

  // Several budgets can give one codec, and only its own width is ever written.
  if codec.bits() != width { fail :bad_header }
  RotationPack { codec, codes: Codes.open(body, count, codec.code_count()) }
}

pub fn RotationPack.codec(self) -> RotationCodec { @codec }

pub fn RotationPack.count(self) -> Size { @codes.count }

pub fn RotationPack.code_at(self, index: Int) -> u64 fails BadIndex { @codes.get(index) }

pub fn RotationPack.value_at(self, index: Int) -> Quat<F64> fails BadIndex {
  claim never panics
  claim succeeds == (0 <= index < @count())

  @codec.decode_lossy(@code_at(index))
}

// Decodes every item. If the bytes came from a stranger, check `count()` first.
pub fn RotationPack.values(self) -> List<Quat<F64>> {
  claim result.size == @count()
  claim every index, value in result { identical(value, @value_at(index)) }

  List.filled_by(@count(), index => @codec.decode_lossy(@codes.written_at(index)))
}

pub spec fn specified_header(codec: RotationCodec, count: Int) -> [u8] {
  require count >= 0

  [u8(2)] + encodings([codec.bits(), count])
}

pub spec fn is_pack_of(bytes: [u8], codec: RotationCodec, rotations: [Quat<F64>]) -> Bool {
  header = specified_header(codec, rotations.size)
  holds_items(bytes, header, rotations, codec.bits(), rotation => codec.encode(rotation))
}

pub spec fn keeps_tolerance(bits: Int, rotations: [Quat<F64>], radians: F64) -> Bool {
  RotationCodec.with_bits(bits) returns codec
    and is_within(rotations, radians, rotation => codec.error(rotation))
}

// What's packed opens with the same codec and count, and each item is what it would be alone.
pub proof fn rotations_survive(bytes: [u8], codec: RotationCodec, rotations: [Quat<F64>]) {
  require is_pack_of(bytes, codec, rotations)

  claim RotationPack.open(bytes) succeeds

  spec pack = RotationPack.open(bytes)
  claim pack.codec() == codec and pack.count() == rotations.size
  claim every index, rotation in rotations {
    pack.code_at(index) == codec.encode(rotation)
      and identical(pack.value_at(index), codec.decode(codec.encode(rotation)))
  }
}

// Bytes that open are the pack of any rotations that get their codes.
pub proof fn bytes_survive(bytes: [u8], again: [u8], rotations: [Quat<F64>]) {
  require RotationPack.open(bytes) returns pack
    and is_pack_of(again, pack.codec(), rotations)
    and pack.count() == rotations.size
    and every index, rotation in rotations { pack.codec().encode(rotation) == pack.code_at(index) }

  claim again == bytes

  spec opened = RotationPack.open(bytes)
  spec body = again[specified_header(opened.codec, opened.count()).size..]
  same_codes_same_bytes(body, opened.codes.bytes, opened.count(), opened.codec.bits())
}
