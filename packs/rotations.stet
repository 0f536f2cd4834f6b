// Packs a list of rotations into bytes, and opens it again.
//
// This differs from directions.stet only in its codec, its kind and its smallest budget.

must only panic explicitly

part specs/rotations

import extra/space { Quat }
import ../codecs/problems { BadItem, BadSetup }
import ../codecs/rotation { RotationCodec, bits_rebuild_the_codec, is_rotation }
import ./codes { Codes, encode_all, same_codes_same_bytes, write_codes }
import ./header { encodings, read_header, write_header }
import ./problems as pack_problems { BadIndex, BadPack }
import ./specs/layout { holds_items, is_laid_out }
import ./tolerance { is_within, smallest_budget }

// An opened pack. It keeps a copy of the bytes, and decodes an item when that's asked for.
pub type RotationPack { codec: RotationCodec, codes: Codes }
  claim @codes.code_count == @codec.code_count()

// Returns the bytes of a pack, in which each rotation has the code that `encode` gives it.
pub fn RotationPack.write(codec: RotationCodec, rotations: [Quat<F64>]) -> List<u8> fails BadItem {
  claim succeeds == every rotation in rotations { is_rotation(rotation) }
  claim if succeeds { is_pack_of(result, codec, rotations) }
  claim if fails BadItem { index, .. } {
    index == rotations.find_where(rotation => not is_rotation(rotation))
  }

  codes = encode_all(rotations, rotation => codec.encode(rotation))
  write_header(:rotations, [codec.bits(), codes.size]) + write_codes(codes, codec.bits())
}

// Packs with the smallest budget at which a report on these rotations is within an angle.
pub fn RotationPack.write_within(rotations: [Quat<F64>], radians: F64) -> List<u8>
    fails BadItem | BadSetup {
  claim succeeds == any bits in 6..=64 { keeps_tolerance(bits, rotations, radians) }
  claim if succeeds {
    any bits in 6..=64 {
      is_pack_of(result, RotationCodec.with_bits(bits), rotations)
        and keeps_tolerance(bits, rotations, radians)
        and every fewer in 6..bits { not keeps_tolerance(fewer, rotations, radians) }
    }
  }

  bits = smallest_budget(
    rotations,
    radians,
    6,
    budget => RotationCodec.with_bits(budget),
    (codec, rotation) => codec.error(rotation),
  )
  RotationPack.write(RotationCodec.with_bits(bits), rotations)
}

// Opens bytes that `write` could have written, and refuses any others.
pub fn RotationPack.open(bytes: [u8]) -> RotationPack fails BadPack {
  claim never panics
  claim terminates

  pack = RotationPack.open_lossy(bytes)
  pack.codes.refuse_spares()
  pack
}

// The same as `open`, but a spare code wraps around to one that's in use.
pub fn RotationPack.open_lossy(bytes: [u8]) -> RotationPack fails BadPack {
  claim never panics
  claim terminates
  claim if succeeds {
    bytes == specified_header(result.codec, result.count()) + result.codes.bytes
  }

  claim every codec: RotationCodec, count: Size {
    if is_laid_out(bytes, specified_header(codec, count), count, codec.bits()) {
      succeeds and result.codec == codec and result.count() == count
    }
  } by {
    bits_rebuild_the_codec(codec)
  }

  ([width, count], body) = read_header<2>(bytes, :rotations)
  codec = RotationCodec.with_bits(width) catch _ { fail :bad_header }

  // Several budgets can give one codec, and only its own width is ever written.
  if codec.bits() != width { fail :bad_header }
  RotationPack { codec, codes: Codes.open(body, count, codec.code_count()) }
}

pub fn RotationPack.codec(self) -> RotationCodec { @codec }

pub fn RotationPack.count(self) -> Size { @codes.count }

pub fn RotationPack.code_at(self, index: Int) -> u64 fails BadIndex { @codes.get(index) }

pub fn RotationPack.value_at(self, index: Int) -> Quat<F64> fails BadIndex {
  claim never panics
  claim succeeds == (0 <= index < @count())

  @codec.decode_lossy(@code_at(index))
}

// Decodes every item. If the bytes came from a stranger, check `count()` first.
pub fn RotationPack.values(self) -> List<Quat<F64>> {
  claim result.size == @count()
  claim every index, value in result { identical(value, @value_at(index)) }

  List.filled_by(@count(), index => @codec.decode_lossy(@codes.written_at(index)))
}
