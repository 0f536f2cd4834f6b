// Packs a list of directions into bytes, and opens it again.
//
// All three kinds of pack leave their work to header.stet, codes.stet and tolerance.stet. Only the
// public calls and their claims are written out for each kind. One generic pack would rename the
// calls' parameters, which callers can pass by name, and wrappers around it would each have to
// repeat these claims or lose them.

must only panic explicitly

part specs/directions

import vectors { Vec3 }
import ../codecs/direction { DirectionCodec, bits_rebuild_the_codec, is_direction }
import ../codecs/problems { BadItem, BadSetup }
import ./codes { Codes, encode_all, same_codes_same_bytes, write_codes }
import ./header { encodings, read_header, write_header }
import ./problems as pack_problems { BadIndex, BadPack }
import ./specs/layout { holds_items, is_laid_out }
import ./tolerance { is_within, smallest_budget }

// An opened pack. It keeps a copy of the bytes, and decodes an item when that's asked for.
pub type DirectionPack { codec: DirectionCodec, codes: Codes }
  claim @codes.code_count == @codec.code_count()

// Returns the bytes of a pack, in which each direction has the code that `encode` gives it.
pub fn DirectionPack.write(codec: DirectionCodec, directions: [Vec3<F64>]) -> List<u8>
    fails BadItem {
  claim succeeds == every direction in directions { is_direction(direction) }
  claim if succeeds { is_pack_of(result, codec, directions) }
  claim if fails BadItem { index, .. } {
    index == directions.find_where(direction => not is_direction(direction))
  }

  codes = encode_all(directions, direction => codec.encode(direction))
  write_header(:directions, [codec.bits(), codes.size]) + write_codes(codes, codec.bits())
}

// Packs with the smallest budget at which a report on these directions is within an angle.
pub fn DirectionPack.write_within(directions: [Vec3<F64>], radians: F64) -> List<u8>
    fails BadItem | BadSetup {
  claim succeeds == any bits in 3..=64 { keeps_tolerance(bits, directions, radians) }
  claim if succeeds {
    any bits in 3..=64 {
      is_pack_of(result, DirectionCodec.with_bits(bits), directions)
        and keeps_tolerance(bits, directions, radians)
        and every fewer in 3..bits { not keeps_tolerance(fewer, directions, radians) }
    }
  }

  bits = smallest_budget(
    directions,
    radians,
    3,
    budget => DirectionCodec.with_bits(budget),
    (codec, direction) => codec.error(direction),
  )
  DirectionPack.write(DirectionCodec.with_bits(bits), directions)
}

// Opens bytes that `write` could have written, and refuses any others.
pub fn DirectionPack.open(bytes: [u8]) -> DirectionPack fails BadPack {
  claim never panics
  claim terminates

  pack = DirectionPack.open_lossy(bytes)
  pack.codes.refuse_spares()
  pack
}

// The same as `open`, but a spare code wraps around to one that's in use.
pub fn DirectionPack.open_lossy(bytes: [u8]) -> DirectionPack fails BadPack {
  claim never panics
  claim terminates
  claim if succeeds {
    bytes == specified_header(result.codec, result.count()) + result.codes.bytes
  }

  claim every codec: DirectionCodec, count: Size {
    if is_laid_out(bytes, specified_header(codec, count), count, codec.bits()) {
      succeeds and result.codec == codec and result.count() == count
    }
  } by {
    bits_rebuild_the_codec(codec)
  }

  ([width, count], body) = read_header<2>(bytes, :directions)
  codec = DirectionCodec.with_bits(width) catch _ { fail :bad_header }

  // Several budgets can give one codec, and only its own width is ever written.
  if codec.bits() != width { fail :bad_header }
  DirectionPack { codec, codes: Codes.open(body, count, codec.code_count()) }
}

pub fn DirectionPack.codec(self) -> DirectionCodec { @codec }

pub fn DirectionPack.count(self) -> Size { @codes.count }

pub fn DirectionPack.code_at(self, index: Int) -> u64 fails BadIndex { @codes.get(index) }

pub fn DirectionPack.value_at(self, index: Int) -> Vec3<F64> fails BadIndex {
  claim never panics
  claim succeeds == (0 <= index < @count())

  @codec.decode_lossy(@code_at(index))
}

// Decodes every item. If the bytes came from a stranger, check `count()` first.
pub fn DirectionPack.values(self) -> List<Vec3<F64>> {
  claim result.size == @count()
  claim every index, value in result { identical(value, @value_at(index)) }

  List.filled_by(@count(), index => @codec.decode_lossy(@codes.written_at(index)))
}
