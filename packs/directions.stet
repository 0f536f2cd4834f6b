// Packs a list of directions into bytes, and opens it again.

must only panic explicitly

import vectors { Vec3 }
import ../codecs/direction { DirectionCodec }
import ../codecs/problems { BadItem, BadSetup }
import ./codes { Codes, encode_all, write_codes }
import ./header { PackKind, read_number, skip_kind, write_number }
import ./problems as pack_problems { BadIndex, BadPack }
import ./tolerance { smallest_codec }

// An opened pack. It keeps a copy of the bytes, and decodes an item when that's asked for.
pub type DirectionPack { codec: DirectionCodec, codes: Codes }

// Returns the bytes of a pack, in which each direction has the code that `encode` gives it.
pub fn DirectionPack.write(codec: DirectionCodec, directions: [Vec3<F64>]) -> List<u8>
    fails BadItem {
  codes = encode_all(directions, direction => codec.encode(direction))
  header_of(codec, codes.size) + write_codes(codes, codec.bits())
}

// Packs with the smallest budget at which a report on these directions is within an angle.
pub fn DirectionPack.write_within(directions: [Vec3<F64>], radians: F64) -> List<u8>
    fails BadItem | BadSetup {
  codec = smallest_codec(directions, radians, 3, DirectionCodec.with_bits, DirectionCodec.error)
  DirectionPack.write(codec, directions)
}

// Opens bytes that `write` could have written, and refuses any others.
pub fn DirectionPack.open(bytes: [u8]) -> DirectionPack fails BadPack {
  pack = DirectionPack.open_lossy(bytes)
  pack.codes.refuse_spares()
  pack
}

// The same as `open`, but a spare code wraps around to one that's in use.
pub fn DirectionPack.open_lossy(bytes: [u8]) -> DirectionPack fails BadPack {
  (width, rest) = read_number(skip_kind(bytes, :directions))
  (count, _) = read_number(rest)
  codec = DirectionCodec.with_bits(width) catch _ { fail :bad_header }

  // This refuses a padded number, and a budget that isn't its codec's width.
  body = bytes.strip_prefix(header_of(codec, count)) else fail :bad_header
  DirectionPack { codec, codes: Codes.open(body, count, codec.code_count()) }
}

pub fn DirectionPack.codec(self) -> DirectionCodec { @codec }

pub fn DirectionPack.count(self) -> Size { @codes.count }

pub fn DirectionPack.code_at(self, index: Int) -> u64 fails BadIndex { @codes.get(index) }

pub fn DirectionPack.value_at(self, index: Int) -> Vec3<F64> fails BadIndex {
  @codec.decode_lossy(@code_at(index))
}

// Decodes every item. If the bytes came from a stranger, check `count()` first.
pub fn DirectionPack.values(self) -> List<Vec3<F64>> {
  List.filled_by(@count(), index => @codec.decode_lossy(@codes.written_at(index)))
}

fn header_of(codec: DirectionCodec, count: Size) -> List<u8> {
  [PackKind.directions.byte] + write_number(codec.bits()) + write_number(count)
}
