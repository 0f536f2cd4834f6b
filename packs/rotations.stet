// Packs a list of rotations into bytes, and opens it again.

must only panic explicitly

import extra/space { Quat }
import ../codecs/problems { BadItem, BadSetup }
import ../codecs/rotation { RotationCodec }
import ./codes { Codes, encode_all, write_codes }
import ./header { PackKind, read_number, skip_kind, write_number }
import ./problems as pack_problems { BadIndex, BadPack }
import ./tolerance { smallest_codec }

// An opened pack. It keeps a copy of the bytes, and decodes an item when that's asked for.
pub type RotationPack { codec: RotationCodec, codes: Codes }

// Returns the bytes of a pack, in which each rotation has the code that `encode` gives it.
pub fn RotationPack.write(codec: RotationCodec, rotations: [Quat<F64>]) -> List<u8> fails BadItem {
  codes = encode_all(rotations, rotation => codec.encode(rotation))
  header_of(codec, codes.size) + write_codes(codes, codec.bits())
}

// Packs with the smallest budget at which a report on these rotations is within an angle.
pub fn RotationPack.write_within(rotations: [Quat<F64>], radians: F64) -> List<u8>
    fails BadItem | BadSetup {
  codec = smallest_codec(rotations, radians, 6, RotationCodec.with_bits, RotationCodec.error)
  RotationPack.write(codec, rotations)
}

// Opens bytes that `write` could have written, and refuses any others.
pub fn RotationPack.open(bytes: [u8]) -> RotationPack fails BadPack {
  pack = RotationPack.open_lossy(bytes)
  pack.codes.refuse_spares()
  pack
}

// The same as `open`, but a spare code wraps around to one that's in use.
pub fn RotationPack.open_lossy(bytes: [u8]) -> RotationPack fails BadPack {
  (width, rest) = read_number(skip_kind(bytes, :rotations))
  (count, _) = read_number(rest)
  codec = RotationCodec.with_bits(width) catch _ { fail :bad_header }

  // This refuses a padded number, and a budget that isn't its codec's width.
  body = bytes.strip_prefix(header_of(codec, count)) else fail :bad_header
  RotationPack { codec, codes: Codes.open(body, count, codec.code_count()) }
}

pub fn RotationPack.codec(self) -> RotationCodec { @codec }

pub fn RotationPack.count(self) -> Size { @codes.count }

pub fn RotationPack.code_at(self, index: Int) -> u64 fails BadIndex { @codes.get(index) }

pub fn RotationPack.value_at(self, index: Int) -> Quat<F64> fails BadIndex {
  @codec.decode_lossy(@code_at(index))
}

// Decodes every item. If the bytes came from a stranger, check `count()` first.
pub fn RotationPack.values(self) -> List<Quat<F64>> {
  List.filled_by(@count(), index => @codec.decode_lossy(@codes.written_at(index)))
}

fn header_of(codec: RotationCodec, count: Size) -> List<u8> {
  [PackKind.rotations.byte] + write_number(codec.bits()) + write_number(count)
}
