// Packs many lists of proportions into bytes, and opens them again.

must only panic explicitly

import ../codecs/budget { bits_for }
import ../codecs/problems { BadItem, BadSetup }
import ../codecs/proportion { ProportionCodec }
import ../grids/counting { Parts }
import ./codes { Codes, encode_all, write_codes }
import ./header { PackKind, read_number, skip_kind, write_number }
import ./problems as pack_problems { BadIndex, BadPack }
import ./tolerance { smallest_codec }

// An opened pack. It keeps a copy of the bytes, and decodes an item when that's asked for.
pub type ProportionPack { codec: ProportionCodec, codes: Codes }

// Returns the bytes of a pack, in which each list has the code that `encode` gives it.
pub fn ProportionPack.write(codec: ProportionCodec, lists: [List<F64>]) -> List<u8> fails BadItem {
  codes = encode_all(lists, weights => codec.encode(weights))
  header_of(codec, codes.size) + write_codes(codes, codec.bits())
}

// Packs with the smallest budget at which a report on these lists is within a fraction of the
// whole.
pub fn ProportionPack.write_within(parts: Int, lists: [List<F64>], fraction: F64) -> List<u8>
    fails BadItem | BadSetup {
  part_count = Parts.of(parts) else fail BadSetup.bad_part_count
  codec = smallest_codec(
    lists,
    fraction,
    bits_for(u64(part_count)),
    bits => ProportionCodec.with_bits(parts, bits),
    (candidate, weights) => candidate.error(weights),
  )

  ProportionPack.write(codec, lists)
}

// Opens bytes that `write` could have written, and refuses any others.
pub fn ProportionPack.open(bytes: [u8]) -> ProportionPack fails BadPack {
  pack = ProportionPack.open_lossy(bytes)
  pack.codes.refuse_spares()
  pack
}

// The same as `open`, but a spare code wraps around to one that's in use.
pub fn ProportionPack.open_lossy(bytes: [u8]) -> ProportionPack fails BadPack {
  (parts, after_parts) = read_number(skip_kind(bytes, :proportions))
  (total, after_total) = read_number(after_parts)
  (count, _) = read_number(after_total)
  codec = ProportionCodec.with_total(parts, total) catch _ { fail :bad_header }

  // This refuses a padded number.
  body = bytes.strip_prefix(header_of(codec, count)) else fail :bad_header
  codes = Codes.open(body, count, codec.code_count())
  ProportionPack { codec, codes }
}

// The codec is borrowed, since it may hold a large table.
pub fn ProportionPack.codec(self) -> read ProportionCodec { @codec }

pub fn ProportionPack.count(self) -> Size { @codes.count }

pub fn ProportionPack.code_at(self, index: Int) -> u64 fails BadIndex { @codes.get(index) }

// Returns a share for each part. If the bytes came from a stranger, check `codec().parts()` first.
pub fn ProportionPack.value_at(self, index: Int) -> List<Int> fails BadIndex {
  @codec.decode_lossy(@code_at(index))
}

// Decodes every item. A few bytes can stand for 2^56 items, or for one with 2^56 parts. So if they
// came from a stranger, check `count()` and `codec().parts()` first.
pub fn ProportionPack.values(self) -> List<List<Int>> {
  List.filled_by(@count(), index => @codec.decode_lossy(@codes.written_at(index)))
}

fn header_of(codec: ProportionCodec, count: Size) -> List<u8> {
  [PackKind.proportions.byte]
    + write_number(codec.parts())
    + write_number(codec.total())
    + write_number(count)
}
