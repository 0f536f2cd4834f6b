// Packs many lists of proportions into bytes, and opens them again.
//
// This differs from directions.stet in that the header has the parts and the total in place of a
// width, the smallest budget depends on the parts, and a pack forgets that small weights were kept.

must only panic explicitly

part specs/proportions

import ../codecs/budget { bits_for }
import ../codecs/problems { BadItem, BadSetup }
import ../codecs/proportion { ProportionCodec }
import ../codecs/scaling { are_weights }
import ../grids/counting { Parts }
import ../grids/simplex { same_code_same_shares }
import ./codes { Codes, code_in, encode_all, same_codes_same_bytes, write_codes }
import ./header { encodings, read_header, write_header }
import ./problems as pack_problems { BadIndex, BadPack }
import ./specs/layout { holds_items, is_laid_out }
import ./tolerance { is_within, smallest_budget }

// An opened pack. It keeps a copy of the bytes, and decodes an item when that's asked for.
pub type ProportionPack { codec: ProportionCodec, codes: Codes }
  claim @codes.code_count == @codec.code_count()

// Returns the bytes of a pack, in which each list has the code that `encode` gives it.
pub fn ProportionPack.write(codec: ProportionCodec, lists: [List<F64>]) -> List<u8> fails BadItem {
  claim succeeds == every weights in lists { codec.accepts(weights) }
  claim if succeeds { is_pack_of(result, codec, lists) }
  claim if fails BadItem { index, .. } {
    index == lists.find_where(weights => not codec.accepts(weights))
  }

  codes = encode_all(lists, weights => codec.encode(weights))
  write_header(:proportions, [codec.parts(), codec.total(), codes.size])
    + write_codes(codes, codec.bits())
}

// Packs with the smallest budget at which a report on these lists is within a fraction of the
// whole.
pub fn ProportionPack.write_within(parts: Int, lists: [List<F64>], fraction: F64) -> List<u8>
    fails BadItem | BadSetup {
  claim succeeds == any bits in 0..=64 { keeps_tolerance(parts, bits, lists, fraction) }
  claim if succeeds {
    any bits in 0..=64 {
      keeps_tolerance(parts, bits, lists, fraction)
        and is_pack_of(result, ProportionCodec.with_bits(parts, bits), lists)
        and every fewer in 0..bits { not keeps_tolerance(parts, fewer, lists, fraction) }
    }
  }

  part_count = Parts.of(parts) else fail BadSetup.bad_part_count
  bits = smallest_budget(
    lists,
    fraction,
    bits_for(u64(part_count)),
    budget => ProportionCodec.with_bits(parts, budget),
    (codec, weights) => codec.error(weights),
  )
  ProportionPack.write(ProportionCodec.with_bits(parts, bits), lists)
}

// Opens bytes that `write` could have written, and refuses any others.
pub fn ProportionPack.open(bytes: [u8]) -> ProportionPack fails BadPack {
  claim never panics
  claim terminates
  claim if succeeds { not result.codec().keeps_small_weights() }

  pack = ProportionPack.open_lossy(bytes)
  pack.codes.refuse_spares()
  pack
}

// The same as `open`, but a spare code wraps around to one that's in use.
pub fn ProportionPack.open_lossy(bytes: [u8]) -> ProportionPack fails BadPack {
  claim never panics
  claim terminates
  claim if succeeds { not result.codec().keeps_small_weights() }
  claim if succeeds {
    bytes == specified_header(result.codec, result.count()) + result.codes.bytes
  }

  claim every codec: ProportionCodec, count: Size {
    if is_laid_out(bytes, specified_header(codec, count), count, codec.bits()) {
      succeeds and same_parts_and_total(result.codec, codec) and result.count() == count
    }
  }

  ([parts, total, count], body) = read_header<3>(bytes, :proportions)
  codec = ProportionCodec.with_total(parts, total) catch _ { fail :bad_header }
  ProportionPack { codec, codes: Codes.open(body, count, codec.code_count()) }
}

// The codec is borrowed, since it may hold a large table. It never keeps small weights, since the
// bytes don't record that choice.
pub fn ProportionPack.codec(self) -> read ProportionCodec { @codec }

pub fn ProportionPack.count(self) -> Size { @codes.count }

pub fn ProportionPack.code_at(self, index: Int) -> u64 fails BadIndex { @codes.get(index) }

// Returns a share for each part. If the bytes came from a stranger, check `codec().parts()` first.
pub fn ProportionPack.value_at(self, index: Int) -> List<Int> fails BadIndex {
  claim never panics
  claim succeeds == (0 <= index < @count())

  @codec.decode_lossy(@code_at(index))
}

// Decodes every item. A few bytes can stand for 2^56 items, or for one with 2^56 parts. So if they
// came from a stranger, check `count()` and `codec().parts()` first.
pub fn ProportionPack.values(self) -> List<List<Int>> {
  claim result.size == @count()
  claim every index, value in result { value == @value_at(index) }

  List.filled_by(@count(), index => @codec.decode_lossy(@codes.written_at(index)))
}
