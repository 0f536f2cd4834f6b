// Packs many lists of proportions into bytes, and opens them again.
//
// This differs from directions.stet in that the header has the parts and the total in place of a
// width, the smallest budget depends on the parts, and a pack forgets that small weights were kept.

must only panic explicitly

import ../codecs/budget { Bits, bits_for }
import ../codecs/problems { BadItem, BadSetup }
import ../codecs/proportion { ProportionCodec }
import ../codecs/scaling { are_weights }
import ../grids/counting { Parts }
import ../grids/simplex { same_code_same_shares }
import ./codes { Codes, code_in, encode_all, same_codes_same_bytes, write_codes }
import ./header { encodings, read_header, write_header }
import ./layout { holds_items, is_laid_out }
import ./problems as pack_problems { BadIndex, BadPack }
import ./tolerance { is_within, smallest_budget }

// An opened pack. It keeps a copy of the bytes, and decodes an item when that's asked for.
pub type ProportionPack { codec: ProportionCodec, codes: Codes }
  claim @codes.code_count == @codec.code_count()

// Returns the bytes of a pack, in which each list has the code that `encode` gives it.
pub fn ProportionPack.write(codec: ProportionCodec, lists: [List<F64>]) -> List<u8> fails BadItem {
  claim succeeds == every weights in lists { codec.accepts(weights) }
  claim if succeeds { is_pack_of(result, codec, lists) }
  claim if fails BadItem { index, .. } {
    index == lists.find_where(weights => not codec.accepts(weights))
  }

  codes = encode_all(lists, weights => codec.encode(weights))
  write_header(:proportions, [codec.parts(), codec.total(), codes.size])
    + write_codes(codes, codec.bits())
}

// Packs with the smallest budget at which a report on these lists is within a fraction of the
// whole.
pub fn ProportionPack.write_within(parts: Int, lists: [List<F64>], fraction: F64) -> List<u8>
    fails BadItem | BadSetup {
  claim succeeds == any bits in 0..=64 { keeps_tolerance(parts, bits, lists, fraction) }
  claim if succeeds {
    any bits in 0..=64 {
      keeps_tolerance(parts, bits, lists, fraction)
        and is_pack_of(result, ProportionCodec.with_bits(parts, bits), lists)
        and every fewer in 0..bits { not keeps_tolerance(parts, fewer, lists, fraction) }
    }
  }

  part_count = Parts.of(parts) else fail BadSetup.bad_part_count
  bits = smallest_budget(
    lists,
    fraction,
    bits_for(u64(part_count)),
    budget => ProportionCodec.with_bits(parts, budget),
    (codec, weights) => codec.error(weights),
  )
  ProportionPack.write(ProportionCodec.with_bits(parts, bits), lists)
}

// Opens bytes that `write` could have written, and refuses any others.
pub fn ProportionPack.open(bytes: [u8]) -> ProportionPack fails BadPack {
  claim never panics
  claim terminates
  claim if succeeds { not result.codec().keeps_small_weights() }

  pack = ProportionPack.open_lossy(bytes)
  pack.codes.refuse_spares()
  pack
}

// The same as `open`, but a spare code wraps around to one that's in use.
pub fn ProportionPack.open_lossy(bytes: [u8]) -> ProportionPack fails BadPack {
  claim never panics
  claim terminates
  claim if succeeds { not result.codec().keeps_small_weights() }
  claim if succeeds {
    bytes == specified_header(result.codec, result.count()) + result.codes.bytes
  }

  claim every codec: ProportionCodec, count: Size {
    if is_laid_out(bytes, specified_header(codec, count), count, codec.bits()) {
      succeeds and is_same(result.codec, codec) and result.count() == count
    }
  }

  ([parts, total, count], body) = read_header<3>(bytes, :proportions)
  codec = ProportionCodec.with_total(parts, total) catch _ { fail :bad_header }
  ProportionPack { codec, codes: Codes.open(body, count, codec.code_count()) }
}

// The codec is borrowed, since it may hold a large table. It never keeps small weights, since the
// bytes don't record that choice.
pub fn ProportionPack.codec(self) -> read ProportionCodec { @codec }

pub fn ProportionPack.count(self) -> Size { @codes.count }

pub fn ProportionPack.code_at(self, index: Int) -> u64 fails BadIndex { @codes.get(index) }

// Returns a share for each part. If the bytes came from a stranger, check `codec().parts()` first.
pub fn ProportionPack.value_at(self, index: Int) -> List<Int> fails BadIndex {
  claim never panics
  claim succeeds == (0 <= index < @count())

  @codec.decode_lossy(@code_at(index))
}

// Decodes every item. A few bytes can stand for 2^56 items, or for one with 2^56 parts. So if they
// came from a stranger, check `count()` and `codec().parts()` first.
pub fn ProportionPack.values(self) -> List<List<Int>> {
  claim result.size == @count()
  claim every index, value in result { value == @value_at(index) }

  List.filled_by(@count(), index => @codec.decode_lossy(@codes.written_at(index)))
}

pub spec fn is_same(a: ProportionCodec, b: ProportionCodec) -> Bool {
  a.parts() == b.parts() and a.total() == b.total()
}

pub spec fn specified_header(codec: ProportionCodec, count: Int) -> [u8] {
  require count >= 0

  [u8(3)] + encodings([codec.parts(), codec.total(), count])
}

pub spec fn is_pack_of(bytes: [u8], codec: ProportionCodec, lists: [List<F64>]) -> Bool {
  header = specified_header(codec, lists.size)
  lists.size <= 1 << 56
    and holds_items(bytes, header, lists, codec.bits(), weights => codec.encode(weights))
    and every index in 0..lists.size {
      code_in(bytes[header.size..], index, codec.bits()) < codec.code_count()
    }
}

pub spec fn are_all_weights(parts: Int, lists: [List<F64>]) -> Bool {
  every weights in lists { weights.size == parts and are_weights(weights) }
}

pub spec fn keeps_tolerance(parts: Int, bits: Int, lists: [List<F64>], fraction: F64) -> Bool {
  1 <= parts <= 1 << 56
    and 0 <= bits <= 64
    and parts <= 1 << bits
    and are_all_weights(parts, lists)
    and ProportionCodec.with_bits(parts, bits) returns codec
    and is_within(lists, fraction, weights => codec.error(weights))
}

// What's packed opens with the same codec and count, and each item is what it would be alone.
pub proof fn lists_survive(bytes: [u8], codec: ProportionCodec, lists: [List<F64>]) {
  require is_pack_of(bytes, codec, lists)

  claim ProportionPack.open(bytes) succeeds

  spec pack = ProportionPack.open(bytes)
  claim is_same(pack.codec(), codec) and pack.count() == lists.size
  claim every index, weights in lists {
    pack.code_at(index) == codec.encode(weights)
      and pack.value_at(index) == codec.decode(codec.encode(weights))
  } by {
    same_code_same_shares(
      pack.value_at(index),
      codec.decode(codec.encode(weights)),
      codec.total(),
      codec.parts(),
    )
  }
}

// Bytes that open are the pack of any lists that get their codes.
pub proof fn bytes_survive(bytes: [u8], again: [u8], lists: [List<F64>]) {
  require ProportionPack.open(bytes) returns pack
    and is_pack_of(again, pack.codec(), lists)
    and pack.count() == lists.size
    and every index, weights in lists { pack.codec().encode(weights) == pack.code_at(index) }

  claim again == bytes

  spec opened = ProportionPack.open(bytes)
  spec body = again[specified_header(opened.codec, opened.count()).size..]
  same_codes_same_bytes(body, opened.codes.bytes, opened.count(), opened.codec.bits())
}
