// The terms that the claims in proportions.stet use, and the rules about several of its calls.

part of proportions

// Such codecs decode alike. They may differ in whether they keep small weights, since a pack
// doesn't record that.
pub spec fn same_parts_and_total(a: ProportionCodec, b: ProportionCodec) -> Bool {
  a.parts() == b.parts() and a.total() == b.total()
}

pub spec fn specified_header(codec: ProportionCodec, count: Int) -> [u8] {
  require count >= 0

  [u8(3)] + encodings([codec.parts(), codec.total(), count])
}

pub spec fn is_pack_of(bytes: [u8], codec: ProportionCodec, lists: [List<F64>]) -> Bool {
  header = specified_header(codec, lists.size)
  lists.size <= 1 << 56
    and holds_items(bytes, header, lists, codec.bits(), weights => codec.encode(weights))
    and every index in 0..lists.size {
      code_in(bytes[header.size..], index, codec.bits()) < codec.code_count()
    }
}

pub spec fn are_all_weights(parts: Int, lists: [List<F64>]) -> Bool {
  every weights in lists { weights.size == parts and are_weights(weights) }
}

pub spec fn keeps_tolerance(parts: Int, bits: Int, lists: [List<F64>], fraction: F64) -> Bool {
  1 <= parts <= 1 << 56
    and 0 <= bits <= 64
    and parts <= 1 << bits
    and are_all_weights(parts, lists)
    and ProportionCodec.with_bits(parts, bits) returns codec
    and is_within(lists, fraction, weights => codec.error(weights))
}

// What's packed opens with the same parts, total and count, and each item is what it would be
// alone.
pub proof fn lists_survive(bytes: [u8], codec: ProportionCodec, lists: [List<F64>]) {
  require is_pack_of(bytes, codec, lists)

  claim ProportionPack.open(bytes) succeeds

  spec pack = ProportionPack.open(bytes)
  claim same_parts_and_total(pack.codec(), codec) and pack.count() == lists.size
  claim every index, weights in lists {
    pack.code_at(index) == codec.encode(weights)
      and pack.value_at(index) == codec.decode(codec.encode(weights))
  } by {
    same_code_same_shares(
      pack.value_at(index),
      codec.decode(codec.encode(weights)),
      codec.total(),
      codec.parts(),
    )
  }
}

// Bytes that open are the pack of any lists that get their codes.
pub proof fn bytes_survive(bytes: [u8], again: [u8], lists: [List<F64>]) {
  require ProportionPack.open(bytes) returns pack
    and is_pack_of(again, pack.codec(), lists)
    and pack.count() == lists.size
    and every index, weights in lists { pack.codec().encode(weights) == pack.code_at(index) }

  claim again == bytes

  spec opened = ProportionPack.open(bytes)
  spec body = again[specified_header(opened.codec, opened.count()).size..]
  same_codes_same_bytes(body, opened.codes.bytes, opened.count(), opened.codec.bits())
}
