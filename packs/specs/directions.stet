// The terms that the claims in directions.stet use, and the rules about several of its calls.

part of directions

pub spec fn specified_header(codec: DirectionCodec, count: Int) -> [u8] {
  require count >= 0

  [u8(1)] + encodings([codec.bits(), count])
}

pub spec fn is_pack_of(bytes: [u8], codec: DirectionCodec, directions: [Vec3<F64>]) -> Bool {
  header = specified_header(codec, directions.size)
  holds_items(bytes, header, directions, codec.bits(), direction => codec.encode(direction))
}

pub spec fn keeps_tolerance(bits: Int, directions: [Vec3<F64>], radians: F64) -> Bool {
  DirectionCodec.with_bits(bits) returns codec
    and is_within(directions, radians, direction => codec.error(direction))
}

// What's packed opens with the same codec and count, and each item is what it would be alone.
pub proof fn directions_survive(bytes: [u8], codec: DirectionCodec, directions: [Vec3<F64>]) {
  require is_pack_of(bytes, codec, directions)

  claim DirectionPack.open(bytes) succeeds

  spec pack = DirectionPack.open(bytes)
  claim pack.codec() == codec and pack.count() == directions.size
  claim every index, direction in directions {
    pack.code_at(index) == codec.encode(direction)
      and identical(pack.value_at(index), codec.decode(codec.encode(direction)))
  }
}

// Bytes that open are the pack of any directions that get their codes.
pub proof fn bytes_survive(bytes: [u8], again: [u8], directions: [Vec3<F64>]) {
  require DirectionPack.open(bytes) returns pack
    and is_pack_of(again, pack.codec(), directions)
    and pack.count() == directions.size
    and every index, direction in directions {
      pack.codec().encode(direction) == pack.code_at(index)
    }

  claim again == bytes

  spec opened = DirectionPack.open(bytes)
  spec body = again[specified_header(opened.codec, opened.count()).size..]
  same_codes_same_bytes(body, opened.codes.bytes, opened.count(), opened.codec.bits())
}
