// The terms that the claims in rotations.stet use, and the rules about several of its calls.

part of rotations

pub spec fn specified_header(codec: RotationCodec, count: Int) -> [u8] {
  require count >= 0

  [u8(2)] + encodings([codec.bits(), count])
}

pub spec fn is_pack_of(bytes: [u8], codec: RotationCodec, rotations: [Quat<F64>]) -> Bool {
  header = specified_header(codec, rotations.size)
  holds_items(bytes, header, rotations, codec.bits(), rotation => codec.encode(rotation))
}

pub spec fn keeps_tolerance(bits: Int, rotations: [Quat<F64>], radians: F64) -> Bool {
  RotationCodec.with_bits(bits) returns codec
    and is_within(rotations, radians, rotation => codec.error(rotation))
}

// What's packed opens with the same codec and count, and each item is what it would be alone.
pub proof fn rotations_survive(bytes: [u8], codec: RotationCodec, rotations: [Quat<F64>]) {
  require is_pack_of(bytes, codec, rotations)

  claim RotationPack.open(bytes) succeeds

  spec pack = RotationPack.open(bytes)
  claim pack.codec() == codec and pack.count() == rotations.size
  claim every index, rotation in rotations {
    pack.code_at(index) == codec.encode(rotation)
      and identical(pack.value_at(index), codec.decode(codec.encode(rotation)))
  }
}

// Bytes that open are the pack of any rotations that get their codes.
pub proof fn bytes_survive(bytes: [u8], again: [u8], rotations: [Quat<F64>]) {
  require RotationPack.open(bytes) returns pack
    and is_pack_of(again, pack.codec(), rotations)
    and pack.count() == rotations.size
    and every index, rotation in rotations { pack.codec().encode(rotation) == pack.code_at(index) }

  claim again == bytes

  spec opened = RotationPack.open(bytes)
  spec body = again[specified_header(opened.codec, opened.count()).size..]
  same_codes_same_bytes(body, opened.codes.bytes, opened.count(), opened.codec.bits())
}
