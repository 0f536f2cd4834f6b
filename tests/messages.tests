// What a caller reads when a call is refused.

import packed_units { DirectionCodec, DirectionPack, ProportionCodec, ProportionPack, RotationPack }
import vectors { vec3 }
import ./pack_helpers { hex }

test "a pack of the wrong kind says what it holds" {
  expect RotationPack.open(hex("03 01 01 00")) fails as_rotations
    and "{as_rotations}" == "the pack holds proportions"
  expect ProportionPack.open(hex("02 06 00")) fails as_proportions
    and "{as_proportions}" == "the pack holds rotations"
}

test "damaged bytes say what's wrong with them" {
  (text, message) = each(
    ("09", "no kind of pack starts with the byte 9"),
    ("01 04 00", "packing never writes this header"),
    ("01 03 00 00", "there are more bytes after the pack"),
    ("01 03 01 08", "the bits that fill out the last byte aren't all zero"),
  )

  expect DirectionPack.open(hex(text)) fails refusal and "{refusal}" == message
}

test "a codec that can't exist says what the limit is" {
  expect DirectionCodec.with_bits(65) fails too_wide
    and "{too_wide}" == "a code can't have more than 64 bits"
  expect ProportionCodec.with_bits(0, 16) fails no_parts
    and "{no_parts}" == "a list has to have from 1 to 2^56 parts"
  expect ProportionCodec.with_total(3, 0) fails no_total
    and "{no_total}" == "the total has to be from 1 to 2^53"
}

test "a value that can't be packed says why" {
  (x, message) =
    each((F64.nan(), "a component is infinite or not a number"), (0.0, "every component is zero"))
  expect DirectionCodec.with_bits(16).encode(vec3(x, 0.0, 0.0)) fails refusal
    and "{refusal}" == message
}

test "a list with a negative proportion says so" {
  expect ProportionCodec.with_bits(3, 16).encode([1.0, -1.0, 1.0]) fails refusal
    and "{refusal}" == "a proportion is negative"
}
