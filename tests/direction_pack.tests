import packed_units { BadIndex, BadItem, BadPack, DirectionCodec, DirectionPack, PackKind }
import random
import vectors { Vec3, vec3 }
import ./pack_helpers { by_hand, damaged_copies, hex }

type Budget = Int where 3 <= it <= 64

fn random_directions(count: Int, edit rng: random.Rng) -> List<Vec3<F64>> {
  List.filled_by(count, _ => vec3(rng.normal(), rng.normal(), rng.normal()))
}

fn codes_in(pack: DirectionPack) -> List<u64> {
  List.filled_by(pack.count(), index => pack.code_at(index))
}

test "three directions in 13 bits" {
  directions = [vec3(0.0, 1.0, 0.0), vec3(0.48, -0.6, 0.64), vec3(-1.0, 0.0, 0.0)]
  bytes = DirectionPack.write(DirectionCodec.with_bits(13), directions)
  expect bytes == hex("01 0D 03 F3 3E 58 D1 7B")
  expect PackKind.of_bytes(bytes) == :directions

  pack = DirectionPack.open(bytes)
  expect pack.codec().bits() == 13 and pack.count() == 3
  expect codes_in(pack) == [7923, 2753, 7924]
  expect pack.value_at(2) == vec3(-1.0, 0.0, 0.0)
  expect pack.value_at(3) fails BadIndex { index: 3, count: 3 }
  expect pack.value_at(-1) fails BadIndex { index: -1, count: 3 }
  expect pack.code_at(each(3, -1)) fails BadIndex { .. }
}

test "an empty list" {
  expect DirectionPack.write(DirectionCodec.with_bits(16), []) == hex("01 10 00")
  pack = DirectionPack.open(hex("01 10 00"))
  expect pack.count() == 0 and pack.values().is_empty()
}

test "the first direction that can't be packed is refused" {
  directions = [vec3(1.0, 0.0, 0.0), vec3(F64.nan(), 0.0, 0.0), vec3(0.0, 0.0, 0.0)]
  expect DirectionPack.write(DirectionCodec.with_bits(16), directions) fails BadItem {
    index: 1,
    problem: :not_finite,
  }
}

test "at every budget, each direction comes back as it does alone" {
  (codec, count) = (DirectionCodec.with_bits(each(3..=64)), each(0, 1, 9, 128))
  var rng = random.new(1)
  directions = random_directions(count, edit rng)
  codes = directions.map(direction => codec.encode(direction))
  bytes = DirectionPack.write(codec, directions)
  expect bytes == by_hand(1, [codec.bits()], codes, codec.bits())

  for pack in [DirectionPack.open(bytes), DirectionPack.open_lossy(bytes)] {
    expect pack.codec().code_count() == codec.code_count() and codes_in(pack) == codes
    expect pack.values() == codes.map(code => codec.decode(code))
    expect pack.values() == List.filled_by(count, index => pack.value_at(index))
  }
}

test "both ways of opening say why they refuse" {
  (text, reason) = each(
    ("", BadPack.too_few_bytes),
    ("01", BadPack.too_few_bytes),
    ("01 03", BadPack.too_few_bytes),
    ("01 03 80", BadPack.too_few_bytes),
    ("01 03 03 5A", BadPack.too_few_bytes),
    ("01 10 80 80 80 80 80 80 80 80 01", BadPack.too_few_bytes),
    ("01 03 03 5A 00 00", BadPack.too_many_bytes),
    ("01 03 00 00", BadPack.too_many_bytes),
    ("01 03 03 5A 02", BadPack.filling_not_zero),
    ("00 03 00", BadPack.unknown_kind(0)),
    ("04 03 00", BadPack.unknown_kind(4)),
    ("02 06 00", BadPack.wrong_kind(:rotations)),
    ("01 02 00", BadPack.bad_header),
    ("01 04 00", BadPack.bad_header),
    ("01 41 00", BadPack.bad_header),
    ("01 83 00 00", BadPack.bad_header),
    ("01 03 80 00", BadPack.bad_header),
    ("01 03 81 80 80 80 80 80 80 80 01", BadPack.bad_header),
    ("01 03 80 80 80 80 80 80 80 80 80 01", BadPack.bad_header),
    ("01 03 80 80 80 80 80 80 80 80 80 02", BadPack.bad_header),
    ("01 03 80 80 80 80 80 80 80 80 80 80 00", BadPack.bad_header),
  )

  expect DirectionPack.open(hex(text)) fails refusal and refusal == reason
  expect DirectionPack.open_lossy(hex(text)) fails lossy_refusal and lossy_refusal == reason
}

test "the first byte gives the kind" {
  expect PackKind.of_bytes([2]) == :rotations and PackKind.of_bytes([3, 0xff]) == :proportions
  expect PackKind.of_bytes([]) fails :too_few_bytes
  expect PackKind.of_bytes([0x81, 0]) fails :unknown_kind(0x81)
}

test "a spare code is refused, or forgiven and wrapped" {
  bytes = hex("01 03 03 FA 01")
  expect DirectionPack.open(bytes) fails :spare_code(1)

  pack = DirectionPack.open_lossy(bytes)
  expect codes_in(pack) == [2, 1, 1]
  expect pack.values() == [vec3(1.0, 0.0, 0.0), vec3(0.0, 0.0, -1.0), vec3(0.0, 0.0, -1.0)]
  expect pack.value_at(1) == vec3(0.0, 0.0, -1.0)
}

test "damaged bytes only open if they're what their directions pack to" (bits: Budget, seed: u32) {
  var rng = random.new(seed)
  whole =
    DirectionPack.write(DirectionCodec.with_bits(bits), random_directions(rng.below(4), edit rng))
  for bytes in damaged_copies(whole, edit rng) {
    pack = DirectionPack.open(bytes) catch reason {
      if reason is :spare_code(_) {
        expect DirectionPack.open_lossy(bytes) succeeds
      } else {
        expect DirectionPack.open_lossy(bytes) fails lossy_reason and lossy_reason == reason
      }

      continue
    }

    expect DirectionPack.write(pack.codec(), pack.values()) == bytes
  }
}
