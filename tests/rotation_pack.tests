import packed_units { BadIndex, BadItem, BadPack, RotationCodec, RotationPack }
import random
import extra/space { Quat }
import ./pack_helpers { by_hand, damaged_copies, hex }
import ./value_helpers { quat }

type Budget = Int where 6 <= it <= 64

fn random_rotations(count: Int, edit rng: random.Rng) -> List<Quat<F64>> {
  List.filled_by(count, _ => quat(rng.normal(), rng.normal(), rng.normal(), rng.normal()))
}

fn codes_in(pack: RotationPack) -> List<u64> {
  List.filled_by(pack.count(), index => pack.code_at(index))
}

test "the header has the codec's width, and not its budget" {
  rotations = [quat(0.0, 0.0, 0.0, 1.0), quat(0.5, 0.5, 0.5, 0.5), quat(-0.5, -0.5, -0.5, -0.5)]
  expect RotationPack.write(RotationCodec.with_bits(8), rotations) == hex("02 06 03 A7 A6 01")
  expect RotationPack.write(RotationCodec.with_bits(31), rotations)
    == hex("02 1F 03 E6 E3 BF 6F 7A CA 03 10 3D E5 01 08")

  pack = RotationPack.open(hex("02 06 03 A7 A6 01"))
  expect pack.values() == [rotations[0], rotations[1], rotations[1]]
  expect pack.value_at(each(3, -1)) fails BadIndex { .. }
}

test "600 rotations in 31 bits take 2,329 bytes" (seed: u32) {
  var rng = random.new(seed)
  expect RotationPack.write(RotationCodec.with_bits(31), random_rotations(600, edit rng)).size
    == 2329
}

test "the first rotation that can't be packed is refused" {
  rotations = [quat(0.0, 0.0, 0.0, 1.0), quat(0.0, 0.0, 0.0, 0.0), quat(F64.nan(), 0.0, 0.0, 1.0)]
  expect RotationPack.write(RotationCodec.with_bits(16), rotations) fails BadItem {
    index: 1,
    problem: :all_zero,
  }
}

test "at every budget, each rotation comes back as it does alone" {
  (codec, count) = (RotationCodec.with_bits(each(6..=64)), each(0, 1, 9, 128))
  var rng = random.new(1)
  rotations = random_rotations(count, edit rng)
  codes = rotations.map(rotation => codec.encode(rotation))
  bytes = RotationPack.write(codec, rotations)
  expect bytes == by_hand(2, [codec.bits()], codes, codec.bits())

  for pack in [RotationPack.open(bytes), RotationPack.open_lossy(bytes)] {
    expect pack.codec().code_count() == codec.code_count() and codes_in(pack) == codes
    expect pack.values() == codes.map(code => codec.decode(code))
    expect pack.values() == List.filled_by(count, index => pack.value_at(index))
  }
}

test "both ways of opening say why they refuse" {
  (text, reason) = each(
    ("", BadPack.too_few_bytes),
    ("02 06", BadPack.too_few_bytes),
    ("02 06 03 A7 A6", BadPack.too_few_bytes),
    ("02 06 80 80 80 80 80 80 80 80 01", BadPack.too_few_bytes),
    ("02 06 03 A7 A6 01 00", BadPack.too_many_bytes),
    ("02 06 03 A7 A6 05", BadPack.filling_not_zero),
    ("04 03 00", BadPack.unknown_kind(4)),
    ("01 03 00", BadPack.wrong_kind(:directions)),
    ("03 01 01 00", BadPack.wrong_kind(:proportions)),
    ("02 05 00", BadPack.bad_header),
    ("02 08 00", BadPack.bad_header),
    ("02 41 00", BadPack.bad_header),
    ("02 06 80 00", BadPack.bad_header),
    ("02 06 81 80 80 80 80 80 80 80 01", BadPack.bad_header),
  )

  expect RotationPack.open(hex(text)) fails refusal and refusal == reason
  expect RotationPack.open_lossy(hex(text)) fails lossy_refusal and lossy_refusal == reason
}

test "a spare code is refused, or forgiven and wrapped" {
  bytes = by_hand(2, [6], [39, 40, 63], 6)
  expect RotationPack.open(bytes) fails :spare_code(1)

  pack = RotationPack.open_lossy(bytes)
  expect codes_in(pack) == [39, 0, 23]
  expect pack.values() == [u64(39), 40, 63].map(code => pack.codec().decode_lossy(code))
}

test "damaged bytes only open if they're what their rotations pack to" (bits: Budget, seed: u32) {
  var rng = random.new(seed)
  rotations = random_rotations(rng.below(4), edit rng)
  whole = RotationPack.write(RotationCodec.with_bits(bits), rotations)
  for bytes in damaged_copies(whole, edit rng) {
    pack = RotationPack.open(bytes) catch reason {
      if reason is :spare_code(_) {
        expect RotationPack.open_lossy(bytes) succeeds
      } else {
        expect RotationPack.open_lossy(bytes) fails lossy_reason and lossy_reason == reason
      }

      continue
    }

    expect RotationPack.write(pack.codec(), pack.values()) == bytes
  }
}
