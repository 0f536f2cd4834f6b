import packed_units { BadIndex, BadItem, BadPack, ProportionCodec, ProportionPack }
import random
import ./pack_helpers { by_hand, damaged_copies, hex }

type PartCount = Int where 1 <= it <= 6
type Budget = Int where 3 <= it <= 64

fn random_lists(count: Int, parts: Int, edit rng: random.Rng) -> List<List<F64>> {
  List.filled_by(count, _ => List.filled_by(parts, _ => 1.0 - rng.float()))
}

fn codes_in(pack: ProportionPack) -> List<u64> {
  List.filled_by(pack.count(), index => pack.code_at(index))
}

test "two lists with a total of 200" {
  bytes =
    ProportionPack.write(ProportionCodec.with_total(3, 200), [[1.0, 1.0, 1.0], [0.0, 0.0, 5.0]])
  expect bytes == hex("03 03 C8 01 02 11 23 A6 27")

  pack = ProportionPack.open(bytes)
  expect pack.values() == [[67, 67, 66], [0, 0, 200]]
  expect pack.value_at(each(2, -1)) fails BadIndex { .. }
}

test "the first list that can't be packed is refused" {
  lists: List<List<F64>> = [[1.0, 1.0, 1.0], [1.0, -1.0, 1.0], [1.0, 1.0]]
  expect ProportionPack.write(ProportionCodec.with_total(3, 200), lists) fails BadItem {
    index: 1,
    problem: :negative,
  }
}

test "lists of one part take no bits, but are still checked" {
  codec = ProportionCodec.with_total(1, 100)
  bytes = ProportionPack.write(codec, List.filled_by(300, at => [F64(at + 1)]))
  expect bytes == hex("03 01 64 AC 02")
  expect ProportionPack.open(bytes).value_at(299) == [100]
  expect ProportionPack.open(bytes).value_at(300) fails BadIndex { index: 300, count: 300 }
  expect ProportionPack.write(codec, [[1.0], [0.0]]) fails BadItem { index: 1, problem: :all_zero }
}

test "at every budget, each list comes back as it does alone" {
  (parts, bits) = (each(1, 2, 3, 7), each(3..=64))
  codec = ProportionCodec.with_bits(parts, bits)
  var rng = random.new(1)
  lists = random_lists(9, parts, edit rng)
  codes = lists.map(weights => codec.encode(weights))
  bytes = ProportionPack.write(codec, lists)
  expect bytes == by_hand(3, [parts, codec.total()], codes, codec.bits())

  for pack in [ProportionPack.open(bytes), ProportionPack.open_lossy(bytes)] {
    expect pack.codec().parts() == parts and pack.codec().total() == codec.total()
    expect codes_in(pack) == codes
    expect pack.values() == codes.map(code => codec.decode(code))
    expect pack.values() == List.filled_by(9, index => pack.value_at(index))
  }
}

test "both ways of opening say why they refuse" {
  (bytes, reason) = each(
    (hex(""), BadPack.too_few_bytes),
    (hex("03 03 C8 01"), BadPack.too_few_bytes),
    (hex("03 03 C8 01 02 11 23 A6"), BadPack.too_few_bytes),
    (hex("03 01 64 AC 02 00"), BadPack.too_many_bytes),
    (hex("03 03 C8 01 02 11 23 A6 67"), BadPack.filling_not_zero),
    (hex("04 03 00"), BadPack.unknown_kind(4)),
    (hex("01 03 00"), BadPack.wrong_kind(:directions)),
    (hex("02 06 00"), BadPack.wrong_kind(:rotations)),
    (hex("03 03 00 00"), BadPack.bad_header),
    (hex("03 00 03 00"), BadPack.bad_header),
    (hex("03 83 00 03 00"), BadPack.bad_header),
    (hex("03 03 83 00 00"), BadPack.bad_header),
    (hex("03 03 03 80 00"), BadPack.bad_header),
    (hex("03 01 01 81 80 80 80 80 80 80 80 01"), BadPack.bad_header),
    (by_hand(3, [100, 100], [], 0), BadPack.bad_header),
    (by_hand(3, [2, (1 << 53) + 1], [], 0), BadPack.bad_header),
    (by_hand(3, [(1 << 56) + 1, 1], [], 0), BadPack.bad_header),
  )

  expect ProportionPack.open(bytes) fails refusal and refusal == reason
  expect ProportionPack.open_lossy(bytes) fails lossy_refusal and lossy_refusal == reason
}

test "2^56 items with no bits open at once" {
  bytes = hex("03 01 01 80 80 80 80 80 80 80 80 01")
  for pack in [ProportionPack.open(bytes), ProportionPack.open_lossy(bytes)] {
    expect pack.count() == 1 << 56 and pack.value_at((1 << 56) - 1) == [1]
  }
}

test "an item with 2^56 parts opens at once, and gives its code" {
  bytes = by_hand(3, [1 << 56, 1], [12_345], 56)
  for pack in [ProportionPack.open(bytes), ProportionPack.open_lossy(bytes)] {
    expect pack.codec().parts() == 1 << 56 and pack.code_at(0) == 12_345
  }
}

test "a spare code is refused, or forgiven and wrapped" {
  bytes = by_hand(3, [2, 4], [4, 5, 7], 3)
  expect ProportionPack.open(bytes) fails :spare_code(1)

  pack = ProportionPack.open_lossy(bytes)
  expect codes_in(pack) == [4, 0, 2]
  expect pack.values() == [[0, 4], [4, 0], [2, 2]]
}

test "damaged bytes only open if they're what their lists pack to" (
  parts: PartCount,
  bits: Budget,
  seed: u32,
) {
  var rng = random.new(seed)
  lists = random_lists(rng.below(4), parts, edit rng)
  whole = ProportionPack.write(ProportionCodec.with_bits(parts, bits), lists)
  for bytes in damaged_copies(whole, edit rng) {
    pack = ProportionPack.open(bytes) catch reason {
      if reason is :spare_code(_) {
        expect ProportionPack.open_lossy(bytes) succeeds
      } else {
        expect ProportionPack.open_lossy(bytes) fails lossy_reason and lossy_reason == reason
      }

      continue
    }

    weights = pack.values().map(shares => shares.map(share => F64(share)))
    expect ProportionPack.write(pack.codec(), weights) == bytes
  }
}

test "a pack keeps small weights if its codec does, but opens with the ordinary codec" {
  lists: List<List<F64>> = [[50.0, 50.0, 1.0], [0.0, 0.0, 5.0]]
  bytes = ProportionPack.write(ProportionCodec.with_total(3, 10, keep_small_weights: true), lists)
  expect bytes == hex("03 03 0A 02 90 20")
  expect ProportionPack.write(ProportionCodec.with_total(3, 10), lists) == hex("03 03 0A 02 8F 20")

  for pack in [ProportionPack.open(bytes), ProportionPack.open_lossy(bytes)] {
    expect pack.values() == [[5, 4, 1], [0, 0, 10]]
    expect not pack.codec().keeps_small_weights()
    expect ProportionPack.write(pack.codec(), [[5.0, 4.0, 1.0], [0.0, 0.0, 10.0]]) == bytes
  }
}

test "the first list whose weights can't all be kept is refused" {
  codec = ProportionCodec.with_total(3, 2, keep_small_weights: true)
  lists: List<List<F64>> = [[1.0, 0.0, 1.0], [1.0, 1.0, 1.0], [1.0, -1.0, 1.0]]
  expect ProportionPack.write(codec, lists) fails BadItem {
    index: 1,
    problem: :too_many_to_keep(2),
  }
}

test "packing to a tolerance doesn't keep small weights" {
  bytes = ProportionPack.write_within(3, [[50.0, 50.0, 1.0]], 0.01)
  expect ProportionPack.open(bytes).values() == [[1, 1, 0]]
}
