// Counts the work that a search takes. tests/write_within.tests checks its answers.

import random
import vectors { vec3 }
import extra/space { Quat }
import ../codecs/direction { DirectionCodec }
import ../codecs/proportion { ProportionCodec }
import ../codecs/rotation { RotationCodec }

// Counts the errors that a search works out, as a number of reports on the whole list.
fn reports_taken<Item, Codec: Owned>(
  items: [Item],
  tolerance: F64,
  fewest_bits: Bits,
  codec_for: fn(Bits) -> Codec fails BadSetup,
  error_of: fn(Codec, Item) -> F64 fails BadValue,
) -> F64 {
  var errors = 0
  _ = smallest_budget(items, tolerance, fewest_bits, codec_for, (codec, item) => {
    errors += 1
    error_of(codec, item)
  }) catch BadSetup.tolerance_too_fine(_) {
    0
  }

  F64(errors) / F64(items.size)
}

// The same for each kind of value that can be made from these lists of four or more numbers.
fn reports_for_each_kind(lists: [List<F64>], tolerance: F64) -> [F64; 3] {
  directions = lists.map(list => vec3(list[0], list[1], list[2]))
  rotations = lists.map(list => Quat { parts: [list[0], list[1], list[2], list[3]] })
  parts = lists[0].size
  [
    reports_taken(
      directions,
      tolerance,
      3,
      bits => DirectionCodec.with_bits(bits),
      (codec, v) => codec.error(v),
    ),
    reports_taken(
      rotations,
      tolerance,
      6,
      bits => RotationCodec.with_bits(bits),
      (codec, q) => codec.error(q),
    ),
    reports_taken(
      lists,
      tolerance,
      budget.bits_for(u64(parts)),
      bits => ProportionCodec.with_bits(parts, bits),
      (codec, weights) => codec.error(weights),
    ),
  ]
}

test "a plain list whose detailed items come last takes at most five reports" {
  var lists = List.filled_by(999, _ => copy [1.0, 0.0, 0.0, 0.0][..])
  lists.push([3.0, 6.0, 11.0, 18.0].map(square => square.sqrt()))
  for reports in reports_for_each_kind(lists, each(1e-5, 1e-12)) { expect reports <= 5.0 }
}

// Its components can be of very different sizes, or small whole numbers that suit some budgets.
fn detailed_item(parts: Size, edit rng: random.Rng) -> List<F64> {
  (is_whole, scale) = (rng.chance(0.2), F64(10).powi(-rng.below(6)))
  List.filled_by(parts, at => {
    if at == 0 { 1.0 } else if is_whole { F64(rng.below(6)) } else { rng.float() * scale }
  })
}

// Up to a hundredth of the items are detailed. They're in one run, or scattered.
fn mostly_plain_lists(edit rng: random.Rng) -> List<List<F64>> {
  (count, parts, detailed) = (1000, [4, 8][rng.below(2)], [0, 1, 2, 5, 10][rng.below(5)])
  var lists = List.filled(count, List.filled(parts, 0.0))
  for edit list in lists { list[rng.below(3)] = 1.0 }

  start = [0, rng.below(count - detailed), count - detailed][rng.below(3)]
  for at in start..start + detailed { lists[at] = detailed_item(parts, edit rng) }
  if rng.chance(0.3) { rng.shuffle(edit lists) }
  lists
}

test "packing or refusing takes at most five reports, wherever the detailed items lie" (seed: u32) {
  var rng = random.new(seed)
  tolerance = [-1.0, F64.nan(), 0.0, 1e-9, 1e-7, 1e-5, 1e-3, 0.1][rng.below(8)]
  for reports in reports_for_each_kind(mostly_plain_lists(edit rng), tolerance) {
    expect reports <= 5.0
  }
}
