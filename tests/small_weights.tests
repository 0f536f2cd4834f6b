import big { Integer }
import packed_units { BadItem, ProportionCodec }
import random
import ./value_helpers { exact }

type PartCount = Int where 1 <= it <= 40
type Budget = Int where 6 <= it <= 64

fn keeping(parts: Int, total: Int) -> ProportionCodec {
  ProportionCodec.with_total(parts, total, keep_small_weights: true)
}

fn keeping_within(parts: Int, fraction: F64) -> ProportionCodec {
  ProportionCodec.with_tolerance(parts, fraction, keep_small_weights: true)
}

fn kept_shares(weights: [F64], total: Int) -> List<Int> {
  codec = keeping(weights.size, total)
  codec.decode(codec.encode(weights))
}

test "a codec only keeps small weights if it's asked to" {
  expect not ProportionCodec.with_bits(4, 16).keeps_small_weights()
  expect not ProportionCodec.with_total(4, 71).keeps_small_weights()
  expect not ProportionCodec.with_tolerance(4, 0.01).keeps_small_weights()

  asked = each(false, true)
  codec = each(
    ProportionCodec.with_bits(4, 16, keep_small_weights: asked),
    ProportionCodec.with_total(4, 71, keep_small_weights: asked),
    ProportionCodec.with_tolerance(4, 0.01, keep_small_weights: asked),
  )

  expect codec.keeps_small_weights() == asked
}

test "only encoding differs from the ordinary codec" {
  ordinary = ProportionCodec.with_bits(4, 16)
  codec = ProportionCodec.with_bits(4, 16, keep_small_weights: true)
  weights = [0.7, 0.295, 0.005, 0.0]
  expect codec.total() == 71 and codec.encode(weights) == 2025
  expect codec.decode(2025) == [49, 21, 1, 0] and ordinary.decode(2025) == [49, 21, 1, 0]
  expect ordinary.encode(weights) == 1771 and ordinary.decode(1771) == [50, 21, 0, 0]
}

test kept_shares {
  [600.0, 394.0, 3.0, 3.0], 100   => [59, 39, 1, 1]
  [50.0, 50.0, 1.0], 10           => [5, 4, 1]
  [1.0, 50.0, 50.0], 10           => [1, 5, 4]
  [1e308, 5e-324, 0.0, -0.0], 100 => [99, 1, 0, 0]

  // The third part takes more from the first than from the second, so those two don't tie.
  [6e300, 3e300, 5e-324], 9       => [5, 3, 1]
}

expect kept_shares([1e308, 5e-324], 1 << 53) == [(1 << 53) - 1, 1]

test "a list that loses no weight gets its ordinary code, and a bad one its ordinary refusal" {
  codec = ProportionCodec.with_total(3, 100, keep_small_weights: each(false, true))
  expect codec.encode([1.0, 1.0, 1.0]) == 2244 and codec.decode(2244) == [34, 33, 33]
  expect codec.encode([98.0, 1.0, 1.0]) == 4
  expect codec.encode([0.0, 0.0, 0.0]) fails :all_zero
  expect codec.encode([1.0, -1.0, 1.0]) fails :negative
  expect codec.encode([1.0, 1.0]) fails :wrong_length(3)
}

test "a list with more weights than units is refused, unless something else is wrong with it" {
  codec = keeping(4, 2)
  expect codec.decode(codec.encode([9.0, -0.0, 0.0, 1e-9])) == [1, 0, 0, 1]
  expect codec.encode([9.0, 5e-324, 0.0, 1e-9]) fails :too_many_to_keep(2)
  expect codec.encode([1.0, 1.0, 1.0, -1.0]) fails :negative
  expect codec.encode([1.0, 1.0, 1.0, each(F64.nan(), F64.infinity())]) fails :not_finite
  expect codec.encode([1.0, 1.0, 1.0]) fails :wrong_length(4)

  lists: List<List<F64>> = [[1.0, 1.0, 0.0, 0.0], [1.0, 1.0, 1.0, 0.0], [1.0]]
  expect codec.report(lists) fails BadItem { index: 1, problem: :too_many_to_keep(2) }
}

test "a report measures the shares that a list really gets" {
  lists: List<List<F64>> = [[1.0, 0.0, 0.0, 0.0], [1.0, 1.0, 0.0, 0.0], [0.7, 0.295, 0.005, 0.0]]
  kept = ProportionCodec.with_bits(4, 16, keep_small_weights: true).report(lists)
  expect (kept.worst_error - 0.009859).abs() < 5e-7 and kept.worst_index == 2

  ordinary = ProportionCodec.with_bits(4, 16).report(lists)
  expect (ordinary.worst_error - 0.007042).abs() < 5e-7 and ordinary.worst_index == 1
}

// Small whole numbers often tie, and the far smaller ones get lost, or settle those ties.
fn uneven_weights(parts: Int, edit rng: random.Rng) -> List<F64> {
  var weights =
    List.filled_by(parts, _ => { F64(rng.below(5)).ldexp(-[0, 0, 3, 70, 1074][rng.below(5)]) })

  weights[rng.below(parts)] = F64(1 + rng.below(6))
  weights
}

fn keeps(shares: [Int], weights: [F64]) -> Bool {
  every at, weight in weights { (shares[at] > 0) == (weight > 0.0) }
}

// Tries every sharing, in exact arithmetic. Returns none if none of them keeps the weights.
fn best_of_all(weights: [F64], total: Int) -> List<Int>? {
  sizes = weights.map(exact)
  ordinary = ProportionCodec.with_total(weights.size, total)
  var candidates = List
    .filled_by(Int(ordinary.code_count()), code => ordinary.decode(u64(code)))
    .filter(shares => keeps(shares, weights))
    .map(shares => (squared_distance(shares, sizes), shares))
  candidates.sort_with((a, b) => if a.0 == b.0 { a.1 > b.1 } else { a.0.compare(b.0) < 0 })
  candidates.first().map(best => best.1)
}

// The sum of squared differences from the exact shares, times the square of the sizes' sum.
fn squared_distance(shares: [Int], sizes: [Integer]) -> Integer {
  var whole = Integer.from_int(0), sum = Integer.from_int(0)
  for size in sizes { whole = whole.add(size) }
  for at, size in sizes {
    difference = whole.mul_int(shares[at]).sub(size.mul_int(shares.sum()))
    sum = sum.add(difference.mul(difference))
  }

  sum
}

test "a list gets the best of all the sharings that keep its weights" (seed: u32) {
  var rng = random.new(seed)
  (weights, total) = (uneven_weights(each(1..=5), edit rng), 1 + rng.below(10))
  if best_of_all(weights, total) is some(best) {
    expect kept_shares(weights, total) == best
    expect kept_shares(best.map(share => F64(share)), total) == best
  } else {
    expect kept_shares(weights, total) fails :too_many_to_keep(most) and most == total
  }
}

test "at any budget, weights are kept within the error bound" (
  parts: PartCount,
  bits: Budget,
  seed: u32,
) {
  ordinary = ProportionCodec.with_bits(parts, bits)
  codec = ProportionCodec.with_bits(parts, bits, keep_small_weights: true)
  expect codec.total() == ordinary.total()

  var rng = random.new(seed)
  weights = uneven_weights(parts, edit rng)
  if weights.count(weight => weight > 0.0) > codec.total() {
    expect codec.error(weights) fails :too_many_to_keep(_)
    return
  }

  (code, ordinary_code) = (codec.encode(weights), ordinary.encode(weights))
  expect keeps(ordinary.decode(code), weights)
  expect (code == ordinary_code) == keeps(ordinary.decode(ordinary_code), weights)
  expect 0.0 <= codec.error(weights) <= codec.max_error()
}

// One part has nearly all the weight, and pays for as many others as the total allows.
fn worst_list(codec: ProportionCodec) -> List<F64> {
  var weights = List.filled_by(codec.parts(), at => if at < codec.total() { 1e-300 } else { 0.0 })
  weights[0] = 1.0
  weights
}

test "the worst list at every budget stays within the error bound" {
  codec = ProportionCodec.with_bits(each(1, 2, 3, 8, 40), each(6..=64), keep_small_weights: true)
  error = codec.error(worst_list(codec))
  expect error <= codec.max_error()

  bound = if codec.total() >= codec.parts() { error } else { 1.0 }
  expect bound <= codec.max_error() < bound + 1e-13
}

test "a tolerance allows for the units that small weights take" {
  weights = [1.0, 1e-9, 1e-9, 1e-9]
  expect ProportionCodec.with_tolerance(4, 0.01).total() == 90
  expect keeping(4, 90).error(weights) > 0.03

  codec = keeping_within(4, 0.01)
  expect codec.total() == 367 and codec.bits() == 23 and codec.error(weights) <= 0.01
}

test "a tolerance is kept on the worst list, with no bit to spare" (seed: u32) {
  var rng = random.new(seed)
  parts = 2 + rng.below(33)  // With over 34, even 64 bits don't have a unit for each.
  finest = ProportionCodec.with_bits(parts, 64, keep_small_weights: true)
  tolerance = finest.max_error().pow(rng.float())
  codec = keeping_within(parts, tolerance)
  expect codec.total() >= parts and codec.error(worst_list(codec)) <= tolerance

  coarser = ProportionCodec.with_bits(parts, codec.bits() - 1, keep_small_weights: true)
  expect coarser.max_error() > tolerance
}

test "a tolerance of the whole still gets a unit for each part, or is refused" {
  parts = each(1..=34)
  expect keeping_within(parts, 1.0).total() >= parts
  expect keeping_within(35, 1.0) fails :too_many_bits
}

test "a tolerance over the whole spends no bit beyond a unit for each part" {
  parts = each(2..=34)
  codec = keeping_within(parts, 2.0)
  expect ProportionCodec.with_bits(parts, codec.bits() - 1).total() < parts <= codec.total()
}

test "a loose tolerance gets the fewest bits that have a unit for each part" {
  (parts, bits, total) = each((2, 2, 3), (4, 6, 5), (34, 64, 34))
  codec = keeping_within(parts, each(2.0, F64.infinity()))
  expect codec.bits() == bits and codec.total() == total

  four = keeping_within(4, 2.0)
  expect four.decode(four.encode([1.0, 1.0, 1.0, 1.0])) == [2, 1, 1, 1]
}

test "one part takes no bits, but is refused a tolerance of 0" {
  codec = keeping_within(1, 0.5)
  expect codec.bits() == 0 and codec.total() == 1 << 53
  expect codec.decode(codec.encode([5e-324])) == [1 << 53]

  keep_small_weights = each(false, true)
  expect ProportionCodec.with_tolerance(1, 0.0, keep_small_weights) fails :tolerance_too_fine(offer)
    and offer == 4.440892098500626e-16
}

test "over 34 parts, every tolerance needs too many bits" {
  tolerance = each(0.5, 1.0000000000000155, 2.0, -1.0, F64.nan())
  expect keeping_within(each(35, 256, 1 << 56), tolerance) fails :too_many_bits
  expect keeping_within(each(0, (1 << 56) + 1), tolerance) fails :bad_part_count
  expect keeping_within(34, 0.5) fails :tolerance_too_fine(offered)
    and offered == 0.9705882352941327
}

test "a budget, or an ordinary codec's tolerance, can still give fewer units than parts" {
  expect ProportionCodec.with_bits(35, 64, keep_small_weights: true).total() == 33

  ordinary = ProportionCodec.with_tolerance(35, 2.0)
  expect ordinary.bits() == 6 and ordinary.total() == 1
}

test "a tolerance that 64 bits can't keep is refused" {
  finest = ProportionCodec.with_bits(8, 64, keep_small_weights: true).max_error()
  too_fine = each(finest * 0.99, 0.0, -1.0, F64.nan())
  expect keeping_within(8, finest).bits() == 64
  expect keeping_within(8, too_fine) fails :tolerance_too_fine(offered) and offered == finest
}
