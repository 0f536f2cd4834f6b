import big { Integer }
import math
import packed_units { BadItem, ProportionCodec, Report, UnusedCode }
import random
import ./value_helpers { exact }

type PartCount = Int where 1 <= it <= 40
type Budget = Int where 6 <= it <= 64

fn as_weights(shares: [Int]) -> List<F64> { shares.map(share => F64(share)) }

test "a budget gets the largest total that fits in it" (parts: PartCount, bits: Budget) {
  codec = ProportionCodec.with_bits(parts, bits)
  expect codec.bits() <= bits
  if codec.total() == 1 << 53 { return }
  larger = ProportionCodec.with_total(parts, codec.total() + 1) catch :too_many_bits { return }
  expect larger.bits() > bits
}

test "some totals, as the binomial coefficients give them" {
  expect ProportionCodec.with_bits(2, 8).total() == 255
  expect ProportionCodec.with_bits(4, 32).total() == 2951
  expect ProportionCodec.with_bits(2, 64).total() == 1 << 53
  expect ProportionCodec.with_total(3, 100).bits() == 13
  expect ProportionCodec.with_total(1, 100).bits() == 0
}

test "a codec that can't exist is refused" {
  expect ProportionCodec.with_bits(each(-1, 0, Int.max_value()), 32) fails :bad_part_count
  expect ProportionCodec.with_bits(9, 3) fails :too_few_bits(4)
  expect ProportionCodec.with_bits(9, 65) fails :too_many_bits
  expect ProportionCodec.with_total(0, 100) fails :bad_part_count
  expect ProportionCodec.with_total(2, each(-1, 0, (1 << 53) + 1)) fails :bad_total
  expect ProportionCodec.with_total(100, 100) fails :too_many_bits
}

test "a huge number of parts is answered at once" {
  expect ProportionCodec.with_total(1 << 40, 2) fails :too_many_bits
  expect ProportionCodec.with_tolerance(1 << 40, 0.01) fails :tolerance_too_fine(_)
  expect ProportionCodec.with_bits(30_000_000, 64).total() == 2
}

// The binomial coefficient, or none if it needs more than 64 bits.
fn count_sharings(parts: Int, total: Int) -> u64? {
  (fewer, more) = (min(parts - 1, total), max(parts - 1, total))
  if fewer >= 64 { return none }  // Each one at least doubles the count.

  var above = Integer.from_int(1), below = Integer.from_int(1)
  for n in 1..=fewer { (above, below) = (above.mul_int(more + n), below.mul_int(n)) }
  (above.div_rem_floor(below) else panic("a factorial isn't zero")).quotient.magnitude.to_u64()
}

// If a constructor's work grows with its arguments, this runs out of time.
test "a codec of any size is made or refused at once" (seed: u32) {
  var rng = random.new(seed)
  (few, many) = (1 + rng.below(4), 1 + rng.below(1 << (20 + rng.below(34))))
  (parts, total) = each((few, many), (many, few), (many, many), (1 << 56, few))
  if count_sharings(parts, total) is some(count) {
    expect ProportionCodec.with_total(parts, total).code_count() == count
  } else {
    expect ProportionCodec.with_total(parts, total) fails :too_many_bits
  }

  finest = ProportionCodec.with_bits(parts, 64)
  expect finest.code_count() == count_sharings(parts, finest.total())
  expect ProportionCodec.with_tolerance(parts, finest.max_error()).bits() <= finest.bits()
}

test "thirds become percentages that add up to 100" {
  codec = ProportionCodec.with_total(3, 100)
  third = each(1.0 / 3.0, 7.0, F64.from_bits(1), F64.max_value())
  expect codec.decode(codec.encode([third, third, third])) == [34, 33, 33]
}

test "decoded shares add up, and get their code again" (parts: PartCount, bits: Budget, n: u64) {
  codec = ProportionCodec.with_bits(parts, bits)
  code = n % codec.code_count()
  shares = codec.decode(code)
  expect shares.size == parts and shares.sum() == codec.total()
  expect codec.encode_shares(shares) == code
  expect codec.encode(as_weights(shares)) == code
}

test "shares get their code again at 64 bits too" {
  codec = ProportionCodec.with_bits(each(2, 3, 4, 5, 6, 34, 2000), 64)
  var rng = random.new(1)
  for _ in 0..50 {
    code = rng.next() % codec.code_count()
    expect codec.encode(as_weights(codec.decode(code))) == code
  }
}

test "no code at all is closer than the one that's picked" (seed: u32) {
  codec = ProportionCodec.with_bits(each(2, 3, 4, 6), 8)
  var rng = random.new(seed)
  weights =
    List.filled_by(codec.parts(), i => if i > 0 and rng.chance(0.2) { 0.0 } else { rng.float() })
  picked = codec.decode(codec.encode(weights))
  for code in 0..codec.code_count() {
    expect squared_distance(picked, weights)
      <= squared_distance(codec.decode(code), weights) + 1e-14
  }

  for i, weight in weights { expect weight > 0.0 or picked[i] == 0 }
}

test "every bit of a small weight counts" {
  // The second part is 0.515 of a unit.
  finest = ProportionCodec.with_bits(2, 64)
  expect finest.decode(finest.encode([1.0, 5.72e-17])) == [(1 << 53) - 1, 1]

  // The third part takes more from the first than from the second, so those two don't tie.
  halves = ProportionCodec.with_total(3, 2)
  expect halves.decode(halves.encode([3.0, 1.0, 1e-30])) == [1, 1, 0]

  // The last three add up to 4, so here they do tie, and the earlier one gets the unit.
  (quarters, small, tiny) = (ProportionCodec.with_total(5, 4), F64(1).ldexp(-50), F64(1).ldexp(-70))
  weights = [1.0, 3.0, 4.0 - small, small - tiny, tiny]
  expect quarters.decode(quarters.encode(weights)) == [1, 1, 2, 0, 0]
}

test "near a tie, exact arithmetic finds no closer shares" (bits: Budget, seed: u32) {
  codec = ProportionCodec.with_bits(each(2, 3, 6), bits)
  var rng = random.new(seed)
  weights = weights_near_a_tie(codec, edit rng)
  (shortfalls, unit) = exact_shortfalls(codec.decode(codec.encode(weights)), weights)
  for i, short in shortfalls {
    for j, other in shortfalls {
      // This is 1 if moving a unit from j to i would be closer, and 0 if it would be as close.
      gain = short.sub(other).compare(unit)
      expect gain < 0 or (gain == 0 and j < i)
    }
  }
}

// Each weight is a number of half units, which may be nudged by far less. The scale is arbitrary.
fn weights_near_a_tie(codec: ProportionCodec, edit rng: random.Rng) -> List<F64> {
  most = min(2 * codec.total() / codec.parts(), 1 << rng.below(54))
  var halves = List.filled_by(codec.parts() - 1, _ => rng.below(most + 1) * rng.below(2))
  halves.push(2 * codec.total() - halves.sum())
  rng.shuffle(edit halves)
  scale = rng.below(2000) - 1050
  halves.map(half => (F64(half) + F64(rng.below(2)).ldexp(-rng.below(90))).ldexp(scale))
}

// How far each share falls short of its weight's part, and the size of one unit on the same scale.
fn exact_shortfalls(shares: [Int], weights: [F64]) -> (List<Integer>, Integer) {
  sizes = weights.map(exact)
  var unit = Integer.from_int(0)
  for size in sizes { unit = unit.add(size) }
  total = shares.sum()
  (List.filled_by(sizes.size, i => sizes[i].mul_int(total).sub(unit.mul_int(shares[i]))), unit)
}

// How far each share is from its weight, as a fraction of the whole.
fn gaps(shares: [Int], weights: [F64]) -> List<F64> {
  (total, whole) = (F64(shares.sum()), math.exact_sum(weights))
  List.filled_by(shares.size, i => (F64(shares[i]) / total - weights[i] / whole).abs())
}

fn squared_distance(shares: [Int], weights: [F64]) -> F64 {
  math.sum_of(gaps(shares, weights), gap => gap * gap)
}

test "only weights that aren't proportions are refused" (weights: [F64; 3]) {
  codec = ProportionCodec.with_bits(3, 24)
  if weights.any(weight => weight < 0.0 or not weight.is_finite()) {
    expect codec.encode(weights) fails :negative | :not_finite
  } else if weights.all(weight => weight == 0.0) {
    expect codec.encode(weights) fails :all_zero
  } else {
    expect codec.decode(codec.encode(weights)).sum() == codec.total()
  }
}

test "a refusal says what's wrong" {
  codec = ProportionCodec.with_total(2, 10)
  expect codec.encode([1.0]) fails :wrong_length(2)
  expect codec.encode([1.0, -1e-300]) fails :negative
  expect codec.encode([1.0, each(F64.nan(), F64.infinity())]) fails :not_finite
  expect codec.encode([0.0, -0.0]) fails :all_zero
  expect codec.encode_shares([10]) fails :wrong_length(2)
  expect codec.encode_shares([11, -1]) fails :negative
  expect codec.encode_shares([5, 4]) fails :wrong_total(10)
  expect codec.encode_shares([Int.max_value(), Int.max_value()]) fails :wrong_total(10)
  expect codec.decode(11) fails UnusedCode { code: 11, code_count: 11 }
}

test "a tolerance is kept, with no bit to spare" (parts: PartCount, seed: u32) {
  var rng = random.new(seed)
  tolerance = ProportionCodec.with_bits(parts, 64).max_error().pow(rng.float())
  codec = ProportionCodec.with_tolerance(parts, tolerance)
  expect codec.total() == ProportionCodec.with_bits(parts, codec.bits()).total()
  if parts > 1 and codec.total() > 1 {
    expect ProportionCodec.with_bits(parts, codec.bits() - 1).max_error() > tolerance
  }

  for _ in 0..10 {
    weights = List.filled_by(parts, _ => (rng.normal() * 3.0).exp())
    shares = codec.decode(codec.encode(weights))
    expect gaps(shares, weights).all(gap => gap <= codec.max_error() <= tolerance)
  }
}

test "a tolerance that 64 bits can't keep is refused" {
  finest = ProportionCodec.with_bits(8, 64).max_error()
  too_fine = each(finest * 0.99, 0.0, -1.0, F64.nan())
  expect ProportionCodec.with_tolerance(8, finest).bits() == 64
  expect ProportionCodec.with_tolerance(8, too_fine) fails :tolerance_too_fine(offered)
    and offered == finest
  expect ProportionCodec.with_tolerance(0, 0.5) fails :bad_part_count
}

test "equal weights with one unit to spare come close to the error bound, and stay within it" {
  parts = each(2, 3, 10)
  codec = ProportionCodec.with_total(parts, 7 * parts + 1)
  weights = List.filled(parts, 0.1)
  error = gaps(codec.decode(codec.encode(weights)), weights)[0]
  expect codec.max_error() * 0.999 < error <= codec.max_error()
}

test "the worst list at every budget stays within the error bound" {
  codec = ProportionCodec.with_bits(each(2, 3, 8, 40), each(6..=64))

  // The last part has all but one unit, and every part has an equal right to that one.
  var weights = List.filled(codec.parts(), 1.0)
  weights[codec.parts() - 1] += F64(codec.parts() * (codec.total() - 1))
  error = gaps(codec.decode(codec.encode(weights)), weights)[0]
  expect codec.max_error() - 1e-13 < error <= codec.max_error()
}

test "the smallest totals keep the error bound too" (parts: PartCount, seed: u32) {
  codec = ProportionCodec.with_total(parts, each(1, 2, 3, 7, 15))
  var rng = random.new(seed)
  weights = List.filled_by(parts, _ => rng.normal().exp())
  expect gaps(codec.decode(codec.encode(weights)), weights).all(gap => gap <= codec.max_error())
}

// A NaN would slip past a report's comparisons, and its claims.
test "any list's error is a number within the bound" (bits: Budget, weights: [F64; 3]) {
  parts = each(1..=3)
  codec = ProportionCodec.with_bits(parts, bits)
  error = codec.error(weights[..parts].map(weight => weight.abs())) catch _ { return }
  expect 0.0 <= error <= codec.max_error()
}

test "a report finds the worst list" (parts: PartCount, bits: Budget, seed: u32) {
  codec = ProportionCodec.with_bits(parts, bits)
  var rng = random.new(seed)
  lists = List.filled_by(10, _ => List.filled_by(parts, _ => rng.normal().exp()))
  errors = lists.map(weights => gaps(codec.decode(codec.encode(weights)), weights))
  report = codec.report(lists)
  expect errors.all(list => list.all(gap => gap <= report.worst_error + 1e-15))
  expect report.worst_index is some(at)
    and errors[at].any(gap => gap.is_near(report.worst_error, 1e-15))
}

test "an error is the float that's nearest to the exact one" (bits: Budget, seed: u32) {
  codec = ProportionCodec.with_bits(each(1, 2, 3, 6), bits)
  var rng = random.new(seed)
  spread_out = List.filled_by(codec.parts(), _ => (rng.normal() * 10.0).exp())
  for weights in [spread_out, weights_near_a_tie(codec, edit rng)] {
    (shortfalls, unit) = exact_shortfalls(codec.decode(codec.encode(weights)), weights)
    errors =
      shortfalls.filter_map(short => short.abs().divide_to_float(unit.mul_int(codec.total())))
    expect codec.error(weights) == errors.max()
  }
}

test "a report is true on the finest grid, and in a tie" {
  // With a total of 2^53, these are 1/3, 2/7 and 3/7 of a unit off.
  lists: List<List<F64>> = [[1.0, 2.0], [3.0, 4.0], [1.0, 6.0]]
  expect ProportionCodec.with_bits(2, 64).report(lists)
    == Report { worst_error: F64(3.0 / 7.0).ldexp(-53), worst_index: 2 }

  // Both are half a unit off.
  tied: List<List<F64>> = [[1.0, 19.0], [1.0, 3.0]]
  expect ProportionCodec.with_total(2, 10).report(tied)
    == Report { worst_error: 0.05, worst_index: 0 }
}

test "a report on no lists names none" {
  expect ProportionCodec.with_bits(3, 16).report([])
    == Report { worst_error: 0.0, worst_index: none }
}

test "a report names the list that can't be packed" {
  lists: List<List<F64>> = [[0.5, 0.5], [1.0, 0.0], [1.0]]
  expect ProportionCodec.with_bits(2, 8).report(lists) fails BadItem {
    index: 2,
    problem: :wrong_length(2),
  }
}

test "a lossy decode takes any number, and changes only the spare codes" (bits: Budget, code: u64) {
  codec = ProportionCodec.with_bits(3, bits)
  expect codec.decode_lossy(code) == codec.decode(code % codec.code_count())
}
