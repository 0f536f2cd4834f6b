// Packs a list of proportions as one of the ways of sharing out a fixed whole.

must only panic explicitly

part specs/proportion

import ../grids/counting { Parts, Total, max_total, ways_below, ways_to_share }
import ../grids/exact_rounding { is_preferred, is_settled, settled_is_best, worst_gap }
import ../grids/rounding { favors_earlier, is_closest }
import ../grids/search { last_fitting }
import ../grids/simplex { Simplex, first_code, is_sharing }
import ./budget { Bits, bits_for, check_budget, max_bits }
import ./problems { BadItem, BadSetup, BadValue, UnusedCode }
import ./report { Report, is_report_on, measure }
import ./scaling { are_weights, exact_sizes, exact_weights }
import ./shares { closest_keeping_shares, closest_shares, keeps_weights }

// Pass `keep_small_weights: true` to a constructor, and no weight above zero comes back as zero.
pub type ProportionCodec { simplex: Simplex, keep_small_weights: Bool }

// Returns the codec for lists of `parts` numbers that has the largest total whose codes fit in
// `bits`.
pub fn ProportionCodec.with_bits(
  parts: Int,
  bits: Int,
  keep_small_weights: Bool = false,
) -> ProportionCodec fails BadSetup {
  claim succeeds == (0 <= bits <= 64 and Parts.of(parts) is some(n) and n <= 1 << bits)
  claim if succeeds { result.parts() == parts and result.bits() <= bits }
  claim if succeeds { is_largest_total(result.total(), parts, bits) }
  claim if succeeds { result.keeps_small_weights() == keep_small_weights }

  part_count = Parts.of(parts) else fail :bad_part_count
  check_budget(bits, u64(part_count))  // With a total of 1, there's a code for each part.
  ProportionCodec.with_total(parts, largest_total(part_count, bits), keep_small_weights)
}

// Returns the codec whose shares add up to `total`, such as 100 for percentages.
pub fn ProportionCodec.with_total(
  parts: Int,
  total: Int,
  keep_small_weights: Bool = false,
) -> ProportionCodec fails BadSetup {
  claim succeeds
    == (Parts.of(parts) is not none
      and 1 <= total <= max_total
      and ways_below(parts - 1, total + 1) < 1 << 64)
  claim if succeeds { result.parts() == parts and result.total() == total }
  claim if succeeds { result.keeps_small_weights() == keep_small_weights }

  part_count = Parts.of(parts) else fail :bad_part_count
  whole = Total.of(total) else fail :bad_total
  simplex = Simplex.new(part_count, whole) else fail :too_many_bits
  ProportionCodec { simplex, keep_small_weights }
}

// Returns the codec with the fewest bits whose `max_error` is within a fraction of the whole, such
// as 0.01 for one percentage point. Keeping small weights usually takes more bits, and always gets
// a unit for each part, which 64 bits allow for up to 34 parts.
pub fn ProportionCodec.with_tolerance(
  parts: Int,
  fraction: F64,
  keep_small_weights: Bool = false,
) -> ProportionCodec fails BadSetup {
  claim if succeeds { result.parts() == parts and result.max_error() <= fraction }
  claim if succeeds { result.keeps_small_weights() == keep_small_weights }
  claim every bits in 0..=max_bits {
    if ProportionCodec.with_bits(parts, bits, keep_small_weights) returns codec
        and codec.max_error() <= fraction
        and (not keep_small_weights or codec.total() >= parts) {
      succeeds and result.bits() <= bits
    }
  }

  // It never refuses a list for having too many weights to keep.
  claim if succeeds {
    every weights: List<F64> {
      if weights.size == parts and are_weights(weights) { result.accepts(weights) }
    }
  }

  part_count = Parts.of(parts) else fail :bad_part_count
  least_total = if keep_small_weights { part_count } else { 1 }
  for bits in bits_for(u64(part_count))..=max_bits {
    total = largest_total(part_count, bits)
    if total >= least_total and error_bound(part_count, total, keep_small_weights) <= fraction {
      return ProportionCodec.with_total(parts, total, keep_small_weights)
    }
  }

  finest_total = largest_total(part_count, max_bits)
  if finest_total < least_total { fail :too_many_bits }
  fail :tolerance_too_fine(error_bound(part_count, finest_total, keep_small_weights))
}

// The length of each list.
pub fn ProportionCodec.parts(self) -> Size { @simplex.parts }

// What the shares add up to. Passing it to `with_total` gives a codec that decodes the same way.
pub fn ProportionCodec.total(self) -> Size { @simplex.total }

// Whether `encode` gives every weight above zero a share of at least 1.
pub fn ProportionCodec.keeps_small_weights(self) -> Bool { @keep_small_weights }

// The codes run from 0 to one less than this.
pub fn ProportionCodec.code_count(self) -> u64 { @simplex.code_count }

// The width of a code.
pub fn ProportionCodec.bits(self) -> Bits { bits_for(@code_count()) }

// No part comes back further off than this fraction of the whole.
pub fn ProportionCodec.max_error(self) -> F64 {
  error_bound(@simplex.parts, @simplex.total, @keep_small_weights)
}

// Returns the code of the closest shares. Each weight counts as its part of the weights' sum, which
// needn't be one. If small weights are kept, at most `total()` weights can be above zero.
pub fn ProportionCodec.encode(self, weights: [F64]) -> u64 fails BadValue {
  claim never panics
  claim succeeds == @accepts(weights)
  claim if succeeds { result < @code_count() and result < 1 << @bits() }
  claim if succeeds and @keeps_small_weights() {
    keeps_weights(@decode(result), weights)
      and is_settled(@decode(result), exact_sizes(weights), @total())
  }

  claim if succeeds and not @keeps_small_weights() {
    (decoded, exact) = (@decode(result), exact_sizes(weights))
    is_closest(decoded, exact, @total())
      and favors_earlier(decoded, exact, @total())
      and every at, weight in weights { weight != 0.0 or decoded[at] == 0 }
  }

  // The shares are the ordinary ones, unless those lose a weight that has to be kept.
  claim if succeeds {
    closest = closest_shares(weights, @simplex.total)
    @decode(result) == closest or (@keeps_small_weights() and not keeps_weights(closest, weights))
  }

  if weights.size != @parts() { fail :wrong_length(@parts()) }
  shares = if @keep_small_weights {
    closest_keeping_shares(weights, @simplex.total)
  } else {
    closest_shares(weights, @simplex.total)
  }

  proof shares_survive(self, shares)
  @simplex.code_of(shares)
}

// Returns the code of shares that already add up to the total, with no rounding.
pub fn ProportionCodec.encode_shares(self, shares: [Int]) -> u64 fails BadValue {
  claim succeeds == is_sharing(shares, @parts(), @total())
  claim if succeeds { result < @code_count() and result < 1 << @bits() }
  claim if succeeds { result == first_code(shares, @parts(), @total()) }

  if shares.size != @parts() { fail :wrong_length(@parts()) }
  if shares.any(share => share < 0) { fail :negative }

  var sum: i128 = 0
  for share in shares { sum += share }
  if sum != @total() { fail :wrong_total(@total()) }
  @simplex.code_of(shares)
}

// Returns the whole shares that a code stands for. They add up exactly to `total()`.
pub fn ProportionCodec.decode(self, code: u64) -> List<Int> fails UnusedCode {
  claim succeeds == (code < @code_count())
  claim if succeeds {
    result.size == @parts() and result.sum() == @total() and result.all(share => share >= 0)
  }

  claim if succeeds { first_code(result, @parts(), @total()) == code }

  if code >= @code_count() { fail UnusedCode { code, code_count: @code_count() } }
  @simplex.shares_at(code)
}

// Decodes any number to valid shares. A spare code wraps around to one that's in use.
pub fn ProportionCodec.decode_lossy(self, code: u64) -> List<Int> {
  claim never panics
  claim is_sharing(result, @parts(), @total())

  @simplex.shares_at(code % @code_count())
}

// Returns how far off the worst part comes back, as a fraction of the whole.
pub fn ProportionCodec.error(self, weights: [F64]) -> F64 fails BadValue {
  claim never panics

  shares = @simplex.shares_at(@encode(weights))
  worst_gap(shares, exact_weights(weights), @simplex.total)
}

// Finds the list with the largest `error`.
pub fn ProportionCodec.report(self, lists: [List<F64>]) -> Report fails BadItem {
  claim succeeds == every weights in lists { @accepts(weights) }
  claim if succeeds { is_report_on(result, lists.map(weights => @error(weights))) }
  claim if fails BadItem { index, .. } {
    index == lists.find_where(weights => not @accepts(weights))
  }

  measure(lists, weights => @error(weights))
}

fn largest_total(parts: Parts, bits: Bits) -> Total {
  proved require parts <= 1 << bits
  claim ways_to_share(parts, result) is some(ways) and bits_for(ways) <= bits
  claim is_largest_total(result, parts, bits)

  proof counting.one_unit_has_a_way_for_each_part(parts)
  last_fitting(1, max_total, total => {
    ways_to_share(parts, total) is some(ways) and bits_for(ways) <= bits
  })
}

// The worst case is one spare unit that every part has an equal right to. If small weights are
// kept, it's one part that pays a unit for each of the others. A total that's too small for that
// gets a bound of the whole. The last term allows for rounding.
fn error_bound(parts: Parts, total: Total, keep_small_weights: Bool) -> F64 {
  units_off = if keep_small_weights { F64(min(parts - 1, total)) } else { 1.0 - 1.0 / F64(parts) }
  units_off / F64(total) + F64(parts) * 2.0 * F64.epsilon()
}
