// Largest remainders, as in rounding.stet, for weights of any size. This is much slower.

must only panic explicitly

part specs/exact_rounding, proofs/exact_rounding

import big { Integer, Nat, power }
import ./counting { Total }
import ./floats { smallest_error }
import ./rounding { favors_earlier, is_closest, shortfall }

pub fn round_exactly(weights: [Integer], total: Total) -> List<Int> {
  proved require values_of(weights).sum() > 0, every weight in weights { weight.value() >= 0 }
  claim result.sum() == total and every share in result { share >= 0 }
  claim is_closest(result, values_of(weights), total)
  claim favors_earlier(result, values_of(weights), total)

  whole = sum_of(weights)
  var shares = List<Int>(), shortfalls = List<Integer>(), spare: Int = total
  for at, weight in weights {
    invariant shares.size == at and shortfalls.size == at
    invariant every i in 0..at {
      shortfalls[i].value() == shortfall(shares[i], weights[i].value(), whole.value(), total)
        and shares[i] >= 0
        and 0 <= shortfalls[i].value() < whole.value()
    }

    invariant spare == total - shares.sum() and 0 <= spare <= total
    invariant values_of(shortfalls).sum() >= 0
    invariant values_of(shortfalls).sum()
      == values_of(weights)[..at].sum() * total - shares.sum() * whole.value()

    share = rounded_down(weight, whole, total)
    prove values_of(weights)[..at].sum() + weight.value() <= whole.value()
    proof stays_within_total(
      shares.sum() + share,
      values_of(weights)[..at].sum() + weight.value(),
      whole.value(),
      total,
    )
    shares.push(share)
    shortfalls.push(shortfall_of(share, weight, whole, total))
    spare -= share
  }

  while spare > 0 {
    invariant every i in 0..weights.size {
      shortfalls[i].value() == shortfall(shares[i], weights[i].value(), whole.value(), total)
        and shares[i] >= 0
        and shortfalls[i].value().abs() < whole.value()
    }

    invariant every i in 0..weights.size {
      every j in 0..weights.size {
        shortfalls[i].value() - shortfalls[j].value() + Int(i < j) <= whole.value()
      }
    }

    invariant spare >= 0 and spare == total - shares.sum()
    invariant values_of(shortfalls).sum() == spare * whole.value()

    neediest = find_largest(shortfalls)
    prove shortfalls[neediest].value() > 0
    shares[neediest] += 1
    shortfalls[neediest] = shortfalls[neediest].sub(whole)
    spare -= 1
  }

  shares
}

// Turns the closest shares into the closest that give every weight above zero a unit. Each unit
// comes from the share that's furthest over its exact part, of those that have one to spare.
pub fn restore_lost_weights(closest: [Int], weights: [Integer], total: Total) -> List<Int> {
  proved require is_settled(closest, values_of(weights), total), closest.sum() == total
  proved require every at, weight in weights {
    closest[at] >= 0 and weight.value() >= 0 and (closest[at] == 0 or weight.value() > 0)
  }

  proved require values_of(weights).count(weight => weight > 0) <= total
  claim never panics
  claim is_settled(result, values_of(weights), total) and result.sum() == total
  claim every at, weight in weights { result[at] >= 0 and (result[at] > 0) == (weight.value() > 0) }

  whole = sum_of(weights)
  var shares = copy closest
  for at, weight in weights {
    invariant is_settled(shares, values_of(weights), total) and shares.sum() == total
    invariant every i, share in shares { share >= 0 and (share == 0 or weights[i].value() > 0) }

    if shares[at] > 0 or weight.is_zero() { continue }
    proof a_unit_is_spare(shares, values_of(weights), at)
    giver = find_giver(shares, weights, whole, total)
    shares[giver] -= 1
    shares[at] = 1
  }

  shares
}

// In a tie, the later part gives up its unit.
fn find_giver(shares: [Int], weights: [Integer], whole: Integer, total: Total) -> Size {
  proved require shares.size == weights.size, shares.any(share => share > 1)
  claim never panics
  claim result < shares.size and shares[result] > 1
  claim every at, share in shares {
    share <= 1
      or shortfall(shares[result], weights[result].value(), whole.value(), total) + Int(result < at)
        <= shortfall(share, weights[at].value(), whole.value(), total)
  }

  var giver = shares.find_where(share => share > 1) else panic("some share has a unit to spare")
  var least = shortfall_of(shares[giver], weights[giver], whole, total)
  for at in giver + 1..shares.size {
    invariant least.value()
      == shortfall(shares[giver], weights[giver].value(), whole.value(), total)

    if shares[at] <= 1 { continue }
    short = shortfall_of(shares[at], weights[at], whole, total)
    if short.compare(least) <= 0 { (giver, least) = (at, short) }
  }

  giver
}

// Returns how far off the worst share is, as a fraction of the total. This works in integers,
// since a gap on a fine grid is smaller than the rounding of a share's own fraction.
pub fn worst_gap(shares: [Int], weights: [Integer], total: Total) -> F64 {
  proved require shares.size == weights.size, values_of(weights).sum() > 0

  whole = sum_of(weights)
  gaps =
    List.filled_by(shares.size, at => shortfall_of(shares[at], weights[at], whole, total).abs())
  ratio_of(gaps[find_largest(gaps)].magnitude, whole.mul_int(total).magnitude)
}

// `divide_to_float` doesn't claim when it has an answer, so a caller couldn't rule out a panic.
fn ratio_of(above: Nat, below: Nat) -> F64 {
  proved require below.value() > 0
  claim never panics
  claim if above.value() > 0 { result > 0.0 }

  // The quotient gets over 60 bits. Its last marks a remainder, so that it can't pass for a tie.
  (up, down) = (below.bit_length() + 62, above.bit_length())
  proof quotient_fits(above.value(), below.value(), down, below.bit_length())
  division = above.shl(up).long_div_rem(below.shl(down)) else panic("the divisor isn't zero")
  quotient = division.quotient.to_u64() else panic("the quotient has at most 63 bits")
  ratio = F64(quotient | u64(not division.remainder.is_zero())).ldexp(down - up)
  if ratio > 0.0 or above.is_zero() { ratio } else { smallest_error }
}

fn rounded_down(weight: Integer, whole: Integer, total: Total) -> Int {
  proved require 0 <= weight.value() <= whole.value(), whole.value() > 0
  claim never panics
  claim 0 <= result <= total
  claim 0 <= shortfall(result, weight.value(), whole.value(), total) < whole.value()

  // `div_rem` is recursive, so it can't be proved never to panic.
  division =
    weight.mul_int(total).magnitude.long_div_rem(whole.magnitude) else panic("the whole isn't zero")
  Int(division.quotient.to_u64() else panic("a share is at most the total"))
}

fn shortfall_of(share: Int, weight: Integer, whole: Integer, total: Total) -> Integer {
  claim result.value() == shortfall(share, weight.value(), whole.value(), total)

  weight.mul_int(total).sub(whole.mul_int(share))
}

fn sum_of(numbers: [Integer]) -> Integer {
  claim result.value() == values_of(numbers).sum()

  var sum = Integer.from_int(0)
  for number in numbers { sum = sum.add(number) }

  sum
}

fn find_largest(numbers: [Integer]) -> Size {
  proved require numbers.size > 0
  claim result < numbers.size
  claim every at, number in numbers { number.value() + Int(at < result) <= numbers[result].value() }

  var largest = 0
  for at in 1..numbers.size {
    invariant 0 <= largest < at

    if numbers[at].compare(numbers[largest]) > 0 { largest = at }
  }

  largest
}
