// Rounds weights to whole shares of a total, by the method of largest remainders. It works in
// integers, so no rounding error can leave the sum one short.

must only panic explicitly

part specs/rounding

import ./counting { Total }

pub const weight_bits = 60

pub type Weight = Int where 0 <= it <= 1 << weight_bits

pub fn round_to_shares(weights: [Weight], total: Total) -> List<Int> {
  proved require weights.sum() > 0
  claim result.sum() == total and every share in result { share >= 0 }
  claim is_closest(result, weights, total)
  claim favors_earlier(result, weights, total)
  claim every i, weight in weights {
    if weight == 0 { result[i] == 0 }
  }

  whole = sum_of(weights)
  var shares = List.filled(weights.size, 0), shortfalls = List.filled(weights.size, i128(0))
  var spare: Int = total
  for at, weight in weights {
    // Each share so far is its exact part, rounded down.
    invariant every i in 0..at {
      shortfalls[i] == shortfall(shares[i], weights[i], whole, total)
        and shares[i] >= 0
        and 0 <= shortfalls[i] < whole
    }

    invariant spare == total - shares.sum() and 0 <= spare <= total
    invariant shortfalls.sum() >= 0
    invariant shortfalls.sum() == weights[..at].sum() * total - shares.sum() * whole

    exact = i128(weight) * total
    share = exact / whole
    shares[at] = Int(share)
    shortfalls[at] = exact - share * whole
    spare -= Int(share)
  }

  // The spare units are fewer than the parts, and no more than the total. One of those is at most
  // 34 when the codes fit in 64 bits, so a scan for each unit is quicker than a sort.
  while spare > 0 {
    invariant every i in 0..weights.size {
      shortfalls[i] == shortfall(shares[i], weights[i], whole, total)
        and shares[i] >= 0
        and -whole < shortfalls[i] < whole
    }

    invariant every i in 0..weights.size {
      every j in 0..weights.size { shortfalls[i] - shortfalls[j] + Int(i < j) <= whole }
    }

    invariant spare >= 0 and spare == total - shares.sum() and shortfalls.sum() == spare * whole

    neediest = find_largest(shortfalls)

    // The shortfalls add up to the spare units, so the largest is above 0.
    prove shortfalls[neediest] > 0
    shares[neediest] += 1
    shortfalls[neediest] -= whole
    spare -= 1
  }

  shares
}

pub fn sum_of(weights: [Weight]) -> i128 {
  claim result == weights.sum() and 0 <= result <= weights.size << weight_bits

  var sum: i128 = 0
  for weight in weights { sum += weight }
  sum
}

fn find_largest(numbers: [i128]) -> Size {
  proved require numbers.size > 0
  claim result < numbers.size and every number in numbers { number <= numbers[result] }
  claim every at in 0..result { numbers[at] < numbers[result] }

  var largest = 0
  for at in 1..numbers.size {
    if numbers[at] > numbers[largest] { largest = at }
  }

  largest
}
