import ./rounding { Weight, round_to_shares }

test "long weights get the shares of short ones in the same ratios" (sizes: [u8; 4], total: Total) {
  weights: List<Weight> = [sizes[0], sizes[1], sizes[2], Int(sizes[3]) + 1]
  shift = each(0, 63, 2000)
  expect round_exactly(weights.map(weight => Integer.from_int(weight).shl(shift)), total)
    == round_to_shares(weights, total)
}

fn restored(weights: [Weight], total: Total) -> List<Int> {
  exact = weights.map(weight => Integer.from_int(weight))
  restore_lost_weights(round_exactly(exact, total), exact, total)
}

test restored {
  [1, 1, 1], 100        => [34, 33, 33]
  [1000, 0, 1], 10      => [9, 0, 1]
  [600, 394, 3, 3], 100 => [59, 39, 1, 1]
  [50, 50, 1], 10       => [5, 4, 1]
  [1, 1000, 1, 1], 4    => [1, 1, 1, 1]
  [60, 939, 1], 10      => [1, 8, 1]  // The first share is the furthest over, but has only one unit.
}
