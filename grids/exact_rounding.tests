import ./rounding { Weight, round_to_shares }

test "long weights get the shares of short ones in the same ratios" (sizes: [u8; 4], total: Total) {
  weights: List<Weight> = [sizes[0], sizes[1], sizes[2], Int(sizes[3]) + 1]
  shift = each(0, 63, 2000)
  expect round_exactly(weights.map(weight => Integer.from_int(weight).shl(shift)), total)
    == round_to_shares(weights, total)
}
