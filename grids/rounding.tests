test round_to_shares {
  [1, 1, 1], 100   => [34, 33, 33]
  [0, 5, 0], 7     => [0, 7, 0]
  [2, 3, 3], 1     => [0, 1, 0]
  [14, 14, 72], 10 => [2, 1, 7]
}

expect round_to_shares([1 << 60, 1], 1 << 53) == [1 << 53, 0]

test "no way of sharing is closer" (a: u8, b: u8, c: u8, d: u8) {
  total = each(1, 2, 7)
  weights: List<Weight> = [a, b, c, Int(d) + 1]
  whole = weights.sum()
  picked = squared_miss(round_to_shares(weights, total), weights, whole, total)
  for x in 0..=total {
    for y in 0..=total - x {
      for z in 0..=total - x - y {
        expect picked <= squared_miss([x, y, z, total - x - y - z], weights, whole, total)
      }
    }
  }
}

fn squared_miss(shares: [Int], weights: [Weight], whole: Int, total: Int) -> Int {
  [0, 1, 2, 3].sum(i => (shares[i] * whole - weights[i] * total).pow(2))
}
