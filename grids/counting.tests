test ways_to_share {
  1, max_total => 1
  2, 255       => 256
  3, 2         => 6
  4, 100       => 176_851
  1000, 1      => 1000
  34, 34       => 14_226_520_737_620_288_370
  35, 34       => none
  5, 145_052   => 18_446_483_332_847_246_040
  5, 145_053   => none
}

test "the table agrees with sharing out each amount in turn" {
  table = WaysTable.new(8, 12)
  for parts in 1..=8 {
    var ways: u64 = 1  // Nothing can be shared out in one way.
    expect table.get(parts, 0) == 0
    for limit in 1..=12 {
      expect table.get(parts, limit) == ways
      ways += ways_to_share(parts, limit) else panic("these counts are small")
    }
  }
}
