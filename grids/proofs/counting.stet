// Lemmas for the claims in counting.stet.

part of counting

pub proof fn ways_only_grow(parts: Int, limit: Int, more_parts: Int, higher_limit: Int) {
  require 0 <= parts <= more_parts, 0 <= limit <= higher_limit
  decreases more_parts + higher_limit
  claim ways_below(parts, limit) <= ways_below(more_parts, higher_limit)

  if limit < higher_limit {
    ways_only_grow(parts, limit, more_parts, higher_limit - 1)
  } else if parts < more_parts {
    ways_only_grow(parts, limit, more_parts - 1, higher_limit)
  }
}

pub proof fn one_unit_has_a_way_for_each_part(parts: Int) {
  require parts >= 1
  decreases parts
  claim ways_below(parts - 1, 2) == parts and ways_below(parts - 1, 1) == 1

  if parts > 1 { one_unit_has_a_way_for_each_part(parts - 1) }
}

// A sharing is a row of units and of dividers between parts, and the two can trade places.
proof fn parts_and_units_swap(parts: Int, units: Int) {
  require parts >= 0, units >= 0
  decreases parts + units
  claim ways_below(parts, units + 1) == ways_below(units, parts + 1)

  if parts > 0 { parts_and_units_swap(parts - 1, units) }
  if units > 0 { parts_and_units_swap(parts, units - 1) }
}

proof fn one_more_part(parts: Int, limit: Int) {
  require parts >= 1, limit >= 0
  decreases parts + limit
  claim parts * ways_below(parts, limit) == (limit + parts - 1) * ways_below(parts - 1, limit)

  if limit > 0 { one_more_part(parts, limit - 1) }
  if parts > 1 { one_more_part(parts - 1, limit) }
}

proof fn formulas(n: Int) {
  require n >= 0
  claim ways_below(1, n) == n
  claim 2 * ways_below(2, n) == n * (n + 1)
  claim 6 * ways_below(3, n) == n * (n + 1) * (n + 2)

  // Each formula follows from the one before it.
  one_more_part(1, n)
  one_more_part(2, n)
  one_more_part(3, n)
}
