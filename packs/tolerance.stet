// Finds the smallest budget that keeps a caller's own data within a tolerance.

must only panic explicitly

import ../codecs/budget { Bits, max_bits }
import ../codecs/problems { BadItem, BadSetup, BadValue }

pub spec fn is_within<Item: Exact>(
  items: [Item],
  limit: F64,
  error_of: fn(Item) -> F64 fails BadValue,
) -> Bool {
  limit >= 0.0 and every item in items { error_of(item) returns error and not (error > limit) }
}

// Every budget is tried in turn, since a larger one can be worse for a given list.
// `worst_at` gives `worst_within` for a budget and a limit.
pub inline fn smallest_budget(
  fewest_bits: Bits,
  tolerance: F64,
  worst_at: fn(Bits, F64) -> F64? fails BadItem | BadSetup,
) -> Bits fails BadItem | BadSetup {
  for bits in fewest_bits..max_bits + 1 {
    if worst_at(bits, tolerance) is not none { return bits }
  }

  // The first pass has no limit, so it finds any bad item. The widest budget goes first because
  // it's usually the best, and then the other passes stop early.
  var finest = F64.infinity()
  for bits in reverse fewest_bits..max_bits + 1 { finest = worst_at(bits, finest) else finest }
  fail BadSetup.tolerance_too_fine(finest)
}

// Returns the worst error that a report would give, or none as soon as that can't be within a
// limit. Most budgets are ruled out by the first few items.
pub fn worst_within<Item>(
  items: [Item],
  limit: F64,
  error_of: fn(Item) -> F64 fails BadValue,
) -> F64? fails BadItem {
  claim (succeeds and result is not none) == is_within(items, limit, error_of)
  claim if fails BadItem { index, .. } { index < items.size and error_of(items[index]) fails }

  if not (limit >= 0.0) { return none }

  var worst = 0.0
  for index, item in items {
    error = error_of(item) catch problem { fail BadItem { index, problem } }
    if error > limit { return none }
    if error > worst { worst = error }
  }

  worst
}
