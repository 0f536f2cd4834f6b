// Finds the smallest budget that keeps a caller's own data within a tolerance.

must only panic explicitly

import ../codecs/budget { Bits, max_bits }
import ../codecs/problems { BadItem, BadSetup, BadValue }

// Every budget is tried in turn, since a larger one can be worse for a given list.
pub fn smallest_codec<Codec, Item>(
  items: [Item],
  tolerance: F64,
  fewest_bits: Bits,
  codec_of: fn(Bits) -> Codec fails BadSetup,
  error_of: fn(Codec, Item) -> F64 fails BadValue,
) -> Codec fails BadItem | BadSetup {
  for bits in fewest_bits..max_bits + 1 {
    codec = codec_of(bits)
    if worst_within(items, tolerance, item => error_of(codec, item)) is not none { return codec }
  }

  // The first pass has no limit, so it finds any bad item. The widest budget goes first because
  // it's usually the best, and then the other passes stop early.
  var finest = F64.infinity()
  for bits in reverse fewest_bits..max_bits + 1 {
    codec = codec_of(bits)
    finest = worst_within(items, finest, item => error_of(codec, item)) else finest
  }

  fail BadSetup.tolerance_too_fine(finest)
}

// Returns the worst error that a report would give, or none as soon as that can't be within a
// limit. Most budgets are ruled out by the first few items.
fn worst_within<Item>(items: [Item], limit: F64, error_of: fn(Item) -> F64 fails BadValue) -> F64?
    fails BadItem {
  if not (limit >= 0.0) { return none }

  var worst = 0.0
  for index, item in items {
    error = error_of(item) catch problem { fail BadItem { index, problem } }
    if error > limit { return none }
    if error > worst { worst = error }
  }

  worst
}
