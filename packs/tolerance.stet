// Finds the smallest budget that keeps a caller's own data within a tolerance.
//
// An item that rules out one budget is likely to rule out the next. So the search keeps the indexes
// of such items, its suspects, and tries them before it reads the whole list.

must only panic explicitly

import ../codecs/budget { Bits, max_bits }
import ../codecs/problems { BadItem, BadSetup, BadValue }

pub spec fn is_within<Item: Exact>(
  items: [Item],
  limit: F64,
  error_of: fn(Item) -> F64 fails BadValue,
) -> Bool {
  limit >= 0.0 and every item in items { error_of(item) returns error and not (error > limit) }
}

// As an `if`'s condition, `fails` also says that the call ends, which lets a proof use its claims.
spec fn is_refused<Item: Exact>(item: Item, error_of: fn(Item) -> F64 fails BadValue) -> Bool {
  not (if error_of(item) fails { false })
}

// Every budget is tried in turn, since a larger one can be worse for a given list.
pub inline fn smallest_budget<Item, Codec: Owned>(
  items: [Item],
  tolerance: F64,
  fewest_bits: Bits,
  codec_for: fn(Bits) -> Codec fails BadSetup,
  error_of: fn(Codec, Item) -> F64 fails BadValue,
) -> Bits fails BadItem | BadSetup {
  var suspects = List<Size>(), tried = List<Codec>()
  for bits in fewest_bits..max_bits + 1 {
    codec = codec_for(bits)
    if worst_within(items, edit suspects, tolerance, item => error_of(codec, item)) is not none {
      return bits
    }

    tried.push(codec)
  }

  fail BadSetup.tolerance_too_fine(finest_tolerance(items, suspects, tried, error_of))
}

// Returns the smallest worst error that any of the codecs reaches. They come coarsest first.
fn finest_tolerance<Item, Codec>(
  items: [Item],
  take suspects: List<Size>,
  codecs: [Codec],
  error_of: fn(Codec, Item) -> F64 fails BadValue,
) -> F64 fails BadItem {
  proved require not codecs.is_empty(), every index in suspects { index < items.size }

  // A tolerance that's negative or isn't a number finds no suspects, so look for them within 0.
  if suspects.is_empty()
      and worst_within(items, edit suspects, 0.0, item => error_of(codecs[0], item)) is not none {
    return 0.0
  }

  // The widest codec goes first because it's usually the best. It has nothing to beat, so its pass
  // finds any bad item. Each pass leaves a suspect that keeps its codec from a second turn.
  var finest = F64.infinity(), next: Size? = codecs.size - 1
  for _ in 0..codecs.size {
    turn = next.take() else break
    limit = just_under(finest)
    finest =
      worst_within(items, edit suspects, limit, item => error_of(codecs[turn], item)) else finest

    // The next turn goes to the codec that does best on the suspects, if it could be finer still.
    var best = finest
    for at, codec in reverse codecs {
      best = worst_suspect(items, suspects, just_under(best), item => error_of(codec, item))
        else continue
      next = at
    }
  }

  finest
}

// Returns the worst error that a report would give, or none if that isn't within a limit. Either
// way, an item that shows this is among the suspects afterward.
fn worst_within<Item>(
  items: [Item],
  edit suspects: List<Size>,
  limit: F64,
  error_of: fn(Item) -> F64 fails BadValue,
) -> F64? fails BadItem {
  proved require every index in suspects { index < items.size }
  claim every index in suspects { index < items.size }
  claim (succeeds and result is not none) == is_within(items, limit, error_of)
  claim if fails BadItem { index, .. } { index < items.size and is_refused(items[index], error_of) }

  var worst = try worst_suspect(items, suspects, limit, error_of)

  // Carrying on from the newest suspect saves reading the items before it again and again. Items
  // are still first read in order, so a bad one is the first in the list.
  start = suspects.last() else 0
  var worst_index: Size? = none
  for step in start..start + items.size {
    invariant if worst > limit { not is_within(items, limit, error_of) }
    invariant worst >= 0.0
    invariant worst > limit or is_within(items[start..min(step, items.size)], limit, error_of)
    invariant worst > limit or is_within(items[..max(step - items.size, 0)], limit, error_of)

    index = if step < items.size { step } else { step - items.size }
    error = error_of(items[index]) catch problem { fail BadItem { index, problem } }
    if error > worst { (worst, worst_index) = (error, index) }
    if error > limit {
      // Going on finds all of a mostly plain list's detailed items at once. There's room for as
      // many as can be tried at every budget for the price of one pass.
      suspects.push(index)
      if suspects.size > items.size / max_bits { return none }
    }
  }

  if worst > limit { return none }
  if worst_index is some(index) { suspects.push(index) }
  worst
}

// Returns the suspects' worst error, or none as soon as that can't be within a limit. The newest
// goes first, since it's the likeliest to miss.
fn worst_suspect<Item>(
  items: [Item],
  suspects: [Size],
  limit: F64,
  error_of: fn(Item) -> F64 fails BadValue,
) -> F64? fails BadItem {
  proved require every index in suspects { index < items.size }
  claim if succeeds and result is some(worst) {
    0.0 <= worst <= limit
  } else {
    not is_within(items, limit, error_of)
  }

  claim if fails BadItem { index, .. } { index < items.size and is_refused(items[index], error_of) }

  if not (limit >= 0.0) { return none }

  var worst = 0.0
  for index in reverse suspects {
    error = error_of(items[index]) catch problem { fail BadItem { index, problem } }
    if error > limit { return none }
    if error > worst { worst = error }
  }

  worst
}

// A budget that only ties is ruled out too, since every budget can lose the same tiny component.
fn just_under(error: F64) -> F64 { error.nextafter(-1.0) }
