// Finds the smallest budget that keeps a caller's own data within a tolerance.
//
// An item that rules out one budget is likely to rule out the next. So the search keeps the indexes
// of such items, its suspects, and tries them before it makes a pass over the whole list.

must only panic explicitly

part specs/tolerance

import ../codecs/budget { Bits, max_bits }
import ../codecs/problems { BadItem, BadSetup, BadValue }

// Returns the smallest budget, from `fewest_bits` up, at which no item's error is above the
// tolerance. Each is tried in turn, since a larger one can be worse for a given list. If none will
// do, this fails with `tolerance_too_fine`, and offers the smallest worst error of any budget.
//
// A bad item is refused before that, whatever the tolerance, since neither a budget nor an offer is
// given until some pass has read the whole list. It's always the first bad item that's named. A bad
// item is bad at every budget, and a pass only starts from an item that has been read already, so
// no item is read until all those before it have been.
pub inline fn smallest_budget<Item, Codec: Owned>(
  items: [Item],
  tolerance: F64,
  fewest_bits: Bits,
  codec_for: fn(Bits) -> Codec fails BadSetup,
  error_of: fn(Codec, Item) -> F64 fails BadValue,
) -> Bits fails BadItem | BadSetup {
  var suspects = List<Size>(), ruled_out = List<Codec>()
  for bits in fewest_bits..max_bits + 1 {
    codec = codec_for(bits)
    if try_codec(items, edit suspects, tolerance, item => error_of(codec, item)) is not none {
      return bits
    }

    ruled_out.push(codec)
  }

  // A tolerance that's negative or isn't a number rules out every budget without reading an item.
  // Trying the coarsest codec within 0 then finds some suspects, or shows that 0 is on offer.
  if not (tolerance >= 0.0) {
    worst = try_codec(items, edit suspects, 0.0, item => error_of(ruled_out[0], item))
    if worst is not none { fail BadSetup.tolerance_too_fine(0.0) }
  }

  fail BadSetup.tolerance_too_fine(finest_tolerance(items, suspects, ruled_out, error_of))
}

// Returns the smallest worst error that any of the codecs reaches. They come coarsest first.
fn finest_tolerance<Item, Codec>(
  items: [Item],
  take suspects: List<Size>,
  codecs: [Codec],
  error_of: fn(Codec, Item) -> F64 fails BadValue,
) -> F64 fails BadItem {
  proved require not codecs.is_empty(), every index in suspects { index < items.size }

  // The widest codec goes first because it's usually the best. It has nothing to beat, so its pass
  // reads the whole list. Each try leaves a suspect that keeps its codec from being picked again.
  var finest = F64.infinity(), at: Size = codecs.size - 1
  for _ in 0..codecs.size {
    worst = try_codec(items, edit suspects, just_under(finest), item => error_of(codecs[at], item))
    finest = worst else finest
    at = find_challenger(items, suspects, finest, codecs, error_of) else break
  }

  finest
}

// Returns the position of the codec that does best on the suspects, or none if they show that no
// codec can beat an error.
fn find_challenger<Item, Codec>(
  items: [Item],
  suspects: [Size],
  to_beat: F64,
  codecs: [Codec],
  error_of: fn(Codec, Item) -> F64 fails BadValue,
) -> Size? fails BadItem {
  proved require every index in suspects { index < items.size }
  claim if succeeds and result is some(at) { at < codecs.size }

  var challenger: Size? = none, best = to_beat
  for at, codec in reverse codecs {
    worst = try_suspects(items, suspects, just_under(best), item => error_of(codec, item))
    if worst is some(error) { (challenger, best) = (at, error) }
  }

  challenger
}

// A budget that only ties is ruled out too, since every budget can lose the same tiny component.
fn just_under(error: F64) -> F64 { error.nextafter(-1.0) }

// Returns the worst error that a report would give with one codec, or none if that isn't within a
// limit. Either way, an item that shows this is among the suspects afterward.
fn try_codec<Item>(
  items: [Item],
  edit suspects: List<Size>,
  limit: F64,
  error_of: fn(Item) -> F64 fails BadValue,
) -> F64? fails BadItem {
  proved require every index in suspects { index < items.size }
  claim every index in suspects { index < items.size }
  claim (succeeds and result is not none) == is_within(items, limit, error_of)
  claim if fails BadItem { index, .. } { index < items.size and is_refused(items[index], error_of) }

  worst = try try_suspects(items, suspects, limit, error_of)

  // Starting from the newest suspect saves reading the items before it again and again.
  start = suspects.last() else 0
  var pass = Pass { limit, max_misses: room_for_suspects(items.size, suspects.size), worst }
  pass.read(items, start, items.size, error_of)
  pass.read(items, 0, start, error_of)

  if not pass.misses.is_empty() {
    suspects.extend(pass.misses)
    return none
  }

  if pass.worst_index is some(index) { suspects.push(index) }
  pass.worst
}

// Returns the suspects' worst error, or none as soon as that can't be within a limit. The newest
// goes first, since it's the likeliest to miss.
fn try_suspects<Item>(
  items: [Item],
  suspects: [Size],
  limit: F64,
  error_of: fn(Item) -> F64 fails BadValue,
) -> F64? fails BadItem {
  proved require every index in suspects { index < items.size }
  claim if succeeds and result is some(worst) {
    0.0 <= worst <= limit
  } else {
    not is_within(items, limit, error_of)
  }

  claim if fails BadItem { index, .. } { index < items.size and is_refused(items[index], error_of) }

  if not (limit >= 0.0) { return none }

  var worst = 0.0
  for index in reverse suspects {
    error = error_of(items[index]) catch problem { fail BadItem { index, problem } }
    if error > limit { return none }
    if error > worst { worst = error }
  }

  worst
}

// How many more suspects a pass may find. One is enough to rule out its budget, but going on finds
// all of a mostly plain list's detailed items at once. So there's room for as many as can be tried
// at every budget for the price of one pass, and always for one more.
fn room_for_suspects(item_count: Size, suspect_count: Size) -> Size {
  affordable = item_count / max_bits
  max(affordable - suspect_count, 0) + 1
}

// What a pass over the list has found with one codec. A miss is an item whose error is above the
// limit. `worst_index` is none until some item is worse than the error that the pass started with.
data Pass {
  limit: F64,
  max_misses: Size,
  worst: F64,
  worst_index: Size? = none,
  misses: List<Size> = [],
}

// Reads the items from `start` up to `end`, or until the pass has all the misses that it may find.
fn Pass.read<Item>(
  edit self,
  items: [Item],
  start: Size,
  end: Size,
  error_of: fn(Item) -> F64 fails BadValue,
) fails BadItem {
  proved require start <= end <= items.size, @limit >= 0.0, @max_misses > 0
  proved require @has_indexes_below(items.size)
  claim @has_indexes_below(items.size)
  claim (succeeds and @misses.is_empty())
    == ((old @misses).is_empty() and is_within(items[start..end], @limit, error_of))
  claim if fails BadItem { index, .. } {
    start <= index < end and is_refused(items[index], error_of)
  }

  for index in start..end {
    if @misses.size >= @max_misses { return }

    error = error_of(items[index]) catch problem { fail BadItem { index, problem } }
    if error > @worst { (@worst, @worst_index) = (error, index) }
    if error > @limit { @misses.push(index) }
  }
}
