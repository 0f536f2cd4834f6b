// The terms that the claims in tolerance.stet use.

part of tolerance

pub spec fn is_within<Item: Exact>(
  items: [Item],
  limit: F64,
  error_of: fn(Item) -> F64 fails BadValue,
) -> Bool {
  limit >= 0.0 and every item in items { error_of(item) returns error and not (error > limit) }
}

// A bare `fails` won't do here. Only as the condition of an `if` does it say that the call ends,
// which a proof has to know before it can use that call's claims.
spec fn is_refused<Item: Exact>(item: Item, error_of: fn(Item) -> F64 fails BadValue) -> Bool {
  if error_of(item) fails { return true }
  false
}

spec fn Pass.has_indexes_below(self, count: Int) -> Bool {
  (if @worst_index is some(at) { at < count }) and every index in @misses { index < count }
}
