// A binary search over a range of numbers.

must not panic

// Returns the last number from `first` to `last` that fits. Those that fit have to come before
// those that don't, and `first` is taken to fit.
pub inline fn last_fitting(first: Size, last: Size, fits: pure fn(Size) -> Bool) -> Size {
  proved require first <= last
  claim first <= result <= last

  var low = first, high = last
  while low < high {
    invariant first <= low <= high <= last
    invariant low == first or fits(low)
    invariant high == last or not fits(high + 1)
    decreases high - low

    middle = high - (high - low) / 2
    if fits(middle) { low = middle } else { high = middle - 1 }
  }

  low
}
