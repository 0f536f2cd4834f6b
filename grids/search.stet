// A binary search over a range of numbers.

must not panic

// Returns the last number from `first` to `last` that fits. Those that fit have to come before
// those that don't, and `first` is taken to fit.
pub inline fn last_fitting(first: Size, last: Size, fits: pure fn(Size) -> Bool) -> Size {
  proved require first <= last

  var low = first, high = last
  while low < high {
    middle = high - (high - low) / 2
    if fits(middle) { low = middle } else { high = middle - 1 }
  }

  low
}
