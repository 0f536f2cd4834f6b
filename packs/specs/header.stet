// The terms that the claims in header.stet use.

part of header

// Each number in turn, seven bits to a byte.
pub spec fn encodings(numbers: [Int]) -> [u8] {
  require every number in numbers { number >= 0 }

  last = numbers.last() else return []
  encodings(numbers[..numbers.size - 1]) + encoding(last)
}
