// Lemmas for the claims in hypercube.stet.

part of hypercube

proof fn digit_comes_back(rest: Int, digit: Int, radix: Int) {
  require rest >= 0, 0 <= digit < radix
  claim (rest * radix + digit) / radix == rest and (rest * radix + digit) % radix == digit
}

proof fn quotient_is_below(number: Int, limit: Int, radix: Int) {
  require radix > 0, 0 <= number < limit * radix
  claim 0 <= number / radix < limit
}
