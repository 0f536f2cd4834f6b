// The terms that the claims in proportion.stet use, and the rules about several of its calls.

part of proportion

pub spec fn ProportionCodec.accepts(self, weights: [F64]) -> Bool {
  weights.size == @parts()
    and are_weights(weights)
    and (not @keeps_small_weights() or weights.count(weight => weight > 0.0) <= @total())
}

// A total that's larger by one isn't allowed, or has too many codes for `bits`.
pub spec fn is_largest_total(total: Int, parts: Int, bits: Bits) -> Bool {
  total == 1 << 53 or ways_below(parts - 1, total + 2) >= min((1 << bits) + 1, 1 << 64)
}

pub proof fn shares_survive(codec: ProportionCodec, shares: [Int]) {
  claim if codec.encode_shares(shares) returns code { codec.decode(code) == shares }

  if codec.encode_shares(shares) returns code {
    simplex.same_code_same_shares(codec.decode(code), shares, codec.total(), shares.size)
  }
}

pub proof fn code_survives(codec: ProportionCodec, code: u64) {
  claim if codec.decode(code) returns shares { codec.encode_shares(shares) == code }
}

// Of all the sharings that keep a list's weights, it gets the closest.
pub proof fn kept_shares_are_closest(codec: ProportionCodec, weights: [F64], others: [Int]) {
  require codec.keeps_small_weights(), others.sum() == codec.total(), keeps_weights(others, weights)
  claim if codec.encode(weights) returns code {
    is_preferred(codec.decode(code), others, exact_sizes(weights), codec.total())
  }

  if codec.encode(weights) returns code {
    settled_is_best(codec.decode(code), others, exact_sizes(weights), codec.total())
  }
}

// A list that loses no weight gets the same code, whether or not small weights are kept.
pub proof fn codes_agree(keeper: ProportionCodec, ordinary: ProportionCodec, weights: [F64]) {
  require keeper.keeps_small_weights(), not ordinary.keeps_small_weights()
  require keeper.parts() == ordinary.parts(), keeper.total() == ordinary.total()
  claim if ordinary.encode(weights) returns code and keeps_weights(ordinary.decode(code), weights) {
    keeper.encode(weights) returns same and same == code
  }
}

// A weight that comes back as zero never has an error of 0.
pub proof fn lost_weights_show(codec: ProportionCodec, weights: [F64], at: Size) {
  require at < weights.size, weights[at] != 0.0
  require codec.encode(weights) returns code
    and codec.decode(code) returns shares
    and shares[at] == 0
  claim if codec.error(weights) returns error { error > 0.0 }
}
