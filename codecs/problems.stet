// The ways in which a codec refuses a call.

// No codec fits what was asked for.
pub type BadSetup = too_few_bits(Int) | too_many_bits

BadSetup is Shown {
  fn text(self) -> Text {
    match self {
      :too_few_bits(needed) => "the budget has to be at least {needed} bits"
      :too_many_bits => "a code can't have more than 64 bits"
    }
  }
}

// A value that can't be scaled to a valid one.
pub type BadValue = not_finite | all_zero

BadValue is Shown {
  fn text(self) -> Text {
    match self {
      :not_finite => "a component is infinite or not a number"
      :all_zero => "every component is zero"
    }
  }
}

// A code that the encoder never writes.
pub data UnusedCode { code: u64, code_count: u64 }

UnusedCode is Shown {
  fn text(self) -> Text {
    "code {@code} isn't in use, since there are only {@code_count} codes"
  }
}
