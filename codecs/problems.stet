// The ways in which a codec refuses a call.

// No codec fits what was asked for.
pub type BadSetup =
  | too_few_bits(Int)
  | too_many_bits
  | bad_part_count
  | bad_total
  | tolerance_too_fine(F64)

BadSetup is Shown {
  fn text(self) -> Text {
    match self {
      :too_few_bits(needed) => "the budget has to be at least {needed} bits"
      :too_many_bits => "a code can't have more than 64 bits"
      :bad_part_count => "a list has to have from 1 to 2^56 parts"
      :bad_total => "the total has to be from 1 to 2^53"
      :tolerance_too_fine(finest) => "the tolerance has to be at least {finest}"
    }
  }
}

// A value that can't be packed. The number in a case is the one that the codec expected.
pub type BadValue =
  | not_finite
  | all_zero
  | negative
  | wrong_length(Int)
  | wrong_total(Int)
  | too_many_to_keep(Int)

BadValue is Shown {
  fn text(self) -> Text {
    match self {
      :not_finite => "a component is infinite or not a number"
      :all_zero => "every component is zero"
      :negative => "a proportion is negative"
      :wrong_length(parts) => "the list has to have {parts.with_noun("part", "parts")}"
      :wrong_total(total) => "the shares have to add up to {total}"
      :too_many_to_keep(most) => "at most {most.with_noun("weight", "weights")} can be above zero"
    }
  }
}

// The first item that can't be packed, in a list that was given to `report`, `write` or
// `write_within`.
pub data BadItem { index: Size, problem: BadValue }

BadItem is Shown {
  fn text(self) -> Text { "item {@index}: {@problem}" }
}

// A code that the encoder never writes.
pub data UnusedCode { code: u64, code_count: u64 }

UnusedCode is Shown {
  fn text(self) -> Text {
    "code {@code} isn't in use, since there are only {@code_count} codes"
  }
}
