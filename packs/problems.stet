// The ways in which a pack refuses a call.

// Bytes that can't be opened.
pub type BadPack = too_few_bytes | too_many_bytes | filling_not_zero | spare_code(Size)

BadPack is Shown {
  fn text(self) -> Text {
    match self {
      :too_few_bytes => "the bytes end before the pack does"
      :too_many_bytes => "there are more bytes after the pack"
      :filling_not_zero => "the bits that fill out the last byte aren't all zero"
      :spare_code(index) => "item {index} has a code that isn't in use"
    }
  }
}

// An index that's outside a pack's list.
pub data BadIndex { index: Int, count: Size }

BadIndex is Shown {
  fn text(self) -> Text {
    "there's no item {@index} in a pack of {@count.with_noun("item", "items")}"
  }
}
