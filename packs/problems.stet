// The ways in which a pack refuses a call.

import ./header { PackKind }

// Bytes that can't be opened. A case holds what was found, or for a spare code, its index.
pub type BadPack =
  | wrong_kind(PackKind)
  | unknown_kind(u8)
  | bad_header
  | too_few_bytes
  | too_many_bytes
  | filling_not_zero
  | spare_code(Size)

BadPack is Shown {
  fn text(self) -> Text {
    match self {
      :wrong_kind(kind) => "the pack holds {kind.name}"
      :unknown_kind(byte) => "no kind of pack starts with the byte {byte}"
      :bad_header => "packing never writes this header"
      :too_few_bytes => "the bytes end before the pack does"
      :too_many_bytes => "there are more bytes after the pack"
      :filling_not_zero => "the bits that fill out the last byte aren't all zero"
      :spare_code(index) => "item {index} has a code that isn't in use"
    }
  }
}

// An index that's outside a pack's list.
pub data BadIndex { index: Int, count: Size }

BadIndex is Shown {
  fn text(self) -> Text {
    "there's no item {@index} in a pack of {@count.with_noun("item", "items")}"
  }
}
