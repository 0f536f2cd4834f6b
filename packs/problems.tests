test "a refusal's message says what's wrong" {
  expect "{BadPack.wrong_kind(:rotations)}" == "the pack holds rotations"
  expect "{BadPack.too_few_bytes}" == "the bytes end before the pack does"
  expect "{BadPack.spare_code(7)}" == "item 7 has a code that isn't in use"
  expect "{BadIndex { index: -1, count: 3 }}" == "there's no item -1 in a pack of 3 items"
}
