test "a refusal's message says what would be accepted" {
  expect "{BadSetup.too_few_bits(6)}" == "the budget has to be at least 6 bits"
  expect "{BadSetup.tolerance_too_fine(0.25)}" == "the tolerance has to be at least 0.25"
  expect "{BadValue.wrong_total(100)}" == "the shares have to add up to 100"
  expect "{BadValue.too_many_to_keep(3)}" == "at most 3 weights can be above zero"

  item = BadItem { index: 7, problem: :wrong_length(1) }
  expect "{item}" == "item 7: the list has to have 1 part"

  unused = UnusedCode { code: 6, code_count: 6 }
  expect "{unused}" == "code 6 isn't in use, since there are only 6 codes"
}
