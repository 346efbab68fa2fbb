test "an error says what's wrong, and where" {
  expect "{ReadError.not_a_table}" == "this isn't a sorted block table, or its end is missing"
  expect "{ReadError.damaged(17)}" == "the table is damaged in the section that starts at byte 17"
  expect "{ReadError.too_large(9)}"
    == "the section that starts at byte 9 is too large for the limit"
}
