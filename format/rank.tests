test "a rank is the eight bytes after the prefix" {
  expect rank("id/", "id/") == 0
  expect rank("id/ab", "id/") == 0x6162_0000_0000_0000
  expect rank("id/abcdefghij", "id/") == 0x6162_6364_6566_6768
}

test "a key without the prefix is at one end" {
  expect rank(each("", "id", "hz"), "id/") == 0
  expect rank(each("id0", "j"), "id/") == u64.max_value()
}
