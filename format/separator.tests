test "a separator ends at the first byte that differs" {
  expect shortest_separator("the quick brown fox", "the who") == "the w".bytes
  expect shortest_separator("apple", "banana") == "b".bytes
  expect shortest_separator("abc", "abd") == "abd".bytes
}

test "a key that's a prefix of the next needs one more byte" {
  expect shortest_separator("", "zebra") == "z".bytes
  expect shortest_separator("car", "carpet") == "carp".bytes
  expect shortest_separator([0xff], [0xff, 0, 0]) == [0xff, 0]
}
