fn finished(edit builder: BlockBuilder) -> List<u8> {
  var out = List<u8>()
  builder.finish(edit out, 0, :xxh64)
  out
}

test "a block, worked by hand" {
  var builder = BlockBuilder(4096, 2)
  expect builder.add("car", 0, "1") and builder.add("cart", 3, "") and builder.add("cat", 2, "22")

  block = finished(edit builder)
  expect block[..block.size - checksum_size] == concat([
    [0, 3, 1],
    "car1",
    [3, 1, 0],
    "t",
    [0, 3, 2],
    "cat22",
    [0, 0, 0, 0, 11, 0, 0, 0],
    [2, 0, 0, 0],
  ])
}

test "a record is taken exactly when the finished block would fit" {
  value = List.filled(each(0, 127, 128, 16_383, 16_384), u8(7))
  interval = each(1, 2)
  var roomy = BlockBuilder(1 << 20, interval)
  expect roomy.add("a", 0, "") and roomy.add("ab", 1, value)
  size = finished(edit roomy).size

  var exact = BlockBuilder(size, interval), tight = BlockBuilder(size - 1, interval)
  expect exact.add("a", 0, "") and exact.add("ab", 1, value)
  expect tight.add("a", 0, "") and not tight.add("ab", 1, value)
}

test "each block starts with a whole key, however small the block size" {
  var builder = BlockBuilder(1, 16)
  expect builder.add("car", 0, "")
  _ = finished(edit builder)
  expect builder.add("cart", 3, "")
  expect finished(edit builder).starts_with(concat([[0, 4, 0], "cart"]))
}

test "a deletion is taken exactly when the finished block would fit" {
  var exact = BlockBuilder(21, 2), tight = BlockBuilder(20, 2)
  expect exact.add("a", 0, "") and exact.add("ab", 1, "", is_deletion: true)
  expect tight.add("a", 0, "") and not tight.add("ab", 1, "", is_deletion: true)
  expect finished(edit exact).size == 21
}
