import codec

// The checksum was worked out bit by bit, by a program that shares no code with this one.
test "a footer far into a file, byte for byte" {
  (version, magic) = each(
    (Version.first, "SBTABLE1"),
    (Version.second, "sbtable2"),
    (Version.third, "DELETES3"),
    (Version.fourth, "xxhashv4"),
  )
  var footer = List<u8>()
  put_footer(edit footer, version, 0x00f1_e2d3_c4b5_a697, 0x00f1_e2d3_c4b5_a700)
  expect codec.hex(footer) == "97a6b5c4d3e2f100" + "c0421469" + codec.hex(magic)
}

test "every bit of the directory's offset reads back" {
  directory_offset = 1 << each(0..56)
  version = each(Version.all)
  var footer = List<u8>()
  put_footer(edit footer, version, directory_offset, directory_offset + 4)
  expect read_footer(footer, directory_offset + 4) == Footer { version, directory_offset }
}

test "the directory can't start after the footer" {
  var footer = List<u8>()
  put_footer(edit footer, each(Version.all), each(101, (1 << 32) + 50), 100)
  expect read_footer(footer, 100) fails :damaged(100)
}
