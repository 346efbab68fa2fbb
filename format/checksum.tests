fn sealed(contents: [u8], offset: Size, algorithm: Algorithm) -> List<u8> {
  var section = copy contents
  seal(edit section, 0, offset, algorithm)
  section
}

test "the earlier versions' checksum is CRC-32C, lowest byte first" {
  expect sealed("123456789", 0, :crc32c)[9..] == [0x83, 0x92, 0x06, 0xe3]
}

// Files outlive the code that wrote them. This was worked out bit by bit, by another program.
test "a CRC's seed is the low 32 bits of the offset" {
  offset = each(0xfedc_ba98, 0x1_fedc_ba98, 0x00ff_ffff_fedc_ba98)
  expect sealed("123456789", offset, :crc32c)[9..] == [0x72, 0x7c, 0xe6, 0x43]
}

// These came from xxHash's own C library.
test "the fourth version's checksum is the low half of XXH64, whose seed is the whole offset" {
  expect sealed("123456789", 0, :xxh64)[9..] == [0x83, 0xae, 0xe6, 0x40]
  expect sealed("123456789".repeat(15), 0x00ff_ffff_fedc_ba98, :xxh64)[135..]
    == [0xd8, 0x2d, 0xe4, 0x0b]
}

test "each of the offset's low 32 bits changes the checksum" {
  algorithm = each(Algorithm.all)
  expect unseal(sealed("contents", 0, algorithm), 1 << each(0..32), algorithm) fails :damaged(_)
}

test "a section is accepted only at its own offset" (
  contents: List<u8>,
  offset: u32,
  algorithm: Algorithm,
) {
  section = sealed(contents, offset, algorithm)
  expect unseal(section, offset, algorithm) == contents
  expect unseal(section, Int(offset) + 4096, algorithm) fails :damaged(_)
}

test "a section with a flipped bit is refused" {
  algorithm = each(Algorithm.all)
  var section = sealed("contents", 7, algorithm)
  section[each(0..12)] ^= u8(1) << each(0..8)
  expect unseal(section, 7, algorithm) fails :damaged(7)
}

test "a section of zeros is refused, even one that's too short for a checksum" {
  zeros = List.filled(each(0, 3, 4, 100), u8(0))
  expect unseal(zeros, 4096, each(Algorithm.all)) fails :damaged(4096)
}
