import ./checksum { seal }

fn decoded(section: [u8], offset: Size) -> Directory {
  Directory.decode(section, offset, proof_only([]))
}

// Each of its blocks has 100 bytes.
fn directory_of(separators: [Str], blocks_end: Size) -> Directory {
  var section = List<u8>()
  for separator in separators { put_entry(edit section, separator, 100) }
  seal(edit section, 0, blocks_end)
  decoded(section, blocks_end)
}

test "a key belongs to the last block whose separator is no later" {
  directory = directory_of(["", "c", "cat", "d"], 400)
  keys = ["", "bz", "c", "cas", "cat", "cz", "d", "zebra"]
  expect keys.map(key => directory.block_for(key) else 99) == [0, 0, 1, 1, 2, 2, 3, 3]
  expect directory.offset(2) == 200 and directory.offset(4) == 400
}

test "an empty directory has no block for any key" {
  expect directory_of([], 0).block_for("a") is none
}

test "separators have to rise from the empty string" {
  expect directory_of(["a", "b", "c"], 300) fails :damaged(300)
  expect directory_of(["", "b", each("", "a", "b")], 300) fails :damaged(300)
}

test "the blocks have to end where the directory starts" {
  expect directory_of(["", "b"], each(0, 199, 201)) fails :damaged(_)
}

test "an entry that's cut short is refused" {
  entries: List<List<u8>> = [[0x80], [100], [100, 1], [50, 0, 50, 2, 'a']]
  var section = copy each(entries)
  seal(edit section, 0, 100)
  expect decoded(section, 100) fails :damaged(100)
}

test "blocks may be larger than 4 GiB, and start beyond it" {
  var section = List<u8>()
  put_entry(edit section, "", 5 << 30)
  put_entry(edit section, "m", 1 << 50)
  seal(edit section, 0, (5 << 30) + (1 << 50))
  directory = decoded(section, (5 << 30) + (1 << 50))
  expect directory.offset(1) == 5 << 30 and directory.size_of_blocks(1, 2) == 1 << 50
}
