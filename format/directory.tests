import ./checksum { seal }

fn decoded(section: [u8], offset: Size, version: Version) -> Directory {
  Directory.decode(section, offset, version, proof_only([]))
}

fn some_checksum(version: Version) -> List<u8> { List.filled(version.listed_size(), u8(7)) }

// Each of its blocks has 100 bytes. The test runs once for each version.
fn directory_of(separators: [Str], blocks_end: Size) -> Directory {
  version = each(Version.all)
  var section = List<u8>()
  for separator in separators {
    put_entry(edit section, 100, some_checksum(version), separator)
  }

  seal(edit section, 0, blocks_end, version.algorithm)
  decoded(section, blocks_end, version)
}

test "a key belongs to the last block whose separator is no later" {
  directory = directory_of(["", "c", "cat", "d"], 400)
  keys = ["", "bz", "c", "cas", "cat", "cz", "d", "zebra"]
  expect keys.map(key => directory.block_for(key) else 99) == [0, 0, 1, 1, 2, 2, 3, 3]
  expect directory.offset(2) == 200 and directory.offset(4) == 400
}

test "an empty directory has no block for any key" {
  expect directory_of([], 0).block_for("a") is none
}

test "separators have to rise from the empty string" {
  expect directory_of(["a", "b", "c"], 300) fails :damaged(300)
  expect directory_of(["", "b", each("", "a", "b")], 300) fails :damaged(300)
}

test "the blocks have to end where the directory starts" {
  expect directory_of(["", "b"], each(0, 199, 201)) fails :damaged(_)
}

test "an entry that's cut short is refused" {
  entries: List<List<u8>> = [[0x80], [100], [100, 1], [50, 0, 50, 2, 'a']]
  var section = copy each(entries)
  version = each(Version.all)
  seal(edit section, 0, 100, version.algorithm)
  expect decoded(section, 100, version) fails :damaged(100)
}

test "a label needs all of its checksum and its separator" {
  endings: List<List<u8>> = [[3, 7, 7, 7], [5, 7, 7], [6, 7, 7, 7, 7, 'a']]
  var section: List<u8> = [50, 4, 7, 7, 7, 7, 50]
  section.extend(each(endings))
  version = each(Version.second, Version.fourth)
  seal(edit section, 0, 100, version.algorithm)
  expect decoded(section, 100, version) fails :damaged(100)
}

test "a directory isn't taken for another version's" {
  versions = [Version.first, :second, :fourth]
  written = each(versions)
  asked = each(versions.filter(version => version != written))
  var section = List<u8>()
  put_entry(edit section, 100, some_checksum(written), "")
  seal(edit section, 0, 100, written.algorithm)
  expect decoded(section, 100, written).block_count() == 1
  expect decoded(section, 100, asked) fails :damaged(100)
}

test "blocks may be larger than 4 GiB, and start beyond it" {
  version = each(Version.all)
  var section = List<u8>()
  put_entry(edit section, 5 << 30, some_checksum(version), "")
  put_entry(edit section, 1 << 50, some_checksum(version), "m")
  seal(edit section, 0, (5 << 30) + (1 << 50), version.algorithm)
  directory = decoded(section, (5 << 30) + (1 << 50), version)
  expect directory.offset(1) == 5 << 30 and directory.size_of_blocks(1, 2) == 1 << 50
}
