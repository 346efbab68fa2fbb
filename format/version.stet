// A file is in one of four versions of the format, which have the same records in the same blocks.
// - The second's directory also has each block's checksum, to tell the table's own blocks from
//   another's.
// - The third is the second with another footer, for a table that has a deletion. Releases that
//   would take a deletion for an empty value refuse that footer.
// - The fourth has another kind of checksum, which no key or value can cancel, and one footer
//   whether or not the table has a deletion.
must only panic explicitly

import ./checksum { Algorithm, checksum_size }

// - `magic`: the file's last bytes. They differ in every byte, so that damage doesn't turn one
//   version into another.
// - `lists_checksums`: whether a block's entry in the directory repeats its checksum.
// - `algorithm`: how the data blocks and the directory are sealed.
pub table Version | magic: Str | lists_checksums: Bool | algorithm: Algorithm {
  first           | "SBTABLE1" | false                 | :crc32c
  second          | "sbtable2" | true                  | :crc32c
  third           | "DELETES3" | true                  | :crc32c
  fourth          | "xxhashv4" | true                  | :xxh64
}

pub const magic_size = 8

// How many bytes of a block's checksum its entry in the directory has.
pub fn Version.listed_size(self) -> Size {
  if @lists_checksums { checksum_size } else { 0 }
}

pub fn Version.of_magic(magic: [u8]) -> Version? {
  for version in Version.all {
    if magic == version.magic.bytes { return version }
  }

  none
}
