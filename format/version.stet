// A file is in one of four versions of the format, which have the same records in the same blocks.
// - The second's directory also has each block's checksum, to tell the table's own blocks from
//   another's.
// - The third is the second with another footer, for a table that has a deletion. Releases that
//   would take a deletion for an empty value refuse that footer.
// - The fourth has another kind of checksum, which no key or value can cancel, and one footer
//   whether or not the table has a deletion.
must only panic explicitly

import ./checksum { Algorithm, checksum_size }

pub type Version = first | second | third | fourth

// How many bytes of a block's checksum its entry in the directory has.
pub table Version.listed_size(self) -> Size {
  :first                       => 0
  :second or :third or :fourth => checksum_size
}

// How its data blocks and its directory are sealed.
pub table Version.algorithm(self) -> Algorithm {
  :first or :second or :third => :crc32c
  :fourth                     => :xxh64
}
