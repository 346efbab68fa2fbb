// A file is in one of three versions of the format, which have the same data blocks. The second's
// directory also has each block's checksum, which tells the table's own blocks from another's. The
// third is the second with another footer, for a table that has a deletion. Releases that would
// take a deletion for an empty value refuse that footer.
must only panic explicitly

import ./checksum { checksum_size }

pub type Version = first | second | third

// How many bytes of a block's checksum its entry in the directory has.
pub table Version.listed_size(self) -> Size {
  :first            => 0
  :second or :third => checksum_size
}
