// A file is in one of two versions of the format, which have the same data blocks. The second's
// directory also has each block's checksum, which tells the table's own blocks from another's.
must only panic explicitly

import ./checksum { checksum_size }

pub type Version = first | second

// How many bytes of a block's checksum its entry in the directory has.
pub table Version.listed_size(self) -> Size {
  :first  => 0
  :second => checksum_size
}
