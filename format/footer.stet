// A file is its data blocks, then the directory, and then this footer:
//
//     footer = directory_offset: u64  checksum: u32  "SBTABLE1"
//
// Fixed-size numbers are little-endian throughout.
must only panic explicitly

import ./checksum { ReadError, checksum_size, seal, unseal }

const magic = "SBTABLE1"
const sealed_size = 8 + checksum_size
pub const footer_size = sealed_size + magic.size

// Appends the footer, which will be at `offset` in the file.
pub fn put_footer(edit out: List<u8>, directory_offset: Size, offset: Size) {
  start = out.size
  out.put_le64(u64(directory_offset))
  seal(edit out, start, offset)
  out.extend(magic)
}

// Returns where the directory starts, from the footer at `offset`.
pub fn read_footer(footer: [u8], offset: Size) -> Size fails ReadError {
  require footer.size == footer_size

  claim if succeeds { result <= offset }

  if not footer.ends_with(magic) { fail :not_a_table }
  directory_offset = unseal(footer[..sealed_size], offset).load_le64(0)
  if directory_offset > u64(offset) { fail :damaged(offset) }
  Int(directory_offset)
}
