// A file is its data blocks, then the directory, and then this footer:
//
//     footer = directory_offset: u64  checksum: u32  "SBTABLE1"
//
// Fixed-size numbers are little-endian throughout.
must only panic explicitly

import ./checksum { ReadError, checksum_size, is_sealed, seal, unseal }

const magic = "SBTABLE1"
const sealed_size = 8 + checksum_size
pub const footer_size = sealed_size + magic.size

// The offset that a footer gives for the directory.
pub spec fn directory_offset_in(footer: [u8]) -> Int {
  opaque

  claim result >= 0

  if footer.size < 8 { 0 } else { little_endian(footer[..8]) }
}

// Whether these bytes are a sound footer for `offset` in the file.
pub spec fn is_footer(footer: [u8], offset: Int) -> Bool {
  footer.size == 20
    and is_sealed(footer[..12], offset)
    and footer[12..] == "SBTABLE1".bytes
    and directory_offset_in(footer) <= offset
}

// Appends the footer, which will be at `offset` in the file.
pub fn put_footer(edit out: List<u8>, directory_offset: Size, offset: Size) {
  proved require directory_offset <= offset
  claim out.size == old out.size + footer_size and out[..old out.size] == old out
  claim is_footer(out[old out.size..], offset)
  claim directory_offset_in(out[old out.size..]) == directory_offset

  start = out.size
  out.put_le64(u64(directory_offset))
  seal(edit out, start, offset)
  out.extend(magic)
}

// Returns where the directory starts, from the footer at `offset`.
pub fn read_footer(footer: [u8], offset: Size) -> Size fails ReadError {
  require footer.size == footer_size

  claim if succeeds { result <= offset }
  claim succeeds == is_footer(footer, offset)
  claim if succeeds { result == directory_offset_in(footer) }

  if not footer.ends_with(magic) { fail :not_a_table }
  directory_offset = unseal(footer[..sealed_size], offset).load_le64(0)
  if directory_offset > u64(offset) { fail :damaged(offset) }
  Int(directory_offset)
}
