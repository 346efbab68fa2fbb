// A file is its data blocks, then the directory, and then this footer:
//
//     footer = directory_offset: u64  checksum: u32  magic
//
// The magic says which version the file is in. Fixed-size numbers are little-endian throughout. A
// footer holds none of a user's bytes, so its checksum is a CRC in every version.
must only panic explicitly

import ./checksum { checksum_size, is_sealed, seal, unseal }
import ./read_error { ReadError }
import ./version { Version, magic_size }

const sealed_size = 8 + checksum_size
pub const footer_size = sealed_size + magic_size

pub data Footer { version: Version, directory_offset: Size }

// The offset that a footer gives for the directory.
pub spec fn directory_offset_in(footer: [u8]) -> Int {
  opaque

  claim result >= 0

  if footer.size < 8 { 0 } else { little_endian(footer[..8]) }
}

// The version that a footer gives for its file.
pub spec fn version_in(footer: [u8]) -> Version {
  opaque

  if footer.size == 20 and footer[12..] == "SBTABLE1".bytes { return :first }
  if footer.size == 20 and footer[12..] == "sbtable2".bytes { return :second }
  if footer.size == 20 and footer[12..] == "DELETES3".bytes { :third } else { :fourth }
}

// Whether these bytes are a sound footer for `offset` in the file.
pub spec fn is_footer(footer: [u8], offset: Int) -> Bool {
  footer.size == 20
    and is_sealed(footer[..12], offset, :crc32c)
    and (footer[12..] == "SBTABLE1".bytes
      or footer[12..] == "sbtable2".bytes
      or footer[12..] == "DELETES3".bytes
      or footer[12..] == "xxhashv4".bytes)
    and directory_offset_in(footer) <= offset
}

// Appends the footer, which will be at `offset` in the file.
pub fn put_footer(edit out: List<u8>, version: Version, directory_offset: Size, offset: Size) {
  proved require directory_offset <= offset
  claim out.size == old out.size + footer_size and out[..old out.size] == old out
  claim is_footer(out[old out.size..], offset)
  claim directory_offset_in(out[old out.size..]) == directory_offset
  claim version_in(out[old out.size..]) == version

  start = out.size
  out.put_le64(u64(directory_offset))
  seal(edit out, start, offset, :crc32c)
  out.extend(version.magic)
}

// Reads the footer at `offset` in the file.
pub fn read_footer(footer: [u8], offset: Size) -> Footer fails ReadError {
  require footer.size == footer_size

  claim if succeeds { result.directory_offset <= offset }
  claim succeeds == is_footer(footer, offset)
  claim if succeeds { result.directory_offset == directory_offset_in(footer) }
  claim if succeeds { result.version == version_in(footer) }

  version = Version.of_magic(footer[sealed_size..]) else fail :not_a_table
  directory_offset = unseal(footer[..sealed_size], offset, :crc32c).load_le64(0)
  if directory_offset > u64(offset) { fail :damaged(offset) }
  Footer { version, directory_offset: Int(directory_offset) }
}
