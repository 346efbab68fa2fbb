// Each section of a file (a data block, the directory or the footer) ends with a checksum.
must only panic explicitly

import crc
import xxh
import ./read_error { ReadError }

pub const checksum_size = 4

// A CRC is linear, so bytes that end in their own CRC add the same to it whatever they are. That
// makes it unfit to tell apart sections that hold a user's keys and values. XXH64 isn't linear.
pub type Algorithm = crc32c | xxh64

// Whether a section ends with the checksum that it should have at `offset` in the file.
pub spec fn is_sealed(section: [u8], offset: Int, algorithm: Algorithm) -> Bool {
  opaque

  claim if result { section.size >= checksum_size }

  size = section.size - 4
  size >= 0
    and offset >= 0
    and little_endian(section[size..]) == match algorithm {
      :crc32c => Int(crc.crc32c_of(u32(offset % (1 << 32)), section[..size]))
      :xxh64 => Int(xxh.xxh64_spec(section[..size], u64(offset % (1 << 64)))) % (1 << 32)
    }
}

// The checksum that a section ends with.
pub spec fn checksum_in(section: [u8]) -> Int {
  if section.size < 4 { 0 } else { little_endian(section[section.size - 4..]) }
}

// Appends the checksum of `out[start..]`, a section that will be at `offset` in the file.
pub fn seal(edit out: List<u8>, start: Size, offset: Size, algorithm: Algorithm) {
  require start <= out.size

  claim out.size == old out.size + checksum_size and out[..old out.size] == old out
  claim is_sealed(out[start..], offset, algorithm)

  out.put_le32(checksum(out[start..], offset, algorithm))
}

// Returns a section without its checksum, or fails if that doesn't match.
pub fn unseal(section: [u8], offset: Size, algorithm: Algorithm) -> [u8] fails ReadError {
  claim succeeds == is_sealed(section, offset, algorithm)
  claim if succeeds { result.size == section.size - checksum_size }
  claim if succeeds { result == section[..result.size] }

  size = section.size - checksum_size
  if size < 0 or section.load_le32(size) != checksum(section[..size], offset, algorithm) {
    fail :damaged(offset)
  }

  section[..size]
}

// The offset seeds the checksum, so that a sound block in the wrong place is refused too.
fn checksum(contents: [u8], offset: Size, algorithm: Algorithm) -> u32 {
  match algorithm {
    :crc32c => crc.crc32c(u32.wrap(offset), contents)
    :xxh64 => u32.wrap(xxh.xxh64(contents, u64(offset)))
  }
}
