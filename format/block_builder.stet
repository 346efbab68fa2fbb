// Writes a data block:
//
//     block  = record…  restart: u32 …  restart_count: u32  checksum: u32
//     record = shared: varint  suffix_size: varint  value_size: varint  suffix  value
//
// A record's key is the first `shared` bytes of the key before it, and then its suffix. A restart
// is the offset of a record that has its whole key, where a reader can begin.
import leb128
import ./checksum { checksum_size, seal }

pub const restart_size = 4

// The upper limit comes from the format, in which a restart is a u32.
pub type BlockSize = Int where 1 <= it <= 0xffff_ffff
pub type RestartInterval = Size where 1 <= it

pub type BlockBuilder {
  block_size: BlockSize,
  restart_interval: RestartInterval,
  records: List<u8> = [],
  restarts: List<u32> = [],
  until_restart: Size = 0,  // how many more records may have their keys trimmed
}

pub fn BlockBuilder.new(block_size: BlockSize, restart_interval: RestartInterval) -> BlockBuilder {
  BlockBuilder { block_size, restart_interval }
}

pub fn BlockBuilder.is_empty(self) -> Bool { @records.is_empty() }

// Adds a record whose key has `shared` bytes in common with the one before, or returns false if it
// doesn't fit. An empty block takes a record of any size.
pub fn BlockBuilder.add(edit self, key: [u8], shared: Size, value: [u8]) -> Bool {
  require shared <= key.size

  claim if (old self).is_empty() { result }
  claim if result { not @is_empty() } else { identical(self, old self) }

  is_restart = @until_restart == 0
  trimmed = if is_restart { 0 } else { shared }
  suffix = key[trimmed..]

  record_size = varint_size(trimmed)
    + varint_size(suffix.size)
    + varint_size(value.size)
    + suffix.size
    + value.size
  trailer_size = (@restarts.size + Int(is_restart) + 1) * restart_size + checksum_size
  if not @is_empty() and @records.size + record_size + trailer_size > @block_size { return false }

  if is_restart {
    @restarts.push(u32(@records.size))
    @until_restart = @restart_interval
  }

  @until_restart -= 1
  leb128.put(edit @records, u64(trimmed))
  leb128.put(edit @records, u64(suffix.size))
  leb128.put(edit @records, u64(value.size))
  @records.extend(suffix)
  @records.extend(value)
  true
}

// Appends the block to `out`, sealed for `offset` in the file, and starts an empty one.
pub fn BlockBuilder.finish(edit self, edit out: List<u8>, offset: Size) {
  claim @is_empty() and out.size > old out.size

  start = out.size
  out.extend(@records)
  for restart in @restarts { out.put_le32(restart) }
  out.put_le32(u32(@restarts.size))
  seal(edit out, start, offset)

  @records.clear()
  @restarts.clear()
  @until_restart = 0
}

fn varint_size(n: Size) -> Size {
  if n < 0x80 { 1 } else { (u64(n).bit_width() + 6) / 7 }
}
