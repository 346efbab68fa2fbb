// Writes a data block:
//
//     block  = record…  restart: u32 …  restart_count: u32  checksum: u32
//     record = shared: varint  suffix_size: varint  value_size: varint  suffix  value
//
// A record's key is the first `shared` bytes of the key before it, and then its suffix. A restart
// is the offset of a record that has its whole key, where a reader can begin.
//
// A deletion has no value, and its `value_size` is a 0 that's padded to two bytes. No other varint
// is padded. So a record says by itself that it's a deletion, whichever footer its file ends with.
must only panic explicitly

import leb128
import ./block_layout {
  Stored, adding_keeps_restarts, bytes_of, is_block, is_run, key_before, records_of, restart_in,
  stored_in, stored_reads_back,
}
import ./checksum { Algorithm, checksum_size, is_sealed, seal }
import ./record { Record }

pub const restart_size = 4
pub const deletion_mark: [u8; 2] = [0x80, 0]

// The upper limit comes from the format, in which a restart is a u32.
pub type BlockSize = Int where 1 <= it <= 0xffff_ffff
pub type RestartInterval = Size where 1 <= it

pub type BlockBuilder {
  pub readonly block_size: BlockSize,
  restart_interval: RestartInterval,
  records: List<u8> = [],
  restarts: List<u32> = [],
  until_restart: Size = 0,  // how many more records may have their keys trimmed
  pub readonly stored: ProofOnly<List<Stored>> = proof_only([]),
}
  claim @records == bytes_of(@stored) and is_run(@stored)
  claim @records.is_empty() == (@stored.size == 0)
  claim every restart in @restarts { block_layout.is_restart(@stored, restart) }
  claim if @stored.size == 0 {
    @restarts.is_empty() and @until_restart == 0
  } else {
    @restarts.size > 0 and @restarts[0] == 0
  }
  claim @restarts.size <= @stored.size
  claim @stored.size <= 1 or @records.size + 4 * @restarts.size + 8 <= @block_size

// The size that the block would have if it were finished now.
pub spec fn BlockBuilder.size(self) -> Int { @records.size + 4 * @restarts.size + 8 }

pub fn BlockBuilder.finished_size(self) -> Int {
  claim result == @size()

  @records.size + (@restarts.size + 1) * restart_size + checksum_size
}

// The most that a record can add to a block: its whole key, its value, three varints and a restart.
pub spec fn most_room_for(key: [u8], value: [u8]) -> Int { key.size + value.size + 3 * 9 + 4 }

pub fn BlockBuilder.new(block_size: BlockSize, restart_interval: RestartInterval) -> BlockBuilder {
  claim result.is_empty() and result.block_size == block_size

  BlockBuilder { block_size, restart_interval }
}

pub fn BlockBuilder.is_empty(self) -> Bool { @records.is_empty() }

// Whether `add` would take this record.
pub inline fn BlockBuilder.has_room(
  self,
  key: [u8],
  shared: Size,
  value: [u8],
  is_deletion: Bool,
) -> Bool {
  require shared <= key.size

  is_restart = @until_restart == 0
  trimmed = if is_restart { 0 } else { shared }
  suffix = key[trimmed..]

  record_size = varint_size(trimmed)
    + varint_size(suffix.size)
    + (if is_deletion { deletion_mark.size } else { varint_size(value.size) })
    + suffix.size
    + value.size
  trailer_size = (@restarts.size + Int(is_restart) + 1) * restart_size + checksum_size
  @is_empty() or @records.size + record_size + trailer_size <= @block_size
}

// Adds a record whose key has `shared` bytes in common with the one before, or returns false if it
// doesn't fit. An empty block takes a record of any size.
pub fn BlockBuilder.add(
  edit self,
  key: [u8],
  shared: Size,
  value: [u8],
  is_deletion: Bool = false,
) -> Bool {
  require shared <= key.size
  proved require value.is_empty() or not is_deletion

  spec before = key_before(old @stored, old @stored.size)
  proved require @is_empty()
    or (before.less(key) and Stored { key, value, is_deletion, shared }.can_follow(before))

  claim @block_size == old @block_size
  claim if result {
    records_of(@stored) == records_of(old @stored) + [Record { key, value, is_deletion }]
  }

  claim if (old self).is_empty() { result }
  claim result or @size() + most_room_for(key, value) > @block_size
  claim if result { not @is_empty() } else { identical(self, old self) }

  if not @has_room(key, shared, value, is_deletion) { return false }

  is_restart = @until_restart == 0
  trimmed = if is_restart { 0 } else { shared }
  suffix = key[trimmed..]
  if is_restart {
    @restarts.push(u32(@records.size))
    @until_restart = @restart_interval
  }

  @until_restart -= 1
  leb128.put(edit @records, u64(trimmed))
  leb128.put(edit @records, u64(suffix.size))
  if is_deletion {
    @records.extend(deletion_mark)
  } else {
    leb128.put(edit @records, u64(value.size))
  }

  @records.extend(suffix)
  @records.extend(value)

  spec added = Stored { key, value, is_deletion, shared: trimmed }
  prove @records == old @records + added.bytes()
  prove every restart in @restarts { block_layout.is_restart(@stored + [added], restart) } by {
    adding_keeps_restarts(@stored, added, restart)
  }

  @stored = proof_only(@stored + [added])
  true
}

// Appends the block to `out`, sealed for `offset` in the file, and starts an empty one.
pub fn BlockBuilder.finish(edit self, edit out: List<u8>, offset: Size, algorithm: Algorithm) {
  proved require not @is_empty()

  claim @is_empty() and @block_size == old @block_size
  claim out.size == old out.size + (old self).size() and out[..old out.size] == old out
  claim is_block(out[old out.size..]) and stored_in(out[old out.size..]) == old @stored
  claim is_sealed(out[old out.size..], offset, algorithm)
  claim out.size - old out.size <= @block_size or old @stored.size == 1

  start = out.size
  out.extend(@records)
  for n, restart in @restarts {
    invariant out.size == start + @records.size + 4 * n

    out.put_le32(restart)
  }

  out.put_le32(u32(@restarts.size))
  seal(edit out, start, offset, algorithm)

  proof {
    written = out[start..]
    prove block_layout.restart_count_in(written) == @restarts.size
    prove every i in 0..@restarts.size { restart_in(written, i) == @restarts[i] } by {
      prove out.load_le32(start + @records.size + 4 * i) == @restarts[i]
    }

    stored_reads_back(written, @stored)
  }

  @records.clear()
  @restarts.clear()
  @until_restart = 0
  @stored = proof_only([])
}

fn varint_size(n: Size) -> Size {
  claim result == leb128.encoding(n).size

  if n < 0x80 { 1 } else { (u64(n).bit_width() + 6) / 7 }
}
