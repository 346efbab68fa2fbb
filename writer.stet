part of sstable

import ./format/block_builder { BlockBuilder, most_room_for }
import ./format/block_layout { records_of }
import ./format/file_builder { FileBuilder }
import ./format/file_layout { all_records, blocks_in, is_table, records_in, separates, version_of }
import ./format/record { Record }
import ./format/separator { is_shortest_separator, shortest_separator }
import ./format/version { Version }

// The most bytes in a data block, unless it has just one record. A lookup reads a whole block, and
// a reader keeps one separator in memory for each.
pub type BlockSize = block_builder.BlockSize

// One key in this many is stored whole. More of those make a lookup faster and the file larger.
pub type RestartInterval = block_builder.RestartInterval

// A key didn't sort after the one before it. That includes the same key again.
pub data OutOfOrder {}

OutOfOrder is Shown {
  fn text(self) -> LogLine { "each key of a table has to sort after the one before it" }
}

// Turns records into a table's bytes. It writes nothing itself: `drain` and `finish` hand them
// over.
pub unique type Writer {
  file: FileBuilder,
  block: BlockBuilder,
  separator: List<u8> = [],  // the one on the left of `block`
  last_key: List<u8> = [],
}
  claim if @block.stored.size == 0 {
    @file.blocks.size == 0 and @separator.is_empty()
  } else {
    @last_key == @block.stored[@block.stored.size - 1].key
      and separates(@file.blocks, @separator, @block.stored[0].key)
  }
  claim every block in @file.blocks { block.fits(@block.block_size) }

// The records that it has taken so far.
internal spec fn Writer.records(self) -> [Record] {
  all_records(@file.blocks) + records_of(@block.stored)
}

// Whether a key sorts after the last one that it took.
internal spec fn Writer.takes(self, key: [u8]) -> Bool {
  if @records().last() is some(last) { last.key.less(key) }
}

// The bytes that `drain` has passed on so far.
internal spec fn Writer.handed_over(self) -> [u8] { @file.handed_over }

// How many bytes of finished blocks it still has in memory.
internal spec fn Writer.held_size(self) -> Int { @file.ready.size }

internal spec fn Writer.block_size(self) -> Int { @block.block_size }
internal spec fn Writer.version(self) -> Version { @file.version }

pub fn Writer.new(block_size: BlockSize = 4096, restart_interval: RestartInterval = 16) -> Writer {
  claim result.is_empty() and result.records().size == 0 and result.handed_over().size == 0
  claim result.block_size() == block_size and result.version() == :fourth

  Writer.of_version(:fourth, block_size, restart_interval)
}

// Users no longer write the earlier versions. This lets proved.stet cover the tables that they
// wrote in those too. It's up to the caller to choose a version that can have its deletions.
internal fn Writer.of_version(
  version: Version,
  block_size: BlockSize,
  restart_interval: RestartInterval,
) -> Writer {
  Writer { file: FileBuilder(version), block: BlockBuilder(block_size, restart_interval) }
}

// A block is only finished when the next one gets a record, so that one is never empty again.
fn Writer.is_empty(self) -> Bool { @block.is_empty() }

// Adds a record. Keys sort byte by byte, and a prefix sorts before a longer key.
pub fn Writer.add(edit self, key: [u8], value: [u8]) fails OutOfOrder {
  claim (old self).takes(key) == succeeds and if fails { identical(self, old self) }
  claim if succeeds {
    @records() == (old self).records() + [Record { key, value, is_deletion: false }]
  }

  @put(key, value, is_deletion: false)
}

// Adds a key's deletion in place of a value. In a `Stack`, it hides the key in older tables.
pub fn Writer.delete(edit self, key: [u8]) fails OutOfOrder {
  claim (old self).takes(key) == succeeds and if fails { identical(self, old self) }
  claim if succeeds {
    @records() == (old self).records() + [Record { key, value: [], is_deletion: true }]
  }

  @put(key, [], is_deletion: true)
}

inline fn Writer.put(edit self, key: [u8], value: [u8], is_deletion: Bool) fails OutOfOrder {
  proved require value.is_empty() or not is_deletion

  claim (old self).takes(key) == succeeds
  claim if succeeds { not @is_empty() and @last_key == key } else { identical(self, old self) }
  claim if succeeds {
    @records() == (old self).records() + [Record { key, value, is_deletion }]
  }

  claim @handed_over() == (old self).handed_over() and @block_size() == (old self).block_size()
  claim @version() == (old self).version()

  // A block is only finished when it's too full for the record.
  claim if @file.blocks_end != old @file.blocks_end {
    finished_size = @file.blocks_end - old @file.blocks_end
    finished_size + most_room_for(key, value) > @block_size()
  }

  // A record that starts a block gives it the shortest separator from the block before.
  claim if @file.blocks_end == old @file.blocks_end {
    @separator == old @separator
  } else {
    is_shortest_separator(old @last_key, @separator, key)
  }

  shared = @last_key.common_prefix(key).size
  is_later = shared < key.size and (shared == @last_key.size or @last_key[shared] < key[shared])
  if not is_later and not @is_empty() { fail OutOfOrder {} }

  if not @block.add(key, shared, value, is_deletion) {
    separator = shortest_separator(@last_key, key)
    @file.add(@separator, edit @block)
    prove @file.blocks == old @file.blocks + [@file.blocks[old @file.blocks.size]]
    prove @file.blocks[old @file.blocks.size].last_key() == @last_key
    @separator.clear()
    @separator.extend(separator)
    _ = @block.add(key, shared, value, is_deletion)  // An empty block takes any record.
  }

  @last_key.truncate(shared)
  @last_key.extend(key[shared..])
}

// Whether this record would start a new block, after blocks that have `target` bytes or more.
fn Writer.reaches_before(self, target: Size, key: [u8], value: [u8], is_deletion: Bool) -> Bool {
  @file.blocks_end + @block.finished_size() >= target
    and not @block.has_room(key, @last_key.common_prefix(key).size, value, is_deletion)
}

// Passes the bytes of the finished blocks to `write`, if there are any, and then forgets them. Call
// it after each record to write a table that doesn't fit in memory. If `write` fails, they're kept,
// and all offered again. So undo any part of it that was done, or start the file again.
pub fn Writer.drain<E>(edit self, write: fn([u8]) fails E) fails E {
  claim @records() == (old self).records() and @block_size() == (old self).block_size()
  claim @version() == (old self).version()
  claim if succeeds { @held_size() == 0 } else { identical(self, old self) }

  @file.drain(write)
}

// Returns the rest of the table's bytes, which is all of them if it was never drained.
pub fn Writer.finish(take self) -> List<u8> {
  claim is_table(@handed_over() + result) and records_in(@handed_over() + result) == @records()
  claim every block in blocks_in(@handed_over() + result) { block.fits(@block_size()) }
  claim version_of(@handed_over() + result) == @version()

  Writer { file: earlier, block: last, separator, .. } = take self
  var file = take earlier, block = take last
  if not block.is_empty() { file.add(separator, edit block) }

  file.finish()
}
