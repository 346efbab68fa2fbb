part of sstable

import ./format/block_builder { BlockBuilder }
import ./format/checksum { seal }
import ./format/directory { put_entry }
import ./format/footer { put_footer }
import ./format/separator { shortest_separator }

// The most bytes in a data block, unless it has just one record. A lookup reads a whole block, and
// a reader keeps one separator in memory for each.
pub type BlockSize = block_builder.BlockSize

// One key in this many is stored whole. More of those make a lookup faster and the file larger.
pub type RestartInterval = block_builder.RestartInterval

// A key didn't sort after the one before it. That includes the same key again.
pub data OutOfOrder {}

OutOfOrder is Shown {
  fn text(self) -> LogLine { "each key of a table has to sort after the one before it" }
}

// Turns records into a table's bytes. It writes nothing itself: `drain` and `finish` hand them
// over.
pub unique type Writer {
  block: BlockBuilder,
  block_offset: Size = 0,
  separator: List<u8> = [],  // the one on the left of `block`
  last_key: List<u8> = [],
  directory: List<u8> = [],
  ready: List<u8> = [],  // finished blocks that haven't been handed over
}
  claim @block.stored.size == 0 or @last_key == @block.stored[@block.stored.size - 1].key

pub fn Writer.new(block_size: BlockSize = 4096, restart_interval: RestartInterval = 16) -> Writer {
  claim result.is_empty()

  Writer { block: BlockBuilder(block_size, restart_interval) }
}

// A block is only finished when the next one gets a record, so that one is never empty again.
fn Writer.is_empty(self) -> Bool { @block.is_empty() }

// Adds a record. Keys sort byte by byte, and a prefix sorts before a longer key.
pub fn Writer.add(edit self, key: [u8], value: [u8]) fails OutOfOrder {
  claim fails == (not (old self).is_empty() and key <= old @last_key)
  claim if succeeds { not @is_empty() and @last_key == key } else { identical(self, old self) }

  // A record that starts a block gives it the shortest separator from the block before.
  claim if @block_offset == old @block_offset {
    @separator == old @separator
  } else {
    old @last_key < @separator and @separator <= key and every other: List<u8> {
      if old @last_key < other and other <= key { other.size >= @separator.size }
    }
  }

  shared = @last_key.common_prefix(key).size
  is_later = shared < key.size and (shared == @last_key.size or @last_key[shared] < key[shared])
  if not is_later and not @is_empty() { fail OutOfOrder {} }

  if not @block.add(key, shared, value) {
    separator = shortest_separator(@last_key, key)
    @finish_block()
    @separator.clear()
    @separator.extend(separator)
    _ = @block.add(key, shared, value)  // An empty block takes any record.
  }

  @last_key.truncate(shared)
  @last_key.extend(key[shared..])
}

// Passes the bytes of the finished blocks to `write`, if there are any, and then forgets them. Call
// it after each `add` to write a table that doesn't fit in memory. If `write` fails, they're kept.
pub fn Writer.drain<E>(edit self, write: fn([u8]) fails E) fails E {
  if @ready.is_empty() { return }
  write(@ready)
  @ready.clear()
}

// Returns the rest of the table's bytes, which is all of them if it was never drained.
pub fn Writer.finish(take self) -> List<u8> {
  var writer = take self
  if not writer.is_empty() { writer.finish_block() }

  Writer { block_offset: directory_offset, directory: entries, ready, .. } = take writer
  var out = take ready
  start = out.size
  out.extend(entries)
  seal(edit out, start, directory_offset)
  put_footer(edit out, directory_offset, directory_offset + out.size - start)
  out
}

fn Writer.finish_block(edit self) {
  proved require not @is_empty()

  start = @ready.size
  @block.finish(edit @ready, @block_offset)
  size = @ready.size - start
  put_entry(edit @directory, @separator, size)
  @block_offset += size
}
