// Reads a data block, whose layout is in block_builder.stet.
must only panic explicitly

import leb128
import ./block_builder { restart_size }
import ./checksum { ReadError, unseal }

// A block whose checksum has matched. That doesn't show that a Writer made it, so each record is
// still checked as it's read.
pub type Block {
  pub readonly bytes: List<u8> = [],
  pub readonly offset: Size = 0,
  pub readonly records_size: Size = 0,
  restart_count: Size = 0,
} where records_size + restart_count * restart_size <= bytes.size

// Where a record and its parts are in a block.
pub data Entry {
  start: Size = 0,
  shared: Size = 0,
  suffix_start: Size = 0,
  value_start: Size = 0,
  end: Size = 0,
} where start <= suffix_start <= value_start <= end

pub fn Block.new() -> Block { Block {} }

// Becomes the block in `section`, and leaves its old buffer there for the next read.
pub fn Block.load(edit self, edit section: List<u8>, offset: Size) fails ReadError {
  claim if succeeds { @records_size > 0 } else { identical(self, old self) }

  contents = unseal(section, offset)
  restart_count = Int(contents.le32(contents.size - restart_size) else fail :damaged(offset))
  records_size = contents.size - (restart_count + 1) * restart_size
  if restart_count == 0 or records_size <= 0 or contents.load_le32(records_size) != 0 {
    fail :damaged(offset)
  }

  var replaced =
    replace(edit self, Block { bytes: section.take(), offset, records_size, restart_count })
  section = take replaced.bytes
}

// Returns the record that starts at `start`.
pub inline fn Block.entry_at(self, start: Size) -> Entry fails ReadError {
  claim if succeeds {
    result.start == start and start < result.end <= @records_size
  }

  records = @bytes[..@records_size]
  var at: Int = start
  shared = leb128.read(records, edit at) else fail :damaged(@offset)
  suffix_size = leb128.read(records, edit at) else fail :damaged(@offset)
  value_size = leb128.read(records, edit at) else fail :damaged(@offset)

  room = u64(records.size - at)
  if shared > u64(start) or suffix_size > room or value_size > room - suffix_size {
    fail :damaged(@offset)
  }

  value_start = at + Int(suffix_size)
  end = value_start + Int(value_size)
  Entry { start, shared: Int(shared), suffix_start: at, value_start, end }
}

// Where a key belongs among a block's records.
// - `position`: the start of the first record that sorts at or after it, or the end of the records.
// - `shared`: how many bytes that record leaves out. The key begins with the same ones.
pub data Place { position: Size, shared: Size, is_exact: Bool }

// Finds a key's place, without putting any of the block's keys together.
pub fn Block.find(self, key: [u8]) -> Place fails ReadError {
  claim if succeeds { result.shared <= key.size }

  // Each record that has been passed sorts before the key. The last has `matched` bytes of it.
  var at = @restart_for(key), matched: Size = 0
  while at < @records_size {
    entry = @entry_at(at)
    at = entry.end

    // It repeats the byte that made the record before it too small.
    if entry.shared > matched { continue }

    suffix = @suffix(entry)
    rest = key[entry.shared..]
    common = suffix.common_prefix(rest).size
    if common == rest.size or (common < suffix.size and suffix[common] > rest[common]) {
      return Place { position: entry.start, shared: entry.shared, is_exact: common == suffix.size }
    }

    matched = entry.shared + common
  }

  Place { position: @records_size, shared: 0, is_exact: false }
}

// The bytes of a key that its record holds.
pub inline fn Block.suffix(self, entry: Entry) -> [u8] {
  require entry.end <= @records_size

  @bytes[entry.suffix_start..entry.value_start]
}

pub inline fn Block.value(self, entry: Entry) -> [u8] {
  require entry.end <= @records_size

  @bytes[entry.value_start..entry.end]
}

// Returns the last restart whose key is no later than `key`, or else the first.
fn Block.restart_for(self, key: [u8]) -> Size fails ReadError {
  var low = 1, high: Int = @restart_count, found: Size = 0
  while low < high {
    middle = (low + high) / 2
    entry = @entry_at(@restart(middle))
    if entry.shared != 0 { fail :damaged(@offset) }
    if @suffix(entry) <= key { (low, found) = (middle + 1, entry.start) } else { high = middle }
  }

  found
}

// Returns the last restart before `position`.
pub fn Block.restart_before(self, position: Size) -> Size {
  require position > 0

  claim result < position

  var low = 1, high: Int = @restart_count, found: Size = 0
  while low < high {
    middle = (low + high) / 2
    restart = @restart(middle)
    if restart < position { (low, found) = (middle + 1, restart) } else { high = middle }
  }

  found
}

fn Block.restart(self, number: Size) -> Size {
  require number < @restart_count

  @bytes.load_le32(@records_size + number * restart_size)
}
