// Reads a data block, whose layout is in block_builder.stet.
must only panic explicitly

import leb128
import ./block_builder { deletion_mark, restart_size }
import ./block_layout {
  Stored, can_begin_at, count_before, is_block, is_gap, key_before, past_varint, records_of,
  start_of, stored_in,
}
import ./checksum { Algorithm, is_sealed, unseal }
import ./read_error { ReadError }
import ./record { belongs_at, has_key_at }

// A block whose checksum has matched. That doesn't show that a Writer made it, so each record is
// still checked as it's read.
pub type Block {
  pub readonly bytes: List<u8> = [],
  pub readonly offset: Size = 0,
  pub readonly records_size: Size = 0,
  restart_count: Size = 0,
} where records_size + restart_count * restart_size <= bytes.size
  claim if is_block(@bytes) {
    @records_size == block_layout.records_size_in(@bytes)
      and @restart_count == block_layout.restart_count_in(@bytes)
  }

// Whether it's laid out as a builder's blocks are. What's read from any other is only safe.
pub spec fn Block.is_sound(self) -> Bool { is_block(@bytes) }

pub spec fn Block.stored(self) -> [Stored] { stored_in(@bytes) }

// How many records are before `position`.
pub spec fn Block.gap_at(self, position: Int) -> Int { count_before(@stored(), position) }

// Whether it's sound, and one of its records starts at `position`.
pub spec fn Block.has_record_at(self, position: Int) -> Bool {
  @is_sound() and is_gap(@stored(), position) and @gap_at(position) < @stored().size
}

// Whether `entry` gives the parts of record n.
pub spec fn Block.has_entry(self, n: Int, entry: Entry) -> Bool {
  0 <= n < @stored().size
    and entry.start == start_of(@stored(), n)
    and entry.end == start_of(@stored(), n + 1)
    and entry.end <= @records_size
    and entry.shared == @stored()[n].shared
    and @bytes[entry.suffix_start..entry.value_start] == @stored()[n].suffix()
    and @bytes[entry.value_start..entry.end] == @stored()[n].value
    and @is_deletion(entry) == @stored()[n].is_deletion
}

// Where a record and its parts are in a block.
pub data Entry {
  start: Size = 0,
  shared: Size = 0,
  suffix_start: Size = 0,
  value_start: Size = 0,
  end: Size = 0,
} where start <= suffix_start <= value_start <= end

pub fn Block.new() -> Block { Block {} }

// Checks the block that was read from `offset` in the file, and takes its bytes out of `section`.
// If it's refused, they stay there.
pub fn Block.decode(edit section: List<u8>, offset: Size, algorithm: Algorithm) -> Block
    fails ReadError {
  claim if succeeds {
    result.records_size > 0
      and result.bytes == old section
      and is_sealed(result.bytes, offset, algorithm)
  }

  claim if is_block(old section) and is_sealed(old section, offset, algorithm) { succeeds }

  contents = unseal(section, offset, algorithm)
  restart_count = Int(contents.le32(contents.size - restart_size) else fail :damaged(offset))
  records_size = contents.size - (restart_count + 1) * restart_size
  if restart_count == 0 or records_size <= 0 or contents.load_le32(records_size) != 0 {
    fail :damaged(offset)
  }

  Block { bytes: section.take(), offset, records_size, restart_count }
}

// Gives up its bytes, so that their room can be used for another read.
pub fn Block.into_buffer(take self) -> List<u8> { take @bytes }

// Returns the record that starts at `start`.
pub inline fn Block.entry_at(self, start: Size) -> Entry fails ReadError {
  claim if succeeds {
    result.start == start and start < result.end <= @records_size
  }

  claim if @has_record_at(start) { succeeds and @has_entry(@gap_at(start), result) }

  records = @bytes[..@records_size]
  var at: Int = start
  proof if @has_record_at(start) {
    block_layout.record_is_there(@bytes, @gap_at(start))
    block_layout.header_reads_back(@stored()[@gap_at(start)], records[start..])
  }

  shared = leb128.read(records, edit at) else fail :damaged(@offset)
  suffix_size = leb128.read(records, edit at) else fail :damaged(@offset)
  value_size = leb128.read(records, edit at) else fail :damaged(@offset)

  room = u64(records.size - at)
  if shared > u64(start) or suffix_size > room or value_size > room - suffix_size {
    fail :damaged(@offset)
  }

  value_start = at + Int(suffix_size)
  end = value_start + Int(value_size)
  proof if @has_record_at(start) {
    stored = @stored()[@gap_at(start)]
    block_layout.mark_reads_back(stored, @bytes[..start])
  }

  Entry { start, shared: Int(shared), suffix_start: at, value_start, end }
}

// Where a key belongs among a block's records.
// - `position`: the start of the first record that sorts at or after it, or the end of the records.
// - `shared`: how many bytes that record leaves out. The key begins with the same ones.
pub data Place { position: Size, shared: Size, is_exact: Bool }

// Whether `place` is what its comment says, for this key.
pub spec fn Block.is_place_of(self, key: [u8], place: Place) -> Bool {
  gap = @gap_at(place.position)
  is_gap(@stored(), place.position)
    and belongs_at(records_of(@stored()), gap, key)
    and place.is_exact == has_key_at(records_of(@stored()), gap, key)
    and if @stored().get(gap) is some(next) { place.shared == next.shared and next.can_follow(key) }
}

// Finds a key's place, without putting any of the block's keys together.
pub fn Block.find(self, key: [u8]) -> Place fails ReadError {
  claim if succeeds { result.shared <= key.size }
  claim if @is_sound() { succeeds and @is_place_of(key, result) }

  // Each record that has been passed sorts before the key. The last has `matched` bytes of it.
  var at = @restart_for(key), matched: Size = 0
  spec var n = @gap_at(at)
  proof if @is_sound() {
    block_layout.gap_is_known(@bytes, n)
    block_layout.record_follows(@bytes, n)
  }

  while at < @records_size {
    invariant matched <= key.size
    invariant if @is_sound() {
      0 <= n <= @stored().size
        and at == start_of(@stored(), n)
        and @is_still_before(n, key, matched)
    }

    proof if @is_sound() {
      block_layout.gap_is_known(@bytes, n)
      block_layout.record_follows(@bytes, n)
    }

    entry = @entry_at(at)
    at = entry.end
    spec n += 1

    // It repeats the byte that made the record before it too small.
    if entry.shared > matched {
      proof if @is_sound() { less_past(@stored()[n - 1].key, key, matched) }
      continue
    }

    suffix = @suffix(entry)
    rest = key[entry.shared..]
    common = suffix.common_prefix(rest).size

    // The record's key agrees with ours up to the end of `common`, so the next byte decides.
    proof if @is_sound() {
      prove @stored()[n - 1].key == key[..entry.shared] + suffix
      prove @stored()[n - 1].key[..entry.shared + common] == key[..entry.shared + common]
      less_past(@stored()[n - 1].key, key, entry.shared + common)
    }

    if common == rest.size or (common < suffix.size and suffix[common] > rest[common]) {
      return Place { position: entry.start, shared: entry.shared, is_exact: common == suffix.size }
    }

    matched = entry.shared + common
  }

  proof if @is_sound() { block_layout.gap_is_known(@bytes, n) }
  Place { position: @records_size, shared: 0, is_exact: false }
}

// Whether the records before n sort before the key, and a search at n can rely on `matched`: either
// it's where the last of them falls below the key, or the search has just begun at a whole key.
spec fn Block.is_still_before(self, n: Int, key: [u8], matched: Int) -> Bool {
  last = key_before(@stored(), n)
  (n == 0 or last.less(key))
    and ((matched == 0 and @stored().get(n)?.shared == 0) or falls_below_at(last, key, matched))
}

spec fn falls_below_at(low: [u8], high: [u8], at: Int) -> Bool {
  0 <= at < high.size
    and at <= low.size
    and low[..at] == high[..at]
    and (at == low.size or low[at] < high[at])
}

// The bytes of a key that its record holds.
pub inline fn Block.suffix(self, entry: Entry) -> [u8] {
  require entry.end <= @records_size

  @bytes[entry.suffix_start..entry.value_start]
}

pub inline fn Block.value(self, entry: Entry) -> [u8] {
  require entry.end <= @records_size

  @bytes[entry.value_start..entry.end]
}

// A record's varints end where its suffix starts. The mark's first byte can't end one, so it's
// never the end of the varint before.
pub inline fn Block.is_deletion(self, entry: Entry) -> Bool {
  require entry.end <= @records_size

  entry.value_start == entry.end and @bytes[..entry.suffix_start].ends_with(deletion_mark)
}

// Returns the last restart whose key is no later than `key`, or else the first.
fn Block.restart_for(self, key: [u8]) -> Size fails ReadError {
  claim if @is_sound() { succeeds and @can_search_from(result, key) }

  var low = 1, high: Int = @restart_count, found: Size = 0
  proof if @is_sound() {
    block_layout.can_begin_at_restart(@bytes, 0)
    block_layout.gap_is_known(@bytes, @gap_at(0))
  }

  while low < high {
    middle = (low + high) / 2
    entry = @entry_at(@restart(middle))
    if entry.shared != 0 { fail :damaged(@offset) }
    if @suffix(entry) <= key { (low, found) = (middle + 1, entry.start) } else { high = middle }
  }

  found
}

spec fn Block.can_search_from(self, position: Int, key: [u8]) -> Bool {
  can_begin_at(@stored(), position)
    and (@gap_at(position) == 0 or not key.less(@stored()[@gap_at(position)].key))
}

// Returns the last restart before `position`.
pub fn Block.restart_before(self, position: Size) -> Size {
  require position > 0

  claim result < position
  claim if @is_sound() { can_begin_at(@stored(), result) }

  var low = 1, high: Int = @restart_count, found: Size = 0
  proof if @is_sound() { block_layout.can_begin_at_restart(@bytes, 0) }
  while low < high {
    middle = (low + high) / 2
    restart = @restart(middle)
    if restart < position { (low, found) = (middle + 1, restart) } else { high = middle }
  }

  found
}

fn Block.restart(self, number: Size) -> Size {
  require number < @restart_count

  claim if @is_sound() { result == block_layout.restart_in(@bytes, number) }

  @bytes.load_le32(@records_size + number * restart_size)
}
