// Steps through the records of one block, in either direction.
must only panic explicitly

import ./block { Block, Entry }
import ./block_layout { gap_is_known, is_gap, key_before, record_follows, records_of }
import ./read_error { ReadError }
import ./record { Record, belongs_at, has_key_at }
import ./trail { Trail }

// It rests between two records, and holds the one that it last stepped over.
// - `position`: where the record after it starts.
// - `key`: the key of `passed`. It always begins with the bytes that the next record leaves out.
// - `trail`: the records from a restart up to `position`, or none.
pub type BlockCursor {
  pub readonly block: Block = Block.new(),
  position: Size = 0,
  pub readonly key: List<u8> = [],
  pub readonly passed: Entry = Entry {},
  trail: Trail = Trail(),
}
  claim @passed.end <= @block.records_size
  claim @trail.is_within(@block)
  claim if @block.is_sound() { is_gap(@block.stored(), @position) }
  claim if @block.is_sound() and @block.stored().get(@block.gap_at(@position)) is some(next) {
    next.can_follow(@key) and (@trail.is_empty() or @passed.shared == next.shared)
  }
  claim if @block.is_sound() and not @trail.is_empty() {
    @block.has_record_at(@position)
      and @trail.leads_to(@block, @block.gap_at(@position), @passed.shared)
  }

pub spec fn BlockCursor.records(self) -> [Record] { records_of(@block.stored()) }

// How many of the block's records are before it.
pub spec fn BlockCursor.gap(self) -> Int { @block.gap_at(@position) }

// Whether `key`, `value` and `is_deletion` give record n.
pub spec fn BlockCursor.is_holding(self, n: Int) -> Bool {
  0 <= n < @records().size
    and @key == @records()[n].key
    and @value() == @records()[n].value
    and @is_deletion() == @records()[n].is_deletion
}

pub fn BlockCursor.new() -> BlockCursor { BlockCursor {} }

// Moves to the start of another block, and returns the one that it was in.
pub fn BlockCursor.load(edit self, take block: Block) -> ignorable Block {
  claim identical(@block, old block)

  before = replace(edit @block, block)
  proof if @block.is_sound() { gap_is_known(@block.bytes, 0) }

  @position = 0
  @key.clear()
  @passed = Entry {}
  @trail.clear()
  before
}

pub fn BlockCursor.is_at_start(self) -> Bool {
  claim if @block.is_sound() { result == (@gap() == 0) }

  @position == 0
}

pub fn BlockCursor.is_at_end(self) -> Bool {
  claim if @block.is_sound() { result == (@gap() == @records().size) }

  @position >= @block.records_size
}

pub fn BlockCursor.seek_to_start(edit self) {
  claim identical(@block, old @block) and if @block.is_sound() { @gap() == 0 }

  proof if @block.is_sound() { gap_is_known(@block.bytes, 0) }

  @rest_at(0, [])
}

pub fn BlockCursor.seek_to_end(edit self) {
  claim identical(@block, old @block) and if @block.is_sound() { @gap() == @records().size }

  proof if @block.is_sound() { gap_is_known(@block.bytes, @block.stored().size) }
  @rest_at(@block.records_size, [])
}

// Moves to just before the first record at or after `key`, and returns whether that has the key.
pub fn BlockCursor.seek(edit self, key: [u8]) -> Bool fails ReadError {
  claim identical(@block, old @block)
  claim if @block.is_sound() {
    succeeds
      and belongs_at(@records(), @gap(), key)
      and result == has_key_at(@records(), @gap(), key)
  }

  place = @block.find(key)
  @rest_at(place.position, key[..place.shared])
  place.is_exact
}

// The value of the record that it last stepped over.
pub fn BlockCursor.value(self) -> [u8] { @block.value(@passed) }
pub fn BlockCursor.is_deletion(self) -> Bool { @block.is_deletion(@passed) }

// Steps over the record after the cursor, or returns false at the end of the block.
pub fn BlockCursor.next(edit self) -> Bool fails ReadError {
  spec gap = (old self).gap()
  claim identical(@block, old @block)
  claim if @block.is_sound() {
    succeeds
      and result == (gap < @records().size)
      and if result { @gap() == gap + 1 and @is_holding(gap) } else { @gap() == gap }
  }

  if @is_at_end() { return false }
  proof if @block.is_sound() { gap_is_known(@block.bytes, gap + 1) }

  entry = @block.entry_at(@position)
  if entry.shared > @key.size { fail :damaged(@block.offset) }

  @key.truncate(entry.shared)
  @key.extend(@block.suffix(entry))
  @position = entry.end
  @passed = entry
  @trail.clear()
  true
}

// Steps back over the record before the cursor, or returns false at the start of the block.
pub fn BlockCursor.previous(edit self) -> Bool fails ReadError {
  spec gap = (old self).gap()
  claim identical(@block, old @block)
  claim if @block.is_sound() {
    succeeds
      and result == (gap > 0)
      and if result { @gap() == gap - 1 and @is_holding(gap - 1) } else { @gap() == gap }
  }

  if @is_at_start() { return false }

  // After a step back, the key's shared bytes are those of the record before it too.
  kept = if @trail.is_empty() { 0 } else { @passed.shared }
  if @trail.is_empty() { @trail.retrace(@block, @position) }

  proof if @block.is_sound() { gap_is_known(@block.bytes, gap - 1) }

  @key.truncate(kept)
  entry = @trail.pop(edit @key)
  @position = entry.start
  @passed = entry
  true
}

fn BlockCursor.rest_at(edit self, position: Size, next_key_prefix: [u8]) {
  proved require if @block.is_sound() {
    is_gap(@block.stored(), position)
      and if @block.stored().get(@block.gap_at(position)) is some(next) {
        next.can_follow(next_key_prefix)
      }
  }

  @position = position
  @key.clear()
  @key.extend(next_key_prefix)
  @trail.clear()
}
