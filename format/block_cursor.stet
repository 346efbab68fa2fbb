// Steps through the records of one block, in either direction.
must only panic explicitly

import ./block { Block, Entry }
import ./checksum { ReadError }

// It rests between two records, and holds the one that it last stepped over.
// - `position`: where the record after it starts.
// - `key`: the key of `passed`. It always begins with the bytes that the next record leaves out.
// - `trail`: the records from a restart up to `position`, or none. Records can only be parsed
//   forward, so a step back lists them once, and the steps that follow use the list.
pub type BlockCursor {
  block: Block = Block.new(),
  position: Size = 0,
  pub readonly key: List<u8> = [],
  passed: Entry = Entry {},
  trail: List<Entry> = [],
}
  claim @passed.end <= @block.records_size
  claim every entry in @trail { entry.end <= @block.records_size }
  claim is_chain(@trail)

// The size of the last key in a trail, which is the most that the record after it can leave out.
spec fn last_key_size(trail: [Entry]) -> Int {
  entry = trail.last() else return 0
  entry.shared + entry.value_start - entry.suffix_start
}

// Each record only leaves out bytes that the key before it has.
spec fn is_chain(trail: [Entry]) -> Bool {
  every n in 0..trail.size { trail[n].shared <= last_key_size(trail[..n]) }
}

pub fn BlockCursor.new() -> BlockCursor { BlockCursor {} }

// Moves to the start of the block in `section`, and leaves a spare buffer there. If the block is
// refused, the cursor stays where it was.
pub fn BlockCursor.load(edit self, edit section: List<u8>, offset: Size) fails ReadError {
  claim if fails { identical(self, old self) }

  @block.load(edit section, offset)
  @position = 0
  @key.clear()
  @passed = Entry {}
  @trail.clear()
}

pub fn BlockCursor.is_at_start(self) -> Bool { @position == 0 }
pub fn BlockCursor.is_at_end(self) -> Bool { @position >= @block.records_size }

pub fn BlockCursor.seek_to_start(edit self) { @rest_at(0, []) }
pub fn BlockCursor.seek_to_end(edit self) { @rest_at(@block.records_size, []) }

// Moves to just before the first record at or after `key`, and returns whether that has the key.
pub fn BlockCursor.seek(edit self, key: [u8]) -> Bool fails ReadError {
  place = @block.find(key)
  @rest_at(place.position, key[..place.shared])
  place.is_exact
}

// The value of the record that it last stepped over.
pub fn BlockCursor.value(self) -> [u8] { @block.value(@passed) }

// Steps over the record after the cursor, or returns false at the end of the block.
pub fn BlockCursor.next(edit self) -> Bool fails ReadError {
  if @is_at_end() { return false }
  entry = @block.entry_at(@position)
  if entry.shared > @key.size { fail :damaged(@block.offset) }

  @key.truncate(entry.shared)
  @key.extend(@block.suffix(entry))
  @position = entry.end
  @passed = entry
  @trail.clear()
  true
}

// Steps back over the record before the cursor, or returns false at the start of the block.
pub fn BlockCursor.previous(edit self) -> Bool fails ReadError {
  if @is_at_start() { return false }

  // After a step back, the key's shared bytes are those of the record before it too.
  known = if @trail.is_empty() { 0 } else { @passed.shared }
  if @trail.is_empty() { @retrace() }
  entry = @trail.pop() else never

  @key.truncate(min(known, entry.shared))
  @key.grow_to(entry.shared, 0)
  restore_prefix(@block.bytes, @trail, known, edit @key)
  @key.extend(@block.suffix(entry))
  @position = entry.start
  @passed = entry
  true
}

fn BlockCursor.rest_at(edit self, position: Size, next_key_prefix: [u8]) {
  @position = position
  @key.clear()
  @key.extend(next_key_prefix)
  @trail.clear()
}

// Fills the trail, from the last restart before the cursor.
fn BlockCursor.retrace(edit self) fails ReadError {
  require @position > 0

  proved require @trail.is_empty()
  claim if succeeds { not @trail.is_empty() }

  // The trail is only put back once it's whole, since a step would trust a part of one.
  var trail = @trail.take(), at = @block.restart_before(@position), key_size = 0
  while at < @position {
    invariant is_chain(trail) and key_size == last_key_size(trail)

    entry = @block.entry_at(at)
    if entry.shared > key_size or entry.end > @position { fail :damaged(@block.offset) }
    key_size = entry.shared + entry.value_start - entry.suffix_start
    at = entry.end
    trail.push(entry)
  }

  @trail = trail
}

// Fills `prefix[known..]`, the bytes that a key shares with the last of the `earlier` records. Each
// byte comes from the latest record that didn't leave it out.
fn restore_prefix(bytes: [u8], earlier: [Entry], known: Size, edit prefix: [u8]) {
  proved require every entry in earlier { entry.end <= bytes.size }
  proved require is_chain(earlier) and prefix.size <= last_key_size(earlier)

  var missing_end = prefix.size
  for n, entry in reverse earlier {
    invariant missing_end <= last_key_size(earlier[..n])

    if missing_end <= known { return }
    if entry.shared >= missing_end { continue }

    end = entry.suffix_start + missing_end - entry.shared
    prefix[entry.shared..missing_end].copy_from(bytes[entry.suffix_start..end])
    missing_end = entry.shared
  }
}
