// Steps through the records of one block, in either direction.
must only panic explicitly

import cost
import ./block { Block, Entry }
import ./block_layout { gap_is_known, is_block, is_gap, key_before, record_follows, records_of }
import ./checksum { ReadError, is_sealed }
import ./record { Record, belongs_at, has_key_at }

// It rests between two records, and holds the one that it last stepped over.
// - `position`: where the record after it starts.
// - `key`: the key of `passed`. It always begins with the bytes that the next record leaves out.
// - `trail`: the records from a restart up to `position`, or none. Records can only be parsed
//   forward, so a step back lists them once, and the steps that follow use the list.
pub type BlockCursor {
  pub readonly block: Block = Block.new(),
  pub readonly position: Size = 0,
  pub readonly key: List<u8> = [],
  passed: Entry = Entry {},
  trail: List<Entry> = [],
}
  claim @passed.end <= @block.records_size
  claim every entry in @trail { entry.end <= @block.records_size }
  claim is_chain(@trail)
  claim if @block.is_sound() { is_gap(@block.stored(), @position) }
  claim if @block.is_sound() and @block.stored().get(@block.gap_at(@position)) is some(next) {
    next.can_follow(@key) and (@trail.is_empty() or @passed.shared == next.shared)
  }
  claim if @block.is_sound() and not @trail.is_empty() {
    @block.has_record_at(@position) and leads_to(@block, @trail, @block.gap_at(@position))
  }

pub spec fn BlockCursor.records(self) -> [Record] { records_of(@block.stored()) }

// How many of the block's records are before it.
pub spec fn BlockCursor.gap(self) -> Int { @block.gap_at(@position) }

// Whether `key` and `value` give record n.
pub spec fn BlockCursor.is_holding(self, n: Int) -> Bool {
  0 <= n < @records().size and @key == @records()[n].key and @value() == @records()[n].value
}

// Whether a trail lists the records just before a gap.
spec fn leads_to(block: Block, trail: [Entry], gap: Int) -> Bool {
  every n in 0..trail.size { block.has_entry(gap - trail.size + n, trail[n]) }
}

// The size of the last key in a trail, which is the most that the record after it can leave out.
spec fn last_key_size(trail: [Entry]) -> Int {
  entry = trail.last() else return 0
  entry.shared + entry.value_start - entry.suffix_start
}

// Each record only leaves out bytes that the key before it has.
spec fn is_chain(trail: [Entry]) -> Bool {
  every n in 0..trail.size { trail[n].shared <= last_key_size(trail[..n]) }
}

pub fn BlockCursor.new() -> BlockCursor { BlockCursor {} }

// Moves to the start of the block in `section`, and leaves a spare buffer there. If the block is
// refused, the cursor stays where it was.
pub fn BlockCursor.load(edit self, edit section: List<u8>, offset: Size) fails ReadError {
  claim if fails { identical(self, old self) }
  claim if succeeds { @block.bytes == old section }
  claim if is_block(old section) and is_sealed(old section, offset) { succeeds }

  @block.load(edit section, offset)
  proof if @block.is_sound() { gap_is_known(@block.bytes, 0) }

  @position = 0
  @key.clear()
  @passed = Entry {}
  @trail.clear()
}

pub fn BlockCursor.is_at_start(self) -> Bool {
  claim if @block.is_sound() { result == (@gap() == 0) }

  @position == 0
}

pub fn BlockCursor.is_at_end(self) -> Bool {
  claim if @block.is_sound() { result == (@gap() == @records().size) }

  @position >= @block.records_size
}

pub fn BlockCursor.seek_to_start(edit self) {
  claim identical(@block, old @block) and if @block.is_sound() { @gap() == 0 }

  proof if @block.is_sound() { gap_is_known(@block.bytes, 0) }

  @rest_at(0, [])
}

pub fn BlockCursor.seek_to_end(edit self) {
  claim identical(@block, old @block) and if @block.is_sound() { @gap() == @records().size }

  proof if @block.is_sound() { gap_is_known(@block.bytes, @block.stored().size) }
  @rest_at(@block.records_size, [])
}

// Moves to just before the first record at or after `key`, and returns whether that has the key.
pub fn BlockCursor.seek(edit self, key: [u8]) -> Bool fails ReadError {
  claim identical(@block, old @block)
  claim if @block.is_sound() {
    succeeds
      and belongs_at(@records(), @gap(), key)
      and result == has_key_at(@records(), @gap(), key)
  }

  place = @block.find(key)
  @rest_at(place.position, key[..place.shared])
  place.is_exact
}

// The value of the record that it last stepped over.
pub fn BlockCursor.value(self) -> [u8] { @block.value(@passed) }

// Steps over the record after the cursor, or returns false at the end of the block.
pub fn BlockCursor.next(edit self) -> Bool fails ReadError {
  spec gap = (old self).gap()
  claim identical(@block, old @block)
  claim if @block.is_sound() {
    succeeds
      and result == (gap < @records().size)
      and if result { @gap() == gap + 1 and @is_holding(gap) } else { @gap() == gap }
  }

  claim cost.steps() <= 50 + @position - old @position
  claim if succeeds and result { old @position < @position <= @block.records_size }

  if @is_at_end() { return false }
  proof if @block.is_sound() { gap_is_known(@block.bytes, gap + 1) }

  entry = @block.entry_at(@position)
  if entry.shared > @key.size { fail :damaged(@block.offset) }

  @key.truncate(entry.shared)
  @key.extend(@block.suffix(entry))
  @position = entry.end
  @passed = entry
  @trail.clear()
  true
}

// Steps back over the record before the cursor, or returns false at the start of the block.
pub fn BlockCursor.previous(edit self) -> Bool fails ReadError {
  spec gap = (old self).gap()
  claim identical(@block, old @block)
  claim if @block.is_sound() {
    succeeds
      and result == (gap > 0)
      and if result { @gap() == gap - 1 and @is_holding(gap - 1) } else { @gap() == gap }
  }

  if @is_at_start() { return false }

  // After a step back, the key's shared bytes are those of the record before it too.
  known = if @trail.is_empty() { 0 } else { @passed.shared }
  if @trail.is_empty() { @trail = retrace(@block, @position, @trail.take()) }
  entry = @trail.pop() else never

  proof if @block.is_sound() { gap_is_known(@block.bytes, gap - 1) }

  @key.truncate(min(known, entry.shared))
  @key.grow_to(entry.shared, 0)
  restore_prefix(@block, @trail, known, edit @key, proof_only(entry.start))
  @key.extend(@block.suffix(entry))
  @position = entry.start
  @passed = entry
  true
}

fn BlockCursor.rest_at(edit self, position: Size, next_key_prefix: [u8]) {
  proved require if @block.is_sound() {
    is_gap(@block.stored(), position)
      and if @block.stored().get(@block.gap_at(position)) is some(next) {
        next.can_follow(next_key_prefix)
      }
  }

  @position = position
  @key.clear()
  @key.extend(next_key_prefix)
  @trail.clear()
}

// Lists the records from the last restart before `position` up to it, in the memory of `spare`. A
// failure returns none of them, since a step would trust a part of a trail.
fn retrace(block: Block, position: Size, take spare: List<Entry>) -> List<Entry> fails ReadError {
  require position > 0

  proved require spare.is_empty()
  spec is_at_gap = block.is_sound() and is_gap(block.stored(), position)
  claim if succeeds { not result.is_empty() and is_chain(result) }
  claim if succeeds {
    every entry in result { entry.end <= block.records_size }
  }

  claim if is_at_gap { succeeds and leads_to(block, result, block.gap_at(position)) }

  var trail = take spare, at = block.restart_before(position), key_size = 0
  while at < position {
    invariant is_chain(trail) and key_size == last_key_size(trail)
    invariant at <= position and (at < position or not trail.is_empty())
    invariant if is_at_gap {
      is_gap(block.stored(), at) and leads_to(block, trail, block.gap_at(at))
    }

    invariant if is_at_gap and trail.is_empty() { block_layout.can_begin_at(block.stored(), at) }

    // Records end only at gaps, so none of them runs past `position`.
    proof if is_at_gap {
      (n, gap) = (block.gap_at(at), block.gap_at(position))
      if gap < n { block_layout.starts_rise(block.stored(), gap, n) }
      if n + 1 < gap { block_layout.starts_rise(block.stored(), n + 1, gap) }
      gap_is_known(block.bytes, n + 1)
      record_follows(block.bytes, n)
    }

    entry = block.entry_at(at)
    if entry.shared > key_size or entry.end > position { fail :damaged(block.offset) }
    key_size = entry.shared + entry.value_start - entry.suffix_start
    at = entry.end
    trail.push(entry)
  }

  trail
}

// Fills `prefix[known..]`, the bytes that the key at `position` shares with the last of the
// `earlier` records. Each byte comes from the latest record that didn't leave it out.
fn restore_prefix(
  block: Block,
  earlier: [Entry],
  known: Size,
  edit prefix: [u8],
  position: ProofOnly<Size>,
) {
  proved require every entry in earlier { entry.end <= block.records_size }
  proved require is_chain(earlier) and prefix.size <= last_key_size(earlier)

  spec gap = block.gap_at(position)
  spec wanted = key_before(block.stored(), gap)
  proved require if block.is_sound() {
    leads_to(block, earlier, gap)
      and prefix.size <= wanted.size
      and every i in 0..min(known, prefix.size) { prefix[i] == wanted[i] }
  }

  claim if block.is_sound() { prefix == wanted[..prefix.size] }

  var missing_end = prefix.size
  for n, entry in reverse earlier {
    invariant missing_end <= last_key_size(earlier[..n]) and missing_end <= prefix.size
    invariant if block.is_sound() {
      every i in 0..prefix.size {
        if i < known or i >= missing_end { prefix[i] == wanted[i] }
      }
    }

    // The bytes that are still missing begin the key of the next record that it will look at.
    invariant if block.is_sound() {
      wanted[..missing_end].is_prefix_of(key_before(block.stored(), gap - earlier.size + n))
    }

    if missing_end <= known { return }
    if entry.shared >= missing_end { continue }

    end = entry.suffix_start + missing_end - entry.shared
    prefix[entry.shared..missing_end].copy_from(block.bytes[entry.suffix_start..end])
    missing_end = entry.shared
  }
}
