part of sstable

import ./format/block_cursor { BlockCursor }
import ./format/file_layout { records_are_in_place }
import ./format/record { belongs_at, has_key_at }

// The two ends are places of their own, so that going to one reads nothing.
type Place = start | end | in_block(Size)

// Moves through a table's records in either direction.
//
// A cursor rests between two records, or at one end. `next` and `previous` step over a record, and
// `key` and `value` then give that record. So a step back after a step forward gives the same one.
// A deletion is a record too, with an empty value.
//
// Each call reads at most one block, and none if it needs the one that the cursor read last. If a
// read fails, or a block's checksum doesn't match, the cursor stays where it was.
pub type Cursor<S: Source + Owned> {
  of_table: read Table<S>,
  place: Place = :start,
  loaded: Size? = none,  // the number of the block in `records`
  records: BlockCursor = BlockCursor(),
  spare: List<u8> = [],  // where a block is read, so that a failure doesn't spoil the loaded one
  pub readonly has_record: Bool = false,  // whether its last move was a step over a record
}
  claim if @place is :in_block(number) {
    @loaded == number and number < @of_table.directory.block_count()
  }
  claim every method { identical(@of_table, old @of_table) }
  claim every method {
    if (old self).is_sound() { succeeds and @is_sound() }
  }

internal spec fn Cursor.table(self) -> Table<S> { @of_table }

// Whether its table is sound, and the block that it has loaded is that table's.
internal spec fn Cursor.is_sound(self) -> Bool {
  @of_table.is_sound()
    and if @loaded is some(number) {
      number < @of_table.blocks().size
        and @records.block.is_sound()
        and @records.block.bytes == @of_table.blocks()[number].section
    }
}

// How many of the table's records are before it.
internal spec fn Cursor.gap(self) -> Int {
  match @place {
    :start => 0
    :in_block(number) => records_before(@of_table.blocks(), number) + @records.gap()
    :end => @of_table.records().size
  }
}

// Whether `key`, `value` and `is_deletion` give the table's record n.
internal spec fn Cursor.is_holding(self, n: Int) -> Bool {
  @has_record
    and @of_table.records().get(n) is some(held)
    and @key() == held.key
    and @value() == held.value
    and @is_deletion() == held.is_deletion
}

// Returns a cursor before the first record. A table can have any number of them.
pub fn Table.cursor(self) -> Cursor<S> {
  claim identical(result.table(), self) and result.is_sound() == @is_sound()
  claim result.gap() == 0 and not result.has_record

  Cursor { of_table: self }
}

// The key of the record that the cursor has just stepped over.
pub fn Cursor.key(self) -> [u8] {
  require @has_record

  @records.key
}

// The value of the record that the cursor has just stepped over.
pub fn Cursor.value(self) -> [u8] {
  require @has_record

  @records.value()
}

// Whether the record that the cursor has just stepped over is a deletion.
pub fn Cursor.is_deletion(self) -> Bool {
  require @has_record

  @records.is_deletion()
}

// Steps over the record after the cursor, or returns false if there's none.
pub fn Cursor.next(edit self) -> Bool fails ReadError | S.Failure {
  claim if succeeds { @has_record == result } else { not @has_record }

  spec gap = (old self).gap()
  claim if (old self).is_sound() {
    if gap < @of_table.records().size {
      @is_holding(gap) and @gap() == gap + 1
    } else {
      not @has_record and @gap() == gap
    }
  }

  proof if @is_sound() { place_is_known(self) }
  @has_record = false
  if @place is not :in_block(_) or @records.is_at_end() {
    number = @block_after() else return false
    @enter(number)
    @records.seek_to_start()
  }

  proof if (old self).is_sound() { place_is_known(self) }

  @has_record = @records.next()
  @has_record
}

// Steps back over the record before the cursor, or returns false if there's none.
pub fn Cursor.previous(edit self) -> Bool fails ReadError | S.Failure {
  claim if succeeds { @has_record == result } else { not @has_record }

  spec gap = (old self).gap()
  claim if (old self).is_sound() {
    if gap > 0 {
      @is_holding(gap - 1) and @gap() == gap - 1
    } else {
      not @has_record and @gap() == gap
    }
  }

  @has_record = false
  if @place is not :in_block(_) or @records.is_at_start() {
    number = @block_before() else return false
    @enter(number)
    @records.seek_to_end()
  }

  proof if (old self).is_sound() { place_is_known(self) }

  @has_record = @records.previous()
  @has_record
}

// Moves to just before the first record at or after `key`, and returns whether the table has that
// key. If it does, `next` steps over its record without another read.
pub fn Cursor.seek(edit self, key: [u8]) -> ignorable Bool fails ReadError | S.Failure {
  claim not @has_record
  claim if (old self).is_sound() and succeeds {
    belongs_at(@of_table.records(), @gap(), key)
      and result == has_key_at(@of_table.records(), @gap(), key)
  }

  // The record that it found is in the loaded block.
  claim if (old self).is_sound() and succeeds and result {
    @place is :in_block(_) and @records.gap() < @records.records().size
  }

  @has_record = false
  number = @of_table.directory.block_for(key) else return false
  @enter(number)
  is_found = @records.seek(key)
  proof if (old self).is_sound() {
    one_block_decides(@of_table.blocks(), number, @records.gap(), key)
  }

  is_found
}

// Moves to just after the last record at or before `key`, and returns whether the table has that
// key. If it does, `previous` steps over its record without another read.
pub fn Cursor.seek_after(edit self, key: [u8]) -> ignorable Bool fails ReadError | S.Failure {
  claim not @has_record
  claim if (old self).is_sound() and succeeds {
    belongs_at(@of_table.records(), @gap() - Int(result), key)
      and result == has_key_at(@of_table.records(), @gap() - Int(result), key)
  }

  @seek(key) and @records.next()
}

pub fn Cursor.seek_to_start(edit self) {
  claim @gap() == 0 and not @has_record

  (@place, @has_record) = (:start, false)
}

pub fn Cursor.seek_to_end(edit self) {
  claim @gap() == @of_table.records().size and not @has_record

  (@place, @has_record) = (:end, false)
}

// The offset of a cursor's block, and where in it the record that it holds starts, if it has one.
// Unlike a key, it tells two records apart even in a table that's out of order.
data Mark { block: Size, record: Size? }

fn Cursor.mark(self) -> Mark {
  Mark {
    block: @records.block.offset,
    record: if @has_record { @records.passed.start } else { none },
  }
}

fn Cursor.block_after(self) -> Size? {
  number = match @place {
    :start => 0
    :in_block(current) => current + 1
    :end => return none
  }

  if number < @of_table.directory.block_count() { number } else { none }
}

fn Cursor.block_before(self) -> Size? {
  match @place {
    :start => none
    :in_block(current) => Size.of(current - 1)
    :end => Size.of(@of_table.directory.block_count() - 1)
  }
}

// Moves into a block, and reads it unless it's the loaded one.
fn Cursor.enter(edit self, number: Size) {
  require number < @of_table.directory.block_count()

  claim @has_record == old @has_record and if succeeds { @place == :in_block(number) }

  if @loaded != number {
    block = @of_table.read_block(number, edit @spare)
    @spare = @records.load(block).into_buffer()
  }

  (@loaded, @place) = (number, :in_block(number))
}

// The records of the block that a cursor is in are a part of its table's.
proof fn place_is_known<S: Source + Owned>(cursor: Cursor<S>) {
  require cursor.is_sound()

  spec blocks = cursor.of_table.blocks()
  spec records = cursor.of_table.records()
  claim records_before(blocks, 0) == 0 and records_before(blocks, blocks.size) == records.size
  claim if cursor.place is :in_block(number) {
    first = records_before(blocks, number)
    end = records_before(blocks, number + 1)
    first < end <= records.size
      and end == first + cursor.records.records().size
      and records[first..end] == cursor.records.records()
  }

  if cursor.place is :in_block(number) { records_are_in_place(blocks, number) }
}
