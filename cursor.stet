part of sstable

import ./format/block_cursor { BlockCursor }

// The two ends are places of their own, so that going to one reads nothing.
type Place = start | end | in_block(Size)

// Moves through a table's records in either direction.
//
// A cursor rests between two records, or at one end. `next` and `previous` step over a record, and
// `key` and `value` then give that record. So a step back after a step forward gives the same one.
//
// Each call reads at most one block, and none if it needs the one that the cursor read last. If a
// read fails, or a block's checksum doesn't match, the cursor stays where it was.
pub type Cursor<S: Source + Owned> {
  of_table: read Table<S>,
  place: Place = :start,
  loaded: Size? = none,  // the number of the block in `records`
  records: BlockCursor = BlockCursor(),
  spare: List<u8> = [],  // where a block is read, so that a failure doesn't spoil the loaded one
  pub readonly has_record: Bool = false,  // whether its last move was a step over a record
}
  claim if @place is :in_block(number) {
    @loaded == number and number < @of_table.directory.block_count()
  }

// Returns a cursor before the first record. A table can have any number of them.
pub fn Table.cursor(self) -> Cursor<S> { Cursor { of_table: self } }

internal spec fn Cursor.table(self) -> Table<S> { @of_table }

// The key of the record that the cursor has just stepped over.
pub fn Cursor.key(self) -> [u8] {
  require @has_record

  @records.key
}

// The value of the record that the cursor has just stepped over.
pub fn Cursor.value(self) -> [u8] {
  require @has_record

  @records.value()
}

// Steps over the record after the cursor, or returns false if there's none.
pub fn Cursor.next(edit self) -> Bool fails ReadError | S.Failure {
  claim if succeeds { @has_record == result } else { not @has_record }

  @has_record = false
  if @place is not :in_block(_) or @records.is_at_end() {
    number = @block_after() else return false
    @enter(number)
    @records.seek_to_start()
  }

  @has_record = @records.next()
  @has_record
}

// Steps back over the record before the cursor, or returns false if there's none.
pub fn Cursor.previous(edit self) -> Bool fails ReadError | S.Failure {
  claim if succeeds { @has_record == result } else { not @has_record }

  @has_record = false
  if @place is not :in_block(_) or @records.is_at_start() {
    number = @block_before() else return false
    @enter(number)
    @records.seek_to_end()
  }

  @has_record = @records.previous()
  @has_record
}

// Moves to just before the first record at or after `key`, and returns whether the table has that
// key. If it does, `next` steps over its record without another read.
pub fn Cursor.seek(edit self, key: [u8]) -> ignorable Bool fails ReadError | S.Failure {
  @has_record = false
  number = @of_table.directory.block_for(key) else return false
  @enter(number)
  @records.seek(key)
}

// Moves to just after the last record at or before `key`, and returns whether the table has that
// key. If it does, `previous` steps over its record without another read.
pub fn Cursor.seek_after(edit self, key: [u8]) -> ignorable Bool fails ReadError | S.Failure {
  @seek(key) and @records.next()
}

pub fn Cursor.seek_to_start(edit self) { (@place, @has_record) = (:start, false) }
pub fn Cursor.seek_to_end(edit self) { (@place, @has_record) = (:end, false) }

fn Cursor.block_after(self) -> Size? {
  number = match @place {
    :start => 0
    :in_block(current) => current + 1
    :end => return none
  }

  if number < @of_table.directory.block_count() { number } else { none }
}

fn Cursor.block_before(self) -> Size? {
  match @place {
    :start => none
    :in_block(current) => Size.of(current - 1)
    :end => Size.of(@of_table.directory.block_count() - 1)
  }
}

// Moves into a block, and reads it unless it's the loaded one.
fn Cursor.enter(edit self, number: Size) {
  require number < @of_table.directory.block_count()

  if @loaded != number {
    @of_table.read_block(number, edit @spare)
    @records.load(edit @spare, @of_table.directory.offset(number))
  }

  (@loaded, @place) = (number, :in_block(number))
}
