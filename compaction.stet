part of sstable

// How far a compaction has got with its current table. `found` means that its cursor holds that
// table's first record, and `written` that it holds the next table's, if there is one.
type Stage = not_started | found | unfinished | written

// Says whether a key's value has expired. It's a named function, which may be stored with data of
// your own, as in `is_before(_, _, cutoff)`.
pub type ExpiryTest = fn(key: [u8], value: [u8]) -> Bool

// Writes each key's deciding record in a stack to new tables, whose keys don't overlap.
//
//     var compaction = stack.compaction(target_size: 64 << 20), count = 0
//     while compaction.save_next(next => {
//       io.save_with("new-{count}.sbt", write => next.write_to(write))
//     }) { count += 1 }
pub type Compaction<S: Source + Owned> {
  current: NewTable<S>,
  pub readonly has_table: Bool = false,  // whether `next_table` last returned true
}

// The table that a compaction has got to. A save is given just this, so that it can't move on.
pub type NewTable<S: Source + Owned> {
  scan: CheckedScan<S>,  // whose bookmark is at the current table's first record
  block_size: BlockSize,
  restart_interval: RestartInterval,
  target_size: Size?,
  older_tables_remain: Bool,
  is_expired: ExpiryTest?,
  stage: Stage = :not_started,
  holds_deletion: Bool = false,  // whether the cursor's record is one, or has expired
}

// A save returned as if it had succeeded, but its last `write_to` failed, or it never called that.
pub data TableNotWritten {}

TableNotWritten is Shown {
  fn text(self) -> LogLine {
    "a compaction's save returned without writing its whole table"
  }
}

// Starts a compaction, and reads nothing yet.
// - `target_size`: a table ends with the first data block that brings its data blocks to this many
//   bytes or more. With none, there's one table.
// - `older_tables_remain`: false drops the deletions. If an older table does remain, that brings
//   its deleted values back.
// - `is_expired`: is asked once about each deciding value, in order. One that has expired is
//   treated as its key's deletion, so that it can't uncover a value in an older table.
pub fn Stack.compaction(
  self,
  block_size: BlockSize = 4096,
  restart_interval: RestartInterval = 16,
  target_size: Size? = none,
  older_tables_remain: Bool = true,
  take is_expired: ExpiryTest? = none,
) -> Compaction<S> {
  current = NewTable {
    scan: @checked_scan(),
    block_size,
    restart_interval,
    target_size,
    older_tables_remain,
    is_expired,
  }

  Compaction { current }
}

// Passes the next table to `save`, or returns false if nothing is left to write. It only moves on
// once `save` has written the whole table and succeeded, so after any failure, the next call gives
// the same table.
pub fn Compaction.save_next<S: Source + Owned, E>(
  edit self,
  save: fn(edit NewTable<S>) fails StackError<S.Failure> | E,
) -> Bool fails StackError<S.Failure> | TableNotWritten | E {
  claim if fails { @current.stage != :written }
  claim if succeeds and result { @current.stage == :written }

  if not @next_table() { return false }
  save(edit @current) catch failure {
    if @current.stage == :written { @current.stage = :unfinished }
    fail failure
  }

  if @current.stage != :written { fail TableNotWritten {} }
  true
}

// Moves on to the next table, or returns false if nothing is left to write. It stays at a table
// until `write_table` has succeeded, but can't tell if a save fails after that. `save_next` can.
pub fn Compaction.next_table(edit self) -> Bool fails StackError<S.Failure> {
  claim if old @current.stage is :found | :unfinished {
    succeeds and result and identical(self, old self)
  }

  edit current = @current
  if current.stage is :found | :unfinished { return true }
  if current.stage == :not_started { current.advance() }

  @has_table = current.scan.cursor.has_record
  if @has_table {
    current.stage = :found
    current.scan.set_bookmark()
  }

  @has_table
}

// Does what `NewTable.write_to` does, for the table that `next_table` moved on to.
pub fn Compaction.write_table<S: Source + Owned, E>(edit self, write: fn([u8]) fails E)
    fails StackError<S.Failure> | E {
  require @has_table

  @current.write_to(write)
}

// Passes the table's bytes to `write`, a block at a time. If a read or a write fails, those bytes
// never get their end. Each call starts from the table's first byte, so give it a new file.
pub fn NewTable.write_to<S: Source + Owned, E>(edit self, write: fn([u8]) fails E)
    fails StackError<S.Failure> | E {
  if replace(edit @stage, :unfinished) != :found { @go_back() }

  var writer = Writer(@block_size, @restart_interval)
  while @scan.cursor.has_record {
    (key, is_deletion) = (@scan.cursor.key(), @holds_deletion)
    value: [u8] = if is_deletion { [] } else { @scan.cursor.value() }
    if @target_size is some(target) and writer.reaches_before(target, key, value, is_deletion) {
      break
    }

    // The scan fails at any key that doesn't sort after its last, so the writer refuses none.
    writer.put(key, value, is_deletion) catch OutOfOrder(_) { panic("a key wasn't checked") }
    writer.drain(write)
    @advance()
  }

  write(writer.finish())
  @stage = :written
}

// Steps over the current table's first record again.
fn NewTable.go_back(edit self) fails StackError<S.Failure> {
  @scan.seek_bookmark()
  _ = @decide_next()
  @scan.check_is_back()
}

// Steps over the next record that's to be written, if there is one.
fn NewTable.advance(edit self) fails StackError<S.Failure> {
  while @decide_next() and @holds_deletion and not @older_tables_remain {}
}

// Steps over the next key that any table has, and asks the test about its value, if it has one.
fn NewTable.decide_next(edit self) -> Bool fails StackError<S.Failure> {
  spec before = (old @scan.cursor).cut()
  spec layers = (old @scan.cursor).layers()
  claim if succeeds { @scan.cursor.has_record == result }
  claim if (old @scan.cursor).is_sound() { succeeds and @scan.cursor.is_sound() }

  // No key is missed.
  claim if (old @scan.cursor).is_sound() {
    every other: List<u8> {
      if before.faces(:forward, other)
          and (if @scan.cursor.has_record { other.less(@scan.cursor.key()) }) {
        deciding(layers, other) is none
      }
    }
  }

  // A key keeps its answer unless that has expired, and it never gets another.
  claim if (old @scan.cursor).is_sound() and @scan.cursor.has_record {
    (key, value) = (@scan.cursor.key(), @scan.cursor.value())
    if answer_of(layers, key) is none {
      @holds_deletion
    } else {
      answer_of(layers, key) == value
        and @holds_deletion == (@is_expired is some(is_expired) and is_expired(key, value))
    }
  }

  if not @scan.next() { return false }
  @holds_deletion = @scan.cursor.is_deletion()
    or (@is_expired is some(is_expired) and is_expired(@scan.cursor.key(), @scan.cursor.value()))
  true
}
