part of sstable

// How far a compaction has got. `has_table` says whether there's a table to write.
// - `not_started`: its merge has yet to reach the first record.
// - `found`: the merge holds the table's first record.
// - `unfinished`: a write or a save began, and hasn't succeeded. The merge may be anywhere.
// - `written`: the whole table was handed over. The merge holds the record after it, if any.
// - `ended`: nothing is left to write.
table Stage   | has_table: Bool {
  not_started | false
  found       | true
  unfinished  | true
  written     | true
  ended       | false
}

type Event = found_record | found_nothing | write_began | write_ended | save_failed

// Every move between the stages. The only way on from a table is through `written`.
table Stage.after(self, event: Event) -> Stage {
  :not_started or :written | :found_record  => :found
  :not_started or :written | :found_nothing => :ended
  :found or :written       | :write_began   => :unfinished
  :unfinished              | :write_ended   => :written
  :found                   | :save_failed   => :found  // It wrote nothing, so it needn't go back.
  _                        | :save_failed   => :unfinished
  _                        | _              => self
}

// Writes each key's deciding record in a stack to new tables, whose keys don't overlap.
//
//     var compaction = stack.compaction(target_size: 64 << 20), count = 0
//     while compaction.save_next(next => {
//       io.save_with("new-{count}.sbt", write => next.write_to(write))
//     }) { count += 1 }
pub type Compaction<S: Source + Owned> {
  current: NewTable<S>,
  pub readonly has_table: Bool = false,  // whether `next_table` last returned true
}
  // The field is only the stage's public face.
  claim @has_table == @current.stage.has_table

// The table that a compaction has got to: where its records come from, how they're laid out, and
// how far it's written. A save is given just this, so that it can't move on.
pub type NewTable<S: Source + Owned> {
  merge: Merge<S>,  // whose bookmark is at the table's first record
  block_size: BlockSize,
  restart_interval: RestartInterval,
  target_size: Size?,
  stage: Stage = :not_started,
}

// Nothing else changes the stage.
fn NewTable.note(edit self, event: Event) { @stage = @stage.after(event) }

// A save returned as if it had succeeded, but its last `write_to` failed, or it never called that.
pub data TableNotWritten {}

TableNotWritten is Shown {
  fn text(self) -> LogLine {
    "a compaction's save returned without writing its whole table"
  }
}

// Starts a compaction, and reads nothing yet.
// - `target_size`: a table ends with the first data block that brings its data blocks to this many
//   bytes or more. With none, there's one table.
// - `older_tables_remain`: false drops the deletions. If an older table does remain, that brings
//   its deleted values back.
// - `is_expired`: is asked once about each deciding value, in order. One that has expired is
//   treated as its key's deletion, so that it can't uncover a value in an older table.
pub fn Stack.compaction(
  self,
  block_size: BlockSize = 4096,
  restart_interval: RestartInterval = 16,
  target_size: Size? = none,
  older_tables_remain: Bool = true,
  take is_expired: ExpiryTest? = none,
) -> Compaction<S> {
  merge = Merge { scan: @checked_scan(), older_tables_remain, is_expired }
  Compaction { current: NewTable { merge, block_size, restart_interval, target_size } }
}

// Passes the next table to `save`, or returns false if nothing is left to write. It only moves on
// once `save` has written the whole table and succeeded, so after any failure, the next call gives
// the same table.
pub fn Compaction.save_next<S: Source + Owned, E>(
  edit self,
  save: fn(edit NewTable<S>) fails StackError<S.Failure> | E,
) -> Bool fails StackError<S.Failure> | TableNotWritten | E {
  claim if fails { @current.stage is not :written | :ended }
  claim if succeeds and result { @current.stage == :written }

  if not @next_table() { return false }
  save(edit @current) catch failure {
    @current.note(:save_failed)
    fail failure
  }

  if @current.stage != :written {
    @current.note(:save_failed)
    fail TableNotWritten {}
  }

  true
}

// Moves on to the next table, or returns false if nothing is left to write. It stays at a table
// until `write_table` has succeeded, but can't tell if a save fails after that. `save_next` can.
pub fn Compaction.next_table(edit self) -> Bool fails StackError<S.Failure> {
  claim if old @current.stage is :found | :unfinished {
    succeeds and result and identical(self, old self)
  }

  match @current.stage {
    :found | :unfinished | :ended => return @has_table
    :not_started => @current.merge.advance()
    :written => {}
  }

  if @current.merge.has_record() {
    @current.merge.set_bookmark()
    @current.note(:found_record)
  } else {
    @current.note(:found_nothing)
  }

  @has_table = @current.stage.has_table
  @has_table
}

// Does what `NewTable.write_to` does, for the table that `next_table` moved on to.
pub fn Compaction.write_table<S: Source + Owned, E>(edit self, write: fn([u8]) fails E)
    fails StackError<S.Failure> | E {
  require @has_table

  @current.write_to(write)
}

// Passes the table's bytes to `write`, a block at a time. If a read or a write fails, those bytes
// never get their end. Each call starts from the table's first byte, so give it a new file.
pub fn NewTable.write_to<S: Source + Owned, E>(edit self, write: fn([u8]) fails E)
    fails StackError<S.Failure> | E {
  is_at_first_record = @stage == :found
  @note(:write_began)
  if not is_at_first_record { @merge.go_back() }

  var writer = Writer(@block_size, @restart_interval)
  while @merge.has_record() {
    (key, value, is_deletion) = (@merge.key(), @merge.value(), @merge.holds_deletion)
    if @target_size is some(target) and writer.reaches_before(target, key, value, is_deletion) {
      break
    }

    // The writer can't refuse a key: it's new, the merge only steps forward from here, and
    // `Merge.decide_next` claims that each key sorts after the last. Its scan fails otherwise.
    writer.put(key, value, is_deletion) catch OutOfOrder(_) { panic("a key wasn't checked") }
    writer.drain(write)
    @merge.advance()
  }

  write(writer.finish())
  @note(:write_ended)
}
