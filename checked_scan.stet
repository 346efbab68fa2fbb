// A compaction's checks that its tables' keys are in order.
//
// A mixed or forged table may have sound checksums and keys in any order. A stack's cursor trusts
// the order, so at worst it gives wrong answers. But a compaction's tables replace those that it
// read, so a record that it skipped would be lost for good. It has two ways to skip one:
// - A step may meet a key that's behind the scan. `check_order` catches that.
// - Going back to write a table again takes a seek, which may land in the wrong place, even before
//   any step has met such a key. `check_is_back` catches that.
part of sstable

// Steps forward over every key of a stack, even the deleted ones, and can go back to a bookmark.
// The bookmark is a key, and the marks of where the tables' cursors were while the scan held it.
type CheckedScan<S: Source + Owned> {
  cursor: StackCursor<S>,
  bookmark: List<u8> = [],
  marks: Marks,
}

// Returns a scan that's before the first key. It reads nothing.
fn Stack.checked_scan(self) -> CheckedScan<S> {
  CheckedScan { cursor: @cursor(), marks: Marks(@tables.size) }
}

// Steps over the next key that any table has, or returns false if there's none.
fn CheckedScan.next(edit self) -> Bool fails StackError<S.Failure> {
  for position in @cursor.next_to_move() { @marks.note(position, @cursor.of_table(position)) }
  @cursor.line_up(:forward)
  @check_order()
  @cursor.pass(:forward)
}

// Fails if the nearest key that a table has shown is behind the scan. That's so exactly when that
// table's own keys have gone out of order. The scan doesn't pass that key, so it keeps failing.
fn CheckedScan.check_order(self) fails StackError<S.Failure> {
  claim fails
    == (@cursor.nearest(:forward) is some(position)
      and @cursor.cut().has_on_left(@cursor.of_table(position).key()))

  position = @cursor.nearest(:forward) else return
  nearest = @cursor.of_table(position)
  if @cursor.has_on_left(nearest.key()) { fail damage<S.Failure>(position, nearest.mark().block) }
}

// Puts the bookmark at the key that the scan has just stepped over.
fn CheckedScan.set_bookmark(edit self) {
  require @cursor.has_record

  @bookmark = @cursor.key()
  @marks.clear()
}

// Moves to just before the bookmark. Follow it with `next`, and then with `check_is_back`.
fn CheckedScan.seek_bookmark(edit self) fails StackError<S.Failure> {
  // A seek would forget a key that was out of order, and the next try might never meet it.
  @check_order()

  for position in 0..@marks.by_position.size { @marks.note(position, @cursor.of_table(position)) }
  @cursor.seek(@bookmark)
}

// Fails unless each cursor is back at its mark. One that went too far passed over its marked block,
// and one that fell short is in a block with earlier keys, so the first of the two is to blame.
fn CheckedScan.check_is_back(self) fails StackError<S.Failure> {
  for position, noted in @marks.by_position {
    now = @cursor.of_table(position).mark()
    if noted is some(mark) and mark != now {
      fail damage<S.Failure>(position, min(mark.block, now.block))
    }
  }
}

fn damage<F>(position: Size, offset: Size) -> StackError<F> {
  StackError { position, cause: :refused(:damaged(offset)) }
}

// Where the tables' cursors were when it was last cleared. Noting them all then would make a small
// table take time for every one of them, so a cursor is only noted just before it first moves.
// That's why `next` notes those that its step moves, and `seek_bookmark` notes all the rest.
type Marks { by_position: List<Mark?>, noted: List<Size> = [] }

fn Marks.new(table_count: Size) -> Marks { Marks { by_position: List.filled(table_count, none) } }

fn Marks.clear(edit self) {
  while @noted.pop() is some(position) { @by_position[position] = none }
}

fn Marks.note<S: Source + Owned>(edit self, position: Size, cursor: Cursor<S>) {
  if @by_position[position] is none {
    @by_position[position] = cursor.mark()
    @noted.push(position)
  }
}
