// A compaction goes back to a new table's first key by a seek. That trusts the tables' keys to be
// in order, and may skip records if they aren't. So it has to end up where it was the first time.
part of sstable

// The offset of a cursor's block, and where in it the record that it holds starts, if it has one.
data Mark { block: Size, record: Size? }

fn Cursor.mark(self) -> Mark {
  Mark {
    block: @records.block.offset,
    record: if @has_record { @records.passed.start } else { none },
  }
}

// Where the cursors of a stack's tables were when it was last cleared. Each is only noted once it's
// about to move, so that starting a small table takes no time for those that it doesn't reach.
type Marks { by_position: List<Mark?>, noted: List<Size> = [] }

fn Marks.new(table_count: Size) -> Marks { Marks { by_position: List.filled(table_count, none) } }

fn Marks.clear(edit self) {
  while @noted.pop() is some(position) { @by_position[position] = none }
}

fn Marks.note<S: Source + Owned>(edit self, position: Size, cursor: Cursor<S>) {
  if @by_position[position] is none {
    @by_position[position] = cursor.mark()
    @noted.push(position)
  }
}

// Fails unless each cursor is back at its mark. One that went too far passed over its marked block,
// and one that fell short is in a block with earlier keys, so the first of the two is to blame.
fn Marks.check<S: Source + Owned>(self, cursors: [Cursor<S>]) fails StackError<S.Failure> {
  for position, cursor in cursors {
    if @by_position[position] is some(mark) and mark != cursor.mark() {
      offset = min(mark.block, cursor.mark().block)
      fail StackError<S.Failure> { position, cause: :refused(:damaged(offset)) }
    }
  }
}
