part of sstable

type Direction = forward | backward

// Where a stack's cursor rests: at one end, or on one side of a key.
type Side = start | before_key | after_key | end

// Moves through a stack's keys in either direction, as a `Cursor` does through a table's. It gives
// each key once, with its newest value, and never gives a deletion.
//
// A step may read many blocks to pass hidden records, but a scan in one direction reads each block
// at most once. If a read fails, the cursor stays where it was, and the call can be tried again.
pub type StackCursor<S: Source + Owned> {
  cursors: List<Cursor<S>>,

  // These alone say where it is, so a call that fails may leave the tables' cursors anywhere.
  side: Side = :start,
  at_key: List<u8> = [],

  // With a heading, each table's cursor is in `waiting` if it's at that place, in `ahead` if it has
  // stepped over its next record from there, and in neither if it has no more.
  heading: Direction? = none,
  waiting: List<Size> = [],
  ahead: Heap<Size> = Heap(),

  decider: Size = 0,  // the position of the table that the last record came from
  pub readonly has_record: Bool = false,  // whether its last move was a step over a record
}

// Returns a cursor before the first key. It reads nothing, and a stack can have any number of them.
pub fn Stack.cursor(self) -> StackCursor<S> {
  StackCursor { cursors: @tables.map(each => each.cursor()) }
}

// The key that the cursor has just stepped over.
pub fn StackCursor.key(self) -> [u8] {
  require @has_record

  @at_key
}

// The value of the key that the cursor has just stepped over.
pub fn StackCursor.value(self) -> [u8] {
  require @has_record

  @cursors[@decider].value()
}

// Steps over the key after the cursor, or returns false if there's none.
pub fn StackCursor.next(edit self) -> Bool fails StackError<S.Failure> { @step(:forward) }

// Steps back over the key before the cursor, or returns false if there's none.
pub fn StackCursor.previous(edit self) -> Bool fails StackError<S.Failure> { @step(:backward) }

// Moves to just before the first key at or after `key`, and returns whether the stack has that key.
// It reads at most one block from each table.
pub fn StackCursor.seek(edit self, key: [u8]) -> ignorable Bool fails StackError<S.Failure> {
  is_found = @find(key)
  @rest_at(:before_key, key)
  is_found
}

// Moves to just after the last key at or before `key`, and returns whether the stack has that key.
// It reads at most one block from each table.
pub fn StackCursor.seek_after(edit self, key: [u8]) -> ignorable Bool fails StackError<S.Failure> {
  is_found = @find(key)
  @rest_at(:after_key, key)
  is_found
}

pub fn StackCursor.seek_to_start(edit self) { @rest_at(:start, []) }
pub fn StackCursor.seek_to_end(edit self) { @rest_at(:end, []) }

fn StackCursor.rest_at(edit self, side: Side, key: [u8]) {
  (@side, @heading, @has_record) = (side, none, false)
  @at_key.clear()
  @at_key.extend(key)
}

// Returns whether the stack has a key. The tables' cursors keep the blocks for the next step.
fn StackCursor.find(edit self, key: [u8]) -> Bool fails StackError<S.Failure> {
  (@heading, @has_record) = (none, false)
  for position in 0..@cursors.size {
    edit cursor = @cursors[position]
    if in_table(position, () => cursor.seek(key) and cursor.next()) {
      return not cursor.is_deletion()
    }
  }

  false
}

// If it fails partway, it has only passed deleted keys, so it's still between the same two others.
fn StackCursor.step(edit self, direction: Direction) -> Bool fails StackError<S.Failure> {
  while @pass(direction) {
    if not @is_deletion() { return true }
  }

  false
}

fn StackCursor.is_deletion(self) -> Bool {
  require @has_record

  @cursors[@decider].is_deletion()
}

// Steps over the nearest key that any table has, even if it's deleted. It only chooses that key
// once every table has shown its next record, so no failure can uncover an older value.
fn StackCursor.pass(edit self, direction: Direction) -> Bool fails StackError<S.Failure> {
  @has_record = false
  if @heading != direction { @turn(direction) }
  @look_ahead(direction)

  @decider = @take_nearest(direction) else return false
  @side = if direction == :forward { :after_key } else { :before_key }
  @at_key.clear()
  @at_key.extend(@cursors[@decider].key())

  // The older tables' records of that key are hidden.
  while @ahead.peek() is some(older) and @cursors[older].key() == @at_key {
    _ = @take_nearest(direction)
  }

  @has_record = true
  true
}

// Brings every table's cursor to where the stack's is.
fn StackCursor.turn(edit self, direction: Direction) fails StackError<S.Failure> {
  @heading = none
  @ahead.clear()
  @waiting.clear()
  for position in 0..@cursors.size {
    edit cursor = @cursors[position]
    match @side {
      :start => cursor.seek_to_start()
      :before_key => _ = in_table(position, () => cursor.seek(@at_key))
      :after_key => _ = in_table(position, () => cursor.seek_after(@at_key))
      :end => cursor.seek_to_end()
    }

    @waiting.push(position)
  }

  @heading = direction
}

// Steps each waiting cursor over its next record. One that fails is still waiting.
fn StackCursor.look_ahead(edit self, direction: Direction) fails StackError<S.Failure> {
  while @waiting.last() is some(position) {
    edit cursor = @cursors[position]
    has_more = in_table(position, () => if direction == :forward {
      cursor.next()
    } else {
      cursor.previous()
    })

    _ = @waiting.pop()
    if has_more {
      @ahead.push(position, (a, b) => comes_first(@cursors, direction, a, b))
    }
  }
}

// Moves the table whose record comes first from `ahead` to `waiting`, and returns its position.
fn StackCursor.take_nearest(edit self, direction: Direction) -> Size? {
  position = try @ahead.pop((a, b) => comes_first(@cursors, direction, a, b))
  @waiting.push(position)
  position
}

// Whether a scan meets table a's record before table b's. For the same key, the newer is first.
fn comes_first<S: Source + Owned>(
  cursors: [Cursor<S>],
  direction: Direction,
  a: Size,
  b: Size,
) -> Bool {
  (low, high) = if direction == :forward { (a, b) } else { (b, a) }
  if a < b {
    cursors[low].key() <= cursors[high].key()
  } else {
    cursors[low].key() < cursors[high].key()
  }
}
