part of sstable

internal type Direction = forward | backward

// Where a stack's cursor rests: at one end, or on one side of a key.
internal type Side = start | before_key | after_key | end

// Moves through a stack's keys in either direction, as a `Cursor` does through a table's. It gives
// each key once, with its newest value, and never gives a deletion.
//
// A step may read many blocks to pass hidden records, but a scan in one direction reads each block
// at most once. If a read fails, the cursor stays where it was, and the call can be tried again.
pub type StackCursor<S: Source + Owned> {
  cursors: List<Cursor<S>>,

  // These alone say where it is, so a call that fails may leave the tables' cursors anywhere.
  side: Side = :start,
  at_key: List<u8> = [],

  // With a heading, each table's cursor is in `waiting` if it's at that place, in `ahead` if it has
  // stepped over its next record from there, and in neither if it has no more.
  heading: Direction? = none,
  waiting: List<Size> = [],
  ahead: Heap<Size> = Heap(),

  decider: Size = 0,  // the position of the table that the last record came from
  pub readonly has_record: Bool = false,  // whether its last move was a step over a record
}
  claim every n in @waiting + @ahead.items() { n < @cursors.size }
  claim every n in 0..@cursors.size { @waiting.count_of(n) + @ahead.items().count_of(n) <= 1 }
  claim if @heading is some(direction) {
    is_queue(@ahead.items(), @cursors.map(each => each.records.key), direction)
      and every n in @ahead.items() { @cursors[n].has_record }
  }
  claim if @has_record { @decider < @cursors.size and @cursors[@decider].has_record }
  claim every method { @layers() == (old self).layers() }
  claim every method except [pass_key] {
    if (old self).is_sound() { succeeds and @is_sound() }
  }

internal spec fn StackCursor.layers(self) -> [List<Record>] {
  @cursors.map(each => each.table().records())
}

internal spec fn StackCursor.cut(self) -> Cut { Cut { side: @side, key: @at_key } }

// Whether its tables' cursors are sound, and are where its fields say.
internal spec fn StackCursor.is_sound(self) -> Bool {
  (every each in @cursors { each.is_sound() })
    and if @heading is some(direction) { @is_merging(direction) }
}

// Whether a step from `before` went over the nearest key that the stack has, and gives that key's
// value. If there was none, it has the same keys on each side as it had.
internal spec fn StackCursor.has_stepped(self, before: Cut, direction: Direction) -> Bool {
  if @has_record {
    @cut() == past(direction, @key())
      and before.faces(direction, @key())
      and answer_of(@layers(), @key()) == @value()
      and every other: List<u8> {
        if before.faces(direction, other) and precedes(direction, other, @key()) {
          answer_of(@layers(), other) is none
        }
      }
  } else {
    every other: List<u8> {
      if before.faces(direction, other) or @cut().faces(direction, other) {
        answer_of(@layers(), other) is none
      }
    }
  }
}

// Returns a cursor before the first key. It reads nothing, and a stack can have any number of them.
pub fn Stack.cursor(self) -> StackCursor<S> {
  claim result.layers() == @layers() and result.is_sound() == @is_sound()
  claim result.cut().side == :start and not result.has_record

  StackCursor { cursors: @tables.map(each => each.cursor()) }
}

// The key that the cursor has just stepped over.
pub fn StackCursor.key(self) -> [u8] {
  require @has_record

  @at_key
}

// The value of the key that the cursor has just stepped over.
pub fn StackCursor.value(self) -> [u8] {
  require @has_record

  @cursors[@decider].value()
}

// Steps over the key after the cursor, or returns false if there's none.
pub fn StackCursor.next(edit self) -> Bool fails StackError<S.Failure> {
  claim if succeeds { @has_record == result } else { not @has_record }
  claim if (old self).is_sound() { @has_stepped((old self).cut(), :forward) }

  @step(:forward)
}

// Steps back over the key before the cursor, or returns false if there's none.
pub fn StackCursor.previous(edit self) -> Bool fails StackError<S.Failure> {
  claim if succeeds { @has_record == result } else { not @has_record }
  claim if (old self).is_sound() { @has_stepped((old self).cut(), :backward) }

  @step(:backward)
}

// Moves to just before the first key at or after `key`, and returns whether the stack has that key.
// It reads at most one block from each table.
pub fn StackCursor.seek(edit self, key: [u8]) -> ignorable Bool fails StackError<S.Failure> {
  claim not @has_record
  claim @cut() == if succeeds { Cut { side: :before_key, key } } else { (old self).cut() }
  claim if (old self).is_sound() and succeeds { result == (answer_of(@layers(), key) is not none) }

  is_found = @find(key)
  @rest_at(:before_key, key)
  is_found
}

// Moves to just after the last key at or before `key`, and returns whether the stack has that key.
// It reads at most one block from each table.
pub fn StackCursor.seek_after(edit self, key: [u8]) -> ignorable Bool fails StackError<S.Failure> {
  claim not @has_record
  claim @cut() == if succeeds { Cut { side: :after_key, key } } else { (old self).cut() }
  claim if (old self).is_sound() and succeeds { result == (answer_of(@layers(), key) is not none) }

  is_found = @find(key)
  @rest_at(:after_key, key)
  is_found
}

pub fn StackCursor.seek_to_start(edit self) {
  claim @cut().side == :start and not @has_record

  @rest_at(:start, [])
}

pub fn StackCursor.seek_to_end(edit self) {
  claim @cut().side == :end and not @has_record

  @rest_at(:end, [])
}

fn StackCursor.rest_at(edit self, side: Side, key: [u8]) {
  (@side, @heading, @has_record) = (side, none, false)
  @at_key.clear()
  @at_key.extend(key)
}

// Returns whether the stack has a key. The tables' cursors keep the blocks for the next step.
fn StackCursor.find(edit self, key: [u8]) -> Bool fails StackError<S.Failure> {
  claim @cut() == (old self).cut() and not @has_record
  claim if (old self).is_sound() and succeeds { result == (answer_of(@layers(), key) is not none) }

  spec layers = @layers()
  (@heading, @has_record) = (none, false)
  for position in 0..@cursors.size {
    invariant @layers() == layers
    invariant if (old self).is_sound() { @is_sound() and is_missing(layers, position, key) }

    edit cursor = @cursors[position]
    is_found = in_table(position, () => cursor.seek(key))
    proof if (old self).is_sound() {
      table_is_sound(cursor.table().file())
      record_is_at_gap(layers[position], cursor.gap(), key)
      newest_decides(layers, position, key)
    }

    if is_found and in_table(position, () => cursor.next()) { return not cursor.is_deletion() }
  }

  false
}

// If it fails partway, it has only passed deleted keys, so it's still between the same two others.
fn StackCursor.step(edit self, direction: Direction) -> Bool fails StackError<S.Failure> {
  claim if succeeds { @has_record == result } else { not @has_record }
  claim if (old self).is_sound() { @has_stepped((old self).cut(), direction) }

  spec before = @cut()
  loop {
    invariant if (old self).is_sound() {
      @is_sound() and every other: List<u8> {
        if @cut().faces(direction, other) != before.faces(direction, other) {
          before.faces(direction, other) and answer_of(@layers(), other) is none
        }
      }
    }

    @line_up(direction)
    if not @pass(direction) { return false }
    if not @is_deletion() { return true }
  }
}

fn StackCursor.is_deletion(self) -> Bool {
  require @has_record

  @cursors[@decider].is_deletion()
}

// The cursor of the table at `position`.
fn StackCursor.of_table(self, position: Size) -> read Cursor<S> { @cursors[position] }

// The tables whose cursors will move in its next step, unless it turns around.
fn StackCursor.next_to_move(self) -> [Size] { @waiting }

// The table with the nearest of the records that have been shown in that direction.
fn StackCursor.nearest(self, direction: Direction) -> Size? {
  if @heading == direction { @ahead.peek() } else { none }
}

fn StackCursor.has_on_left(self, key: [u8]) -> Bool {
  claim result == @cut().has_on_left(key)

  match @side {
    :start => false
    :before_key => key < @at_key
    :after_key => key <= @at_key
    :end => true
  }
}

// The first half of a step, which does all of its reading: has every table show its next record.
fn StackCursor.line_up(edit self, direction: Direction) fails StackError<S.Failure> {
  claim @cut() == (old self).cut() and not @has_record
  claim if succeeds { @heading == direction and @waiting.is_empty() }

  @has_record = false
  if @heading != direction { @turn(direction) }
  while not @waiting.is_empty() {
    invariant @layers() == (old self).layers() and if (old self).is_sound() { @is_sound() }

    @look_ahead(direction)
  }
}

// The second half: steps over the nearest key that any table has, even if it's deleted. Every table
// has to be lined up before that key is chosen, so no failure can uncover an older value.
inline fn StackCursor.pass(edit self, direction: Direction) -> Bool {
  proved require @heading == direction and @waiting.is_empty() and not @has_record

  claim @has_record == result
  claim @cut() == if @has_record { past(direction, @at_key) } else { (old self).cut() }
  claim if @has_record {
    (old self).nearest(direction) is some(first) and @at_key == (old @cursors)[first].records.key
  }

  spec before = (old self).cut()
  claim if (old self).is_sound() and @has_record {
    before.faces(direction, @at_key) and deciding(@layers(), @at_key) == @cursors[@decider].held()
  }

  claim if (old self).is_sound() {
    every other: List<u8> {
      if before.faces(direction, other)
          and not (@has_record and not precedes(direction, other, @at_key)) {
        deciding(@layers(), other) is none
      }
    }
  }

  proof first_is_nearest(@ahead.items(), @held_keys(), direction)
  proof if (old self).is_sound() { nearest_decides(self, direction) }
  @decider = @ahead.peek() else return false
  @side = if direction == :forward { :after_key } else { :before_key }
  @at_key.clear()
  @at_key.extend(@cursors[@decider].key())
  @pass_key(direction)
  @has_record = true
  true
}

// Brings every table's cursor to where the stack's is.
fn StackCursor.turn(edit self, direction: Direction) fails StackError<S.Failure> {
  proved require not @has_record

  claim @cut() == (old self).cut() and not @has_record and if succeeds { @heading == direction }

  @heading = none
  @ahead.clear()
  @waiting.clear()
  for position in 0..@cursors.size {
    invariant every n in 0..@cursors.size { @waiting.count_of(n) == Int(n < position) }
    invariant if (old self).is_sound() {
      @is_sound() and every n in 0..position { @cursors[n].rests_at(@cut()) }
    }

    in_table(position, () => @cursors[position].go_to(@side, @at_key))
    @waiting.push(position)
  }

  @heading = direction
}

fn Cursor.go_to(edit self, side: Side, key: [u8]) fails ReadError | S.Failure {
  claim if (old self).is_sound() { @rests_at(Cut { side, key }) }

  match side {
    :start => @seek_to_start()
    :end => @seek_to_end()
    :before_key | :after_key => {
      is_found = if side == :before_key { @seek(key) } else { @seek_after(key) }
      proof if (old self).is_sound() { seek_rests(self, Cut { side, key }, is_found) }
    }
  }
}

fn Cursor.step(edit self, direction: Direction, cut: ProofOnly<Cut>) -> Bool
    fails ReadError | S.Failure {
  claim if succeeds { @has_record == result }
  claim if (old self).is_sound() and (old self).rests_at(cut) {
    if @has_record { @shows_next(cut, direction) } else { @has_no_more(cut, direction) }
  }

  has_more = if direction == :forward { @next() } else { @previous() }
  proof if (old self).is_sound() and (old self).rests_at(cut) and has_more {
    step_shows_next(self, cut, direction, min(@gap(), (old self).gap()))
  }

  has_more
}

// Steps a waiting table's cursor over its next record. If that fails, it's still waiting.
fn StackCursor.look_ahead(edit self, direction: Direction) fails StackError<S.Failure> {
  proved require @heading == direction and not @has_record and not @waiting.is_empty()

  claim @cut() == (old self).cut() and @heading == direction and not @has_record
  claim if succeeds { @waiting.size < old @waiting.size }

  position = @waiting[@waiting.size - 1]
  prove not @ahead.items().has(position) and not @waiting[..@waiting.size - 1].has(position)
  cut: ProofOnly<Cut> = proof_only(@cut())
  has_more = in_table(position, () => @cursors[position].step(direction, cut))
  prove is_queue(@ahead.items(), @held_keys(), direction)
  _ = @waiting.pop()
  if has_more {
    @ahead.push(position, (a, b) => comes_first(@cursors, direction, a, b))
  }
}

// Moves each table that has `at_key`, which is the nearest, from `ahead` to `waiting`.
inline fn StackCursor.pass_key(edit self, direction: Direction) {
  proved require @heading == direction
  proved require every n in @ahead.items() {
    not precedes(direction, @cursors[n].held().key, @at_key)
  }

  claim identical(self, StackCursor { ..old self, ahead: @ahead, waiting: @waiting })
  claim every n in 0..@cursors.size {
    is_passed = (old @ahead).items().has(n) and @cursors[n].held().key == @at_key
    @waiting.has(n) == ((old @waiting).has(n) or is_passed)
      and @ahead.items().has(n) == ((old @ahead).items().has(n) and not is_passed)
  }

  while @ahead.peek() is some(position) and @cursors[position].key() == @at_key {
    invariant is_queue(@ahead.items(), @held_keys(), direction)
    invariant every n in @waiting + @ahead.items() { n < @cursors.size }
    invariant every n in 0..@cursors.size {
      @waiting.count_of(n) + @ahead.items().count_of(n)
        == (old @waiting).count_of(n) + (old @ahead).items().count_of(n)
    }

    invariant every n in @ahead.items() { (old @ahead).items().has(n) }
    invariant every n in 0..@cursors.size {
      if @waiting.has(n) != (old @waiting).has(n) {
        @waiting.has(n) and @cursors[n].held().key == @at_key
      }
    }

    @waiting.push(position)
    @ahead.pop((a, b) => comes_first(@cursors, direction, a, b))
  }

  proof first_is_nearest(@ahead.items(), @held_keys(), direction)
}

// Whether a scan meets table a's record before table b's. For the same key, the newer is first.
fn comes_first<S: Source + Owned>(
  cursors: [Cursor<S>],
  direction: Direction,
  a: Size,
  b: Size,
) -> Bool {
  require a < cursors.size, b < cursors.size

  claim result == goes_first(cursors.map(each => each.records.key), direction, a, b)

  (low, high) = if direction == :forward { (a, b) } else { (b, a) }
  if a < b {
    cursors[low].records.key <= cursors[high].records.key
  } else {
    cursors[low].records.key < cursors[high].records.key
  }
}
