// Says where a stack's cursor is, and what its tables' cursors hold. This file is only for the
// proofs.
part of sstable

import ./format/record { is_sorted, neighbors_decide }

// A place among all the keys that there could be.
internal spec data Cut { side: Side, key: List<u8> }

internal spec fn Cut.has_on_left(self, key: [u8]) -> Bool {
  match @side {
    :start => false
    :before_key => key.less(@key)
    :after_key => not @key.less(key)
    :end => true
  }
}

// Whether a scan from here has yet to meet the key.
spec fn Cut.faces(self, direction: Direction, key: [u8]) -> Bool {
  @has_on_left(key) == (direction == :backward)
}

// Where a scan is once it has stepped over the key.
spec fn past(direction: Direction, key: [u8]) -> Cut {
  Cut { side: if direction == :forward { :after_key } else { :before_key }, key }
}

// Whether a scan meets key a before key b.
spec fn precedes(direction: Direction, a: [u8], b: [u8]) -> Bool {
  if direction == :forward { a.less(b) } else { b.less(a) }
}

// Whether a table's cursor has the same records on its left as the cut has.
spec fn Cursor.rests_at(self, cut: Cut) -> Bool {
  records = @table().records()
  0 <= @gap() <= records.size
    and every n in 0..records.size { cut.has_on_left(records[n].key) == (n < @gap()) }
}

// The record that a table's cursor last stepped over.
spec fn Cursor.held(self) -> Record {
  Record { key: @records.key, value: @records.value(), is_deletion: @records.is_deletion() }
}

// Whether a table's cursor has just stepped over its next record from the cut.
spec fn Cursor.shows_next(self, cut: Cut, direction: Direction) -> Bool {
  key = @held().key
  record_of(@table().records(), key) == @held()
    and cut.faces(direction, key)
    and @rests_at(past(direction, key))
    and every record in @table().records() {
      not cut.faces(direction, record.key) or not precedes(direction, record.key, key)
    }
}

// Whether a table has no next record from the cut.
spec fn Cursor.has_no_more(self, cut: Cut, direction: Direction) -> Bool {
  every record in @table().records() { not cut.faces(direction, record.key) }
}

// Whether a scan meets table a's key before table b's. For the same key, the newer is first.
spec fn goes_first(keys: [List<u8>], direction: Direction, a: Int, b: Int) -> Bool {
  0 <= a < keys.size
    and 0 <= b < keys.size
    and (precedes(direction, keys[a], keys[b]) or (keys[a] == keys[b] and a < b))
}

spec fn is_queue(positions: [Size], keys: [List<u8>], direction: Direction) -> Bool {
  is_heap(positions, (a, b) => goes_first(keys, direction, a, b))
}

spec fn StackCursor.held_keys(self) -> [List<u8>] { @cursors.map(each => each.records.key) }

// What `StackCursor` says of its fields, when it has a heading.
spec fn StackCursor.is_merging(self, direction: Direction) -> Bool {
  every n in 0..@cursors.size {
    if @waiting.has(n) {
      @cursors[n].rests_at(@cut())
    } else if @ahead.items().has(n) {
      @cursors[n].shows_next(@cut(), direction)
    } else {
      @cursors[n].has_no_more(@cut(), direction)
    }
  }
}

proof fn first_is_nearest(positions: [Size], keys: [List<u8>], direction: Direction) {
  require is_queue(positions, keys, direction), every n in positions { n < keys.size }

  claim every n in positions { not goes_first(keys, direction, n, positions[0]) }
}

// A table's cursor that has sought a key, or the place just after it, rests there.
proof fn seek_rests<S: Source + Owned>(cursor: Cursor<S>, cut: Cut, is_found: Bool) {
  spec records = cursor.table().records()
  spec gap = cursor.gap() - Int(is_found and cut.side == :after_key)

  require cursor.is_sound(), cut.side is :before_key | :after_key
  require belongs_at(records, gap, cut.key), is_found == has_key_at(records, gap, cut.key)

  claim cursor.rests_at(cut)

  table_is_sound(cursor.table().file())
  neighbors_decide(records, gap, cut.key)
}

// A table's cursor that rested at the cut has stepped over record n.
proof fn step_shows_next<S: Source + Owned>(
  cursor: Cursor<S>,
  cut: Cut,
  direction: Direction,
  n: Int,
) {
  spec records = cursor.table().records()
  spec before = if direction == :forward { n } else { n + 1 }

  require cursor.is_sound(), cursor.is_holding(n)
  require cursor.gap() == if direction == :forward { n + 1 } else { n }
  require every i in 0..records.size { cut.has_on_left(records[i].key) == (i < before) }

  claim cursor.shows_next(cut, direction)

  table_is_sound(cursor.table().file())
  neighbors_decide(records, n, records[n].key)
}

// Once no table is waiting, the first in `ahead` has the nearest key's deciding record.
proof fn nearest_decides<S: Source + Owned>(cursor: StackCursor<S>, direction: Direction) {
  require cursor.is_sound(), cursor.heading == direction, cursor.waiting.is_empty()

  spec nearest = cursor.ahead.items().first().map(n => cursor.cursors[n].held())
  claim if nearest is some(record) { deciding(cursor.layers(), record.key) == record }
  claim every other: List<u8> {
    if cursor.cut().faces(direction, other)
        and (if nearest is some(record) { precedes(direction, other, record.key) }) {
      deciding(cursor.layers(), other) is none
    }
  } by {
    first_is_nearest(cursor.ahead.items(), cursor.held_keys(), direction)
    prove every n in 0..cursor.cursors.size { record_of(cursor.layers()[n], other) is none }
    newest_decides(cursor.layers(), cursor.cursors.size, other)
  }

  first_is_nearest(cursor.ahead.items(), cursor.held_keys(), direction)
  if cursor.ahead.items().first() is some(first) {
    key = cursor.cursors[first].held().key
    prove every n in 0..first { record_of(cursor.layers()[n], key) is none }
    newest_decides(cursor.layers(), first, key)
  }
}
