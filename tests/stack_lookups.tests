import sstable { InMemory, Stack, StackError }
import ./helpers/layers { Layers, files_of, middle, newest, oldest, top_and_base, visible }
import ./helpers/samples { old_cars, records_of }
import ./helpers/watched { Drive, FakeDrive, Unplugged, Watched, open_all }

with Drive = FakeDrive {}

fn check_lookups(stack: Stack<Watched>, text: Str) {
  for key in ["a", "b", "c", "d", "e", "f", "g", "h", "car", "cart", "cat", "cattle"] {
    expect stack.get(key) == records_of(text).first_where(record => record.key == key.bytes)?.value
  }
}

test "the newest table that has a key decides it, and the same tables stack in any order" {
  tables = open_all(files_of([newest, middle, oldest]))
  stack = Stack.of(tables)
  upside_down = Stack<Watched>([tables[2], tables[1], tables[0]])
  expect Drive.reads.is_empty()

  check_lookups(stack, "a=2 d=3 e= g=1")
  check_lookups(upside_down, "a=1 b=1 c=1 d=1 e= g=1")
}

test "a lookup reads nothing from the tables that are older than the one that decides" {
  tables = open_all(files_of([newest, middle, oldest]))
  (key, count) = each(("b", 1), ("d", 1), ("a", 2), ("c", 2))
  _ = Stack.of(tables).get(key)
  expect Drive.reads.map(read => (read.position, read.at))
    == List.filled_by(count, position => (position, 0))
}

test "a stack's lookups agree with a plain list, in a block from each table at most" (
  layers: Layers,
) {
  (records, tables) = (layers.records(), open_all(layers.files()))
  expected = visible(records)
  for key in layers.keys() {
    Drive.reads.clear()
    expect Stack.of(tables).get(key) == expected.first_where(record => record.key == key)?.value

    decider = records.find_where(each => each.any(record => record.key == key)) else tables.size
    expect not Drive.has_read_a_table_twice() and Drive.reads.all(read => read.position <= decider)
  }
}

test "a stack may have no tables" {
  stack = Stack<InMemory>([])
  estimate = stack.bytes_between("", "z")
  expect stack.get("") is none and estimate.at_least == 0 and estimate.at_most == 0
}

test "a table of the first version can be in a stack" {
  tables = open_all(files_of(["-cart cat=9"]) + [old_cars()])
  check_lookups(Stack.of(tables), "car=1 cat=9 cattle=3")
}

test "an estimate counts hidden records" {
  tables = open_all(top_and_base())
  estimate = Stack.of(tables).bytes_between("a", "z")
  expect estimate.at_least == 34 and estimate.at_most == 102 and Drive.reads.is_empty()
}

test "an estimate's bounds are the sums of its tables'" (layers: Layers, low: u8, high: u8) {
  tables = open_all(layers.files())
  parts = tables.map(each => each.bytes_between(layers.key(low), layers.key(high)))
  total = Stack.of(tables).bytes_between(layers.key(low), layers.key(high))
  expect total.at_least == parts.sum(part => part.at_least)
  expect total.at_most == parts.sum(part => part.at_most)
}

test "damage in a newer table is reported, and doesn't uncover an older value" {
  tables = open_all(top_and_base(damaged: 0))
  stack = Stack.of(tables)
  for key in ["a", "z"] { expect stack.get(key)?.utf8_lossy() == "2" }
  expect stack.get("m") fails StackError { position: 0, cause: :refused(:damaged(17)) }
}

test "damage in an older table only matters to the lookups that reach it" {
  tables = open_all(top_and_base(damaged: 1))
  stack = Stack.of(tables)
  expect stack.get("m")?.utf8_lossy() == "2"
  expect stack.get("n") fails StackError { position: 1, cause: :refused(:damaged(17)) }
}

test "a source's failure comes with its table's position" {
  tables = open_all(files_of([newest, middle, oldest]))
  position = each(0..3)
  Drive.failing = [position]
  expect Stack.of(tables).get("g") fails StackError { position, cause: :source(Unplugged {}) }
}

test "an error says which table failed, and why" {
  expect "{StackError<Unplugged> { position: 2, cause: :refused(:damaged(17)) }}"
    == "table 2 of the stack: the table is damaged in the section that starts at byte 17"
  expect "{StackError { position: 0, cause: :source(Unplugged {}) }}"
    == "table 0 of the stack: Unplugged"
}
