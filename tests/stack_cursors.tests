import sstable { InMemory, Stack, StackCursor, StackError, Table }
import ./helpers/layers { Layers, files_of, middle, newest, oldest, scan, top_and_base, visible }
import ./helpers/plain { Record }
import ./helpers/samples { file_of, old_cars, records_of }
import ./helpers/watched { Drive, FakeDrive, Watched, open_all }

with Drive = FakeDrive {}

fn check_scans(stack: Stack<Watched>, text: Str) {
  expect scan(stack, is_forward: true) == records_of(text)
  expect scan(stack, is_forward: false) == records_of(text).reversed()
}

test "a scan in either direction gives each key once, and no deletion" {
  tables = open_all(files_of([newest, middle, oldest], each(1, 4096)))
  check_scans(Stack.of(tables), "a=2 d=3 e= g=1")
  check_scans(Stack<Watched>([tables[2], tables[1], tables[0]]), "a=1 b=1 c=1 d=1 e= g=1")
  check_scans(Stack<Watched>([tables[1], tables[1]]), "a=2")
  check_scans(Stack<Watched>([]), "")
}

test "a scan goes through a table of the first version" {
  tables = open_all(files_of(["-cart cat=9"]) + [old_cars()])
  check_scans(Stack.of(tables), "car=1 cat=9 cattle=3")
}

// Makes a step for each > and <, and returns the keys that they gave, with a dot for none.
fn walk(edit cursor: StackCursor<Watched>, steps: Str) -> Text {
  var keys = ""
  for step in steps.bytes {
    has_moved = if step == '>' { cursor.next() } else { cursor.previous() }
    keys.add(if has_moved { cursor.key().utf8_lossy() } else { "." })
  }

  keys
}

test "a cursor turns around wherever it seeks" {
  tables = open_all(files_of([newest, middle, oldest], each(1, 4096)))
  var cursor = Stack.of(tables).cursor()
  expect not cursor.seek("c") and walk(edit cursor, "><<<>") == "dda.a"
  expect cursor.seek_after("d") and walk(edit cursor, "<>>>>") == "ddeg."
  expect not cursor.seek_after("f") and walk(edit cursor, "<") == "e"
}

test "a scan reads each block once" (layers: Layers, is_forward: Bool) {
  (files, expected) = (layers.files(), visible(layers.records()))
  tables = open_all(files)
  expect scan(Stack.of(tables), is_forward)
    == if is_forward { expected } else { expected.reversed() }
  expect not Drive.has_read_a_block_twice()
  expect Drive.reads.size == files.sum(file => plain.decode(file).size)
}

test "a seek and the scan after it read no block twice" (layers: Layers, number: u8) {
  tables = open_all(layers.files())
  var cursor = Stack.of(tables).cursor()
  if each(true, false) {
    cursor.seek(layers.key(number))
  } else {
    cursor.seek_after(layers.key(number))
  }

  step = each(">", "<")
  while walk(edit cursor, step) != "." {}
  expect not Drive.has_read_a_block_twice()
}

type Move = next | previous | seek(u8) | seek_after(u8) | to_start | to_end

// A move is made up to four times, and one of the reads from then on may fail.
data Step { move: Move, repeats: u8, failing_read: u8? }

// Makes a move, and checks it against the model, in which `gap` records are before the cursor.
fn check_move(
  edit cursor: StackCursor<Watched>,
  move: Move,
  layers: Layers,
  records: [Record],
  edit gap: Int,
) {
  var passed: Int? = none
  match move {
    :next => {
      has_moved = cursor.next()
      expect has_moved == (gap < records.size)
      if has_moved { (passed, gap) = (gap, gap + 1) }
    }
    :previous => {
      has_moved = cursor.previous()
      expect has_moved == (gap > 0)
      if has_moved { (passed, gap) = (gap - 1, gap - 1) }
    }
    :seek(number) | :seek_after(number) => {
      (key, is_after) = (layers.key(number), move is :seek_after(_))
      is_found = if is_after { cursor.seek_after(key) } else { cursor.seek(key) }
      expect is_found == records.any(record => record.key == key)
      gap = records.count(record => record.key < key) + Int(is_after and is_found)
    }
    :to_start => {
      cursor.seek_to_start()
      gap = 0
    }
    :to_end => {
      cursor.seek_to_end()
      gap = records.size
    }
  }

  expect cursor.has_record == (passed is not none)
  if passed is some(n) {
    expect Record { key: cursor.key(), value: cursor.value() } == records[n]
  }
}

test "a stack's cursor is a gap in a sorted list, and a failed read doesn't move it" (
  layers: Layers,
  steps: List<Step>,
) {
  (records, tables) = (visible(layers.records()), open_all(layers.files()))
  var cursor = Stack.of(tables).cursor(), gap = 0
  for step in steps {
    for _ in 0..=step.repeats % 4 {
      Drive.reads.clear()
      Drive.failing = if step.failing_read is some(n) { [n % 4] } else { [] }
      check_move(edit cursor, step.move, layers, records, edit gap) catch StackError(e) {
        expect Drive.failing == [Drive.reads.size - 1] and not cursor.has_record
        expect e.position == Drive.reads.last()?.position and e.cause is :source(_)
      }

      if step.move is not :next | :previous { expect not Drive.has_read_a_table_twice() }
    }
  }
}

test "a scan stops at a damaged block, however often it's tried, and can go back from it" {
  position = each(0, 1)
  tables = open_all(top_and_base(damaged: position))
  var cursor = Stack.of(tables).cursor()
  (on, back, key) = each((">", "<<", "a"), ("<", ">>", "z"))
  if key == "z" { cursor.seek_to_end() }

  expect walk(edit cursor, on) == key and cursor.value() == "2".bytes
  for _ in 0..3 {
    expect walk(edit cursor, on) fails StackError { position, cause: :refused(:damaged(17)) }
    expect cursor.seek("n") fails StackError { position, cause: :refused(:damaged(17)) }
  }

  expect walk(edit cursor, back) == "{key}."
}

test "a scan that tries a failed step again misses nothing, and repeats only the failed read" {
  tables = open_all(top_and_base())
  Drive.failing = [each(0..6)]
  var cursor = Stack.of(tables).cursor(), given = List<Record>()
  is_forward = each(true, false)
  if not is_forward { cursor.seek_to_end() }

  step = if is_forward { ">" } else { "<" }
  while (walk(edit cursor, step) catch _ { walk(edit cursor, step) }) != "." {
    given.push(Record { key: cursor.key(), value: cursor.value() })
  }

  expect given == records_of(if is_forward { "a=2 m=2 z=2" } else { "z=2 m=2 a=2" })
  expect Drive.reads.size == 7
}

// A scan that looks at every table for each key passes the limit on a test's work.
test "a scan of very many tables is quick, whether or not their keys interleave" {
  (count, is_interleaved) = (40_000, each(true, false))
  tables = List.filled_by(count, position => {
    numbers =
      List.filled_by(4, n => if is_interleaved { n * count + position } else { 4 * position + n })
    records = numbers.map(n => Record { key: n.zero_pad(6).bytes, value: [] })
    Table.open(InMemory { bytes: file_of(records + records_of("shared={position}")) })
  })

  records = scan(Stack.of(tables), is_forward: true)
  expect records.size == 4 * count + 1 and records[4 * count].value == "0".bytes
  expect scan(Stack.of(tables), is_forward: false) == records.reversed()
}
