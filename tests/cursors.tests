import sstable { Cursor, InMemory, Table, Writer }
import ./helpers/plain { Record }
import ./helpers/samples { Sample, current, in_each_version }
import ./helpers/watched { Drive, FakeDrive, Unplugged, Watched, open_watched }

with Drive = FakeDrive {}

test "stepping backward gives the forward records in reverse" (sample: Sample) {
  opened = open_watched(sample.file())
  var cursor = opened.cursor(), forward = List<Record>(), backward = List<Record>()
  Drive.reads.clear()
  while cursor.next() { forward.push(current(cursor)) }
  expect Drive.spans() == plain.decode(sample.file()).map(block => (block.offset, block.size))

  while cursor.previous() { backward.push(current(cursor)) }
  expect forward == sample.records() and backward == forward.reversed()
}

// A target is one of the table's own keys, by its position, or any other.
type Target = stored(u8) | other(u16)
type Move = next | previous | seek(Target) | seek_after(Target) | to_start | to_end
type Step = make(Move, u8) | make_unplugged(Move)

fn key_of(target: Target, sample: Sample) -> List<u8> {
  match target {
    :stored(pick) => sample.key(sample.picks.get(pick % 16)?.0 else 0)
    :other(number) => sample.key(number)
  }
}

// Makes a move, and checks it against the model, in which `gap` records are before the cursor.
fn check_move(
  edit cursor: Cursor<Watched>,
  move: Move,
  sample: Sample,
  records: [Record],
  edit gap: Int,
) {
  match move {
    :next => {
      has_moved = cursor.next()
      expect has_moved == (gap < records.size) and cursor.has_record == (gap < records.size)
      if gap == records.size { return }
      expect current(cursor) == records[gap]
      gap += 1
    }
    :previous => {
      has_moved = cursor.previous()
      expect has_moved == (gap > 0) and cursor.has_record == (gap > 0)
      if gap == 0 { return }
      gap -= 1
      expect current(cursor) == records[gap]
    }
    :seek(target) => {
      key = key_of(target, sample)
      is_found = cursor.seek(key)
      expect is_found == records.any(record => record.key == key) and not cursor.has_record
      gap = records.count(record => record.key < key)
    }
    :seek_after(target) => {
      key = key_of(target, sample)
      is_found = cursor.seek_after(key)
      expect is_found == records.any(record => record.key == key) and not cursor.has_record
      gap = records.count(record => record.key <= key)
    }
    :to_start => {
      cursor.seek_to_start()
      expect not cursor.has_record
      gap = 0
    }
    :to_end => {
      cursor.seek_to_end()
      expect not cursor.has_record
      gap = records.size
    }
  }
}

test "a cursor is a gap in a sorted list, and a failed read doesn't move it" (
  sample: Sample,
  steps: List<Step>,
) {
  records = sample.records()
  opened = open_watched(sample.file())
  var cursor = opened.cursor(), gap = 0
  for step in steps {
    (move, times) = match step {
      :make(move, repeats) => (move, Int(repeats % 8) + 1)
      :make_unplugged(move) => (move, 1)
    }

    Drive.failing = if step is :make_unplugged(_) { [0] } else { [] }
    for _ in 0..times {
      Drive.reads.clear()
      check_move(edit cursor, move, sample, records, edit gap) catch Unplugged(_) {
        expect step is :make_unplugged(_) and not cursor.has_record
      }

      expect Drive.reads.size <= 1
    }
  }
}

test "finding a key and reading its value takes one block in all" (sample: Sample) {
  opened = open_watched(sample.file())
  for record in sample.records() {
    var forward = opened.cursor(), backward = opened.cursor()
    Drive.reads.clear()
    expect forward.seek(record.key) and forward.next() and current(forward) == record
    expect Drive.reads.size == 1
    expect backward.seek_after(record.key) and backward.previous() and current(backward) == record
    expect Drive.reads.size == 2
  }
}

test "a seek past a block's last key leaves the next block for the step" {
  var writer = Writer(block_size: 1)
  writer.add("apple", "1")
  writer.add("melon", "2")
  opened = open_watched(in_each_version(writer.finish()))
  var cursor = opened.cursor()

  Drive.reads.clear()
  expect not cursor.seek("cherry") and Drive.reads.size == 1
  expect cursor.next() and cursor.key() == "melon".bytes and Drive.reads.size == 2
  expect cursor.seek("melon") and Drive.reads.size == 2
}

test "any move but a step takes the record away" {
  sample = Sample {
    picks: [(1, 1), (2, 2)],
    block_size: 99,
    restart_interval: 9,
    long_keys: false,
    version: each(plain.Version.all),
  }

  opened = open_watched(sample.file())
  var cursor = opened.cursor(), gap = 0
  check_move(edit cursor, :next, sample, sample.records(), edit gap)

  move = each(Move.to_start, :to_end, :seek(:stored(1)), :seek_after(:stored(1)), :seek(:other(9)))
  check_move(edit cursor, move, sample, sample.records(), edit gap)
  expect not cursor.has_record
}

test "one block may have restarts past 64 KiB and past 16 MiB" {
  (count, value_size) = each((70_000, 0), (300, 60_000))
  value = List.filled(value_size, u8('v'))
  var writer = Writer(block_size: 0xffff_ffff, restart_interval: each(1, 3))
  for n in 0..count { writer.add(n.zero_pad(5), value) }
  opened = open_watched(in_each_version(writer.finish()))

  Drive.reads.clear()
  var cursor = opened.cursor()
  for n in reverse 0..count by 7 {
    expect cursor.seek_after(n.zero_pad(5)) and cursor.previous()
    expect cursor.key().to_int() == n and cursor.value().size == value_size
  }

  expect Drive.reads.size == 1
}

test "an empty table has nothing in either direction" {
  opened = Table.open(InMemory { bytes: in_each_version(Writer().finish()) })
  var cursor = opened.cursor()
  expect not cursor.next() and not cursor.previous() and not cursor.seek("")
  cursor.seek_to_end()
  expect not cursor.previous() and not cursor.next()
}
