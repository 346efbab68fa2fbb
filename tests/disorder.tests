// Compacts tables whose keys are out of order, as a mixed or a forged table's may be.
import sstable { Compaction, ExpiryTest, Stack, StackError }
import ./helpers/compacting {
  Settings, Try, is_before, is_one_of, most_refusals, outputs, table_bytes, write_with_retries,
}
import ./helpers/layers { Layers, files_of }
import ./helpers/plain { in_version }
import ./helpers/samples { from_hex, numbered }
import ./helpers/watched { Drive, FakeDrive, Full, Watched, open_all }

with Drive = FakeDrive {}

// A table of b, then a. In the first version, another table's block passes for the table's own.
fn out_of_order() -> List<u8> {
  [own, other] =
    files_of(["b=1 c=1", "0=1 a=1"], block_size: 1).map(file => in_version(file, :first)) else never
  concat([own[..17], other[17..34], own[34..]])
}

test "a table whose keys are out of order is damaged" {
  tables = open_all(files_of(["z=2"]) + [out_of_order()])
  expect outputs(
    Stack.of(tables).compaction(block_size: 1, target_size: each(none, 1))
  ) fails StackError { position: 1, cause: :refused(:damaged(17)) }
}

fn write_next(edit compaction: Compaction<Watched>) {
  if compaction.next_table() { _ = table_bytes(edit compaction) }
}

// No writer sees the keys that are left out.
test "keys that are out of order are damage even if they've expired, however often it's tried" {
  tables = open_all([out_of_order()] + files_of([each("", "a=0")]))
  is_expired = is_one_of(_, _, each("a", "b", "ab"))
  var compaction = Stack.of(tables).compaction(1, 16, none, each(false, true), is_expired)
  for _ in 0..3 {
    expect write_next(edit compaction) fails StackError {
      position: 0,
      cause: :refused(:damaged(17)),
    }
  }
}

// A first-version table of a, b and c, whose first block was overwritten by that of a table of z.
fn mixed() -> List<u8> {
  from_hex([
    "0001017a310000000001000000769d9bd7",
    "000101623100000000010000004285312f",
    "000101633100000000010000008d9128b0",
    "11001101621101632e664e73",
    "33000000000000003d340eef53425441424c4531",
  ])
}

fn write_all(edit compaction: Compaction<Watched>) {
  while compaction.next_table() { _ = table_bytes(edit compaction) }
}

test "a compaction that met keys out of order fails again, and finishes no table" {
  tables = open_all([mixed()])
  is_expired: ExpiryTest? = if each(false, true) { is_before(_, _, "") } else { none }
  (block_size, target_size) = if each(false, true) { (1, some(1)) } else { (4096, none) }
  var compaction = Stack.of(tables).compaction(block_size, 16, target_size, true, is_expired)
  for _ in 0..10 {
    expect compaction.next_table()
    expect table_bytes(edit compaction) fails StackError {
      position: 0,
      cause: :refused(:damaged(17)),
    }
  }
}

test "deletions that are dropped don't hide keys that are out of order" {
  tables = open_all(files_of(["-b -z"]) + [mixed()])
  expect Stack.of(tables).get("b") is none

  var compaction = Stack.of(tables).compaction(older_tables_remain: false)
  for _ in 0..10 {
    expect compaction.next_table() fails StackError { position: 1, cause: :refused(:damaged(17)) }
  }
}

// A first-version table of 10,000 keys, whose first block is that of a table of later ones.
fn partly_overwritten() -> List<u8> {
  own = in_version(numbered(0, 10_000), :first)
  other = in_version(numbered(100_000, 110_000, "new"), :first)
  other[..4096] + own[4096..]
}

test "trying again after a failed write doesn't step over keys out of order" {
  tables = open_all([partly_overwritten()])
  var compaction = Stack.of(tables).compaction(block_size: 256)
  expect compaction.next_table()
  expect compaction.write_table(_ => fail Full {}) fails Full {}
  for _ in 0..10 {
    expect table_bytes(edit compaction) fails StackError {
      position: 0,
      cause: :refused(:damaged(_)),
    }
  }
}

test "trying again over keys out of order doesn't bring back an older table's values" {
  tables = open_all([partly_overwritten(), in_version(numbered(0, 10_000, "was"), :first)])
  var compaction = Stack.of(tables).compaction(target_size: 32_768)
  for _ in 0..10 {
    expect write_all(edit compaction) fails StackError {
      position: 0,
      cause: :refused(:damaged(4093)),
    }
  }
}

// The directory puts d in the last block, and the middle one has it.
test "another try doesn't leave out a key that's in order, but in the wrong block" {
  [own, other] = files_of(["a=1 b=1 cc=1", "a=1 d=1 ee=1"], block_size: 1)
      .map(file => in_version(file, :first))
    else never
  tables = open_all([other[..52] + own[52..]])
  var compaction = Stack.of(tables).compaction(block_size: 1, target_size: 1)
  for file in files_of(["a=1", "d=1"]) {
    expect compaction.next_table() and table_bytes(edit compaction) == file
  }

  for _ in 0..2 {
    expect table_bytes(edit compaction) fails StackError {
      position: 0,
      cause: :refused(:damaged(17)),
    }

    expect compaction.next_table()
  }
}

// A forged table, whose one block has b, c, a and d. Each is a restart, so a seek for b lands on d.
fn shuffled_block() -> List<u8> {
  from_hex([
    "0001016231000101633100010161310001016431",
    "00000000050000000a0000000f0000000400000016a8ae28",
    "2c0416a8ae283f09538c",
    "2c00000000000000aa451dd87878686173687634",
  ])
}

test "another try fails if its seek lands on the wrong record of the right block" {
  tables = open_all([shuffled_block()])
  var compaction = Stack.of(tables).compaction(block_size: 1)
  expect compaction.save_next(next => next.write_to(_ => fail Full {})) fails Full {}

  var written = List<u8>()
  for _ in 0..10 {
    expect compaction.save_next(
      next => next.write_to(bytes => written.extend(bytes))
    ) fails StackError { position: 0, cause: :refused(:damaged(0)) }
  }

  expect written.is_empty()
}

// Which of a stack's tables has had some keys changed, and which of its records got which key.
data Disorder { position: u8, changes: List<(u8, u8)> }

test "no compaction ends over keys out of order, or with other tables, however it's tried" (
  layers: Layers,
  disorder: Disorder,
  settings: Settings,
  tries: List<Try>,
  failing_reads: List<u8>,
) {
  var files = layers.files(), records = layers.records()
  if files.is_empty() { return }
  position = disorder.position % files.size

  var blocks = plain.decode(files[position])
  if blocks.is_empty() { return }
  for (at, number) in disorder.changes.first_items(3) {
    edit stored = blocks[at % blocks.size].records
    stored[Int(at) / blocks.size % stored.size].record.key = layers.key(number)
  }

  files[position] = plain.encode(blocks, layers.samples[position].version)
  records[position] = blocks.flat_map(block => block.records.map(stored => stored.record))
  keys = records[position].map(record => record.key)
  is_in_order = keys.is_sorted() and Set.of(keys).size == keys.size

  tables = open_all(files)
  Drive.failing = failing_reads.first_items(4).map(n => n % 32)
  compaction = settings.start(Stack.of(tables))
  outcome = write_with_retries(compaction, tries.first_items(12).map(one => one.within(4)))
  for error in outcome.refusals {
    expect error.position == position and error.cause is :refused(:damaged(_))
  }

  // Keys that are in order may still be in blocks where another try's seek can't find them.
  if outcome.refusals.is_empty() {
    expect is_in_order and outcome.kept == settings.expected(records)
  } else {
    expect outcome.refusals.size == most_refusals
    is_tried_again = not failing_reads.is_empty() or tries.any(each => each != :keep)
    expect not is_in_order or (is_tried_again and not disorder.changes.is_empty())
  }
}
