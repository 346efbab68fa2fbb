// Compacts tables whose keys are out of order, as a mixed or a forged table's may be.
import codec
import sstable { Compaction, ExpiryTest, Stack, StackError }
import ./compaction { Full, table_bytes }
import ./expiry { is_before }
import ./layers { files_of }
import ./plain { Record, in_version }
import ./samples { file_of }
import ./watched { Drive, FakeDrive, Watched, open_all }

with Drive = FakeDrive {}

// A first-version table of a, b and c, whose first block was overwritten by that of a table of z.
fn mixed() -> List<u8> {
  sections = [
    "0001017a310000000001000000769d9bd7",
    "000101623100000000010000004285312f",
    "000101633100000000010000008d9128b0",
    "11001101621101632e664e73",
    "33000000000000003d340eef53425441424c4531",
  ]

  codec.from_hex(sections.join("")) else never
}

fn write_all(edit compaction: Compaction<Watched>) {
  while compaction.next_table() { _ = table_bytes(edit compaction) }
}

test "a compaction that met keys out of order fails again, and finishes no table" {
  tables = open_all([mixed()])
  is_expired: ExpiryTest? = if each(false, true) { is_before(_, _, "") } else { none }
  (block_size, target_size) = if each(false, true) { (1, some(1)) } else { (4096, none) }
  var compaction = Stack.of(tables).compaction(block_size, 16, target_size, true, is_expired)
  for _ in 0..10 {
    expect compaction.next_table()
    expect table_bytes(edit compaction) fails StackError {
      position: 0,
      cause: :refused(:damaged(17)),
    }
  }
}

test "deletions that are dropped don't hide keys that are out of order" {
  tables = open_all(files_of(["-b -z"]) + [mixed()])
  expect Stack.of(tables).get("b") is none

  var compaction = Stack.of(tables).compaction(older_tables_remain: false)
  for _ in 0..10 {
    expect compaction.next_table() fails StackError { position: 1, cause: :refused(:damaged(17)) }
  }
}

fn ten_thousand_keys(first: Int, value: Str) -> List<u8> {
  records = List.filled_by(10_000, n => Record {
    key: "key{(first + n).zero_pad(6)}".bytes,
    value: value.bytes,
  })

  in_version(file_of(records), :first)
}

fn partly_overwritten() -> List<u8> {
  ten_thousand_keys(100_000, "new")[..4096] + ten_thousand_keys(0, "old")[4096..]
}

test "trying again after a failed write doesn't step over them" {
  tables = open_all([partly_overwritten()])
  var compaction = Stack.of(tables).compaction(block_size: 256)
  expect compaction.next_table()
  expect compaction.write_table(_ => fail Full {}) fails Full {}
  for _ in 0..10 {
    expect table_bytes(edit compaction) fails StackError {
      position: 0,
      cause: :refused(:damaged(_)),
    }
  }
}

test "nor does it bring back an older table's values" {
  tables = open_all([partly_overwritten(), ten_thousand_keys(0, "was")])
  var compaction = Stack.of(tables).compaction(target_size: 32_768)
  for _ in 0..10 {
    expect write_all(edit compaction) fails StackError {
      position: 0,
      cause: :refused(:damaged(4093)),
    }
  }
}
