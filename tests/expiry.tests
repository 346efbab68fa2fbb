import sstable { Stack }
import ./helpers/compacting { Try, is_before, is_one_of, outputs, table_bytes, write_with_retries }
import ./helpers/layers { files_of, new_and_old, scan, seven_keys }
import ./helpers/samples { records_of }
import ./helpers/watched { Drive, FakeDrive, open_all }

with Drive = FakeDrive {}

fn has_prefix(key: [u8], _value: [u8], prefix: Str) -> Bool { key.starts_with(prefix) }

test "a compaction leaves out expired values, and the stack still has them" {
  tables = open_all(files_of(["a=10 b=30 c=20 d=40"]))
  stack = Stack.of(tables)
  compaction = stack.compaction(older_tables_remain: false, is_expired: is_before(_, _, "25"))
  expect outputs(compaction) == files_of(["b=30 d=40"])

  expect scan(stack, is_forward: true) == records_of("a=10 b=30 c=20 d=40")
  for record in records_of("a=10 b=30 c=20 d=40") { expect stack.get(record.key) == record.value }
}

test "only a key's deciding value counts, even if it's empty" {
  tables = open_all(files_of(new_and_old))
  compaction =
    Stack.of(tables).compaction(older_tables_remain: false, is_expired: is_before(_, _, "25"))
  expect outputs(compaction) == files_of(["a=40 e=30"])
}

test "a test may go by the key, and no table is made if nothing is left" {
  tables = open_all(files_of(["log/1=1 tmp/1=1 tmp/2=1 user/1=1"]))
  (prefix, expected) = each(("tmp/", files_of(["log/1=1 user/1=1"])), ("", files_of([])))
  compaction =
    Stack.of(tables).compaction(older_tables_remain: false, is_expired: has_prefix(_, _, prefix))
  expect outputs(compaction) == expected
}

test "a stack of no tables makes none" {
  tables = open_all([])
  expect outputs(
    Stack.of(tables).compaction(older_tables_remain: false, is_expired: is_before(_, _, "25"))
  ).is_empty()
}

test "a test that calls nothing expired changes no byte" {
  tables = open_all(files_of(new_and_old))
  compacted = outputs(Stack.of(tables).compaction(is_expired: is_before(_, _, "")))
  expect compacted == outputs(Stack.of(tables).compaction())
  expect compacted == files_of(["a=40 -b c=20 d= e=30"])
}

test "a target counts only what's written" {
  tables = open_all(files_of([seven_keys]))
  (target_size, parts) = each((34, "a=1 c=1, d=1 e=1"), (35, "a=1 c=1 d=1, e=1"))
  compaction = Stack.of(tables).compaction(1, 16, target_size, false, is_one_of(_, _, "bfg"))
  expect outputs(compaction) == files_of(parts.split(',').list(), block_size: 1)
}

test "while older tables remain, an expired value becomes a deletion, and still hides theirs" {
  files = files_of(["a=10 b=30", "a=90 b=90 c=10"])
  tables = open_all(files)
  compacted = outputs(Stack.of(tables[..1]).compaction(is_expired: is_before(_, _, "25")))
  expect compacted == files_of(["-a b=30"])

  replaced = open_all(compacted + files[1..])
  expect scan(Stack.of(replaced), is_forward: true) == records_of("b=30 c=10")
}

// It makes seven reads, and two writes for each table. With the second test, `next_table` does some
// of the reading.
test "a failed read or write can be tried again, and the tables are the same" {
  tables = open_all(files_of([seven_keys], block_size: 1))
  (expired, parts) = each(("bfg", "a=1 c=1, d=1 e=1"), ("abg", "c=1 d=1, e=1 f=1"))
  failing = each(0..11)
  var tries = List<Try>()
  if failing < 7 {
    Drive.failing = [failing]
  } else {
    (kept, written) = ((failing - 7) / 2, (failing - 7) % 2)
    tries = List.filled(kept, Try.keep) + [Try.fail_after(u8(written))]
  }

  compaction = Stack.of(tables).compaction(1, 16, 34, false, is_one_of(_, _, expired))
  outcome = write_with_retries(compaction, tries)
  expect outcome.failed_reads.size + outcome.failed_writes == 1 and outcome.refusals.is_empty()
  expect outcome.kept == files_of(parts.split(',').list(), block_size: 1)
}

test "a table that's written a second time leaves out the same values" {
  tables = open_all(files_of([seven_keys]))
  (older_tables_remain, parts) = each((false, "c=1 e=1, f=1"), (true, "-a -b, c=1 -d, e=1 f=1, -g"))
  var compaction =
    Stack.of(tables).compaction(1, 16, 34, older_tables_remain, is_one_of(_, _, "abdg"))
  for file in files_of(parts.split(',').list(), block_size: 1) {
    expect compaction.next_table()
    for _ in 0..2 { expect table_bytes(edit compaction) == file }
  }

  expect not compaction.next_table()
}
