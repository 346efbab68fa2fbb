// Watches what a compaction asks its test. A stored function can't keep a log, so these tests count
// its calls by what it allocates, and learn their order by where it panics.
import runtime
import sim
import sstable { ExpiryTest, InMemory, Stack, Table }
import tasks
import ./helpers/compacting { is_before, is_one_of }
import ./helpers/layers { files_of, new_and_old, seven_keys }
import ./helpers/plain { Record }
import ./helpers/samples { records_of }

// More than all else that one of these compactions allocates.
const toll = 1 << 20

fn pays_toll(key: [u8], value: [u8], is_expired: ExpiryTest) -> Bool {
  _ = List.filled(toll, u8(0))
  is_expired(key, value)
}

fn stops_at(key: [u8], value: [u8], record: Record, is_expired: ExpiryTest) -> Bool {
  if key == record.key and value == record.value { panic("reached") }
  if key >= record.key { panic("passed over") }
  is_expired(key, value)
}

data Run { files: List<List<u8>>, target_size: Size?, older_tables_remain: Bool }

// It calls `next_table` twice wherever once would do, which mustn't ask again.
fn Run.compact(self, take is_expired: ExpiryTest) {
  tables = @files.map(bytes => Table.open(InMemory { bytes }))
  var compaction =
    Stack.of(tables).compaction(1, 16, @target_size, @older_tables_remain, is_expired)
  while compaction.next_table() and compaction.next_table() {
    compaction.write_table(_ => {})
  }

  _ = compaction.next_table()
}

// Each record is asked about before any later one, and there are no more questions than records.
fn Run.expect_asked(self, take is_expired: ExpiryTest, records: [Record]) {
  sim.allow_panics(records.size)
  for record in records {
    expect tasks.isolated(
      () => @compact(stops_at(_, _, record, is_expired))
    ) fails tasks.StopReport { .. }
    expect runtime.last_stop()?.message == "reached"
  }

  expect sim.bytes_allocated(() => @compact(pays_toll(_, _, is_expired))) / toll == records.size
}

test "a test of expiry is asked once about each deciding value, in order, and about nothing else" {
  run = Run {
    files: files_of(new_and_old),
    target_size: each(none, 1, 34),
    older_tables_remain: each(false, true),
  }

  run.expect_asked(is_before(_, _, each("25", "", "99")), records_of("a=40 c=20 d= e=30"))
}

test "a test of expiry isn't asked again where one table ends and the next begins" {
  run = Run {
    files: files_of([seven_keys]),
    target_size: each(34, 35),
    older_tables_remain: each(false, true),
  }

  run.expect_asked(is_one_of(_, _, "bfg"), records_of(seven_keys))
}

test "a test of expiry is never asked if the stack has no value" {
  run = Run {
    files: files_of(["-a", "a=1"])[..each(0..=2)],
    target_size: none,
    older_tables_remain: each(false, true),
  }

  run.expect_asked(is_before(_, _, "25"), records_of(""))
}
