// Times a large table, in a file and in memory, and stacks of its records. It checks what it reads.
//
//     bench RECORDS VALUE_SIZE
import io
import random
import sstable { InMemory, Source, Stack, Table, Writer }

const lookups = 1_000_000

data Load { records: Size, value_size: Size }
data Usage {}

Usage is Shown {
  fn text(self) -> LogLine { "usage: bench RECORDS VALUE_SIZE, where both are at least 8" }
}

// A key is a common prefix and a number, with gaps between the numbers.
fn set_key(edit key: [u8; 20], n: Size) { key.store_be64(12, u64(n) * 1000) }

fn first_key() -> [u8; 20] {
  var key = [u8(0); 20]
  key[..12].copy_from("users/email/")
  key
}

fn timed<E>(name: Str, count: Int, work: fn() fails E) fails E {
  start = Clock.monotonic()
  work()
  elapsed = Clock.monotonic() - start
  each_ns = 1000.0 * F64(elapsed.micros()) / F64(count)
  Console.print("{name.pad_end(22)}{each_ns.to_fixed(1).pad_start(12)} ns each")
}

fn write_table<E>(load: Load, write: fn([u8]) fails E) fails E | sstable.OutOfOrder {
  var writer = Writer(), key = first_key(), value = List.filled(load.value_size, u8('v'))
  for n in 0..load.records {
    set_key(edit key, n)
    value.store_le64(0, u64(n))
    writer.add(key, value)
    writer.drain(write)
  }

  write(writer.finish())
}

fn check(value: [u8], n: Int) {
  if value.load_le64(0) != u64(n) { panic("record {n} has the wrong value") }
}

fn time_reads<S: Source + Owned>(place: Str, opened: Table<S>, records: Size) {
  var cursor = opened.cursor(), key = first_key(), rng = random.new(1)
  timed(
    "{place} next",
    records,
    () => for n in 0..records {
      if not cursor.next() { panic("record {n} is missing") }
      check(cursor.value(), n)
    },
  )

  timed(
    "{place} previous",
    records,
    () => for n in reverse 0..records {
      if not cursor.previous() { panic("record {n} is missing") }
      check(cursor.value(), n)
    },
  )

  timed(
    "{place} get",
    lookups,
    () => for _ in 0..lookups {
      n = rng.below(records)
      set_key(edit key, n)
      check(opened.get(key) else panic("record {n} is missing"), n)
    },
  )

  timed(
    "{place} seek, next",
    lookups,
    () => for _ in 0..lookups {
      n = rng.below(records)
      set_key(edit key, n)
      if not (cursor.seek(key) and cursor.next()) { panic("record {n} is missing") }
      check(cursor.value(), n)
    },
  )

  var high = first_key()
  timed(
    "{place} estimate",
    lookups,
    () => for _ in 0..lookups {
      set_key(edit key, rng.below(records / 2))
      set_key(edit high, records / 2 + rng.below(records / 2))
      if opened.bytes_between(key, high).at_most == 0 { panic("an estimate is empty") }
    },
  )
}

// Deals the records in turn into `count` tables in memory.
fn dealt_tables(load: Load, count: Size) -> List<Table<InMemory>> {
  var key = first_key(), value = List.filled(load.value_size, u8('v'))
  List.filled_by(count, first => {
    var writer = Writer()
    for n in first..load.records by count {
      set_key(edit key, n)
      value.store_le64(0, u64(n))
      writer.add(key, value)
    }

    Table.open(InMemory { bytes: writer.finish() })
  })
}

fn is_odd(_key: [u8], value: [u8]) -> Bool { value.load_le64(0) % 2 == 1 }

fn time_stack(load: Load, count: Size) {
  tables = dealt_tables(load, count)
  var cursor = Stack.of(tables).cursor(), compaction = Stack.of(tables).compaction()
  timed(
    "{count} tables next",
    load.records,
    () => for n in 0..load.records {
      if not cursor.next() { panic("record {n} is missing") }
      check(cursor.value(), n)
    },
  )

  timed(
    "{count} tables previous",
    load.records,
    () => for n in reverse 0..load.records {
      if not cursor.previous() { panic("record {n} is missing") }
      check(cursor.value(), n)
    },
  )

  timed(
    "{count} tables compact",
    load.records,
    () => while compaction.next_table() {
      compaction.write_table(_ => {})
    },
  )

  var expiring = Stack.of(tables).compaction(older_tables_remain: false, is_expired: is_odd)
  timed(
    "{count} tables expire",
    load.records,
    () => while expiring.next_table() {
      expiring.write_table(_ => {})
    },
  )
}

fn main() {
  [records, value_size] = Env.args().map(arg => arg.to_int() else 0) else fail Usage {}
  if records < 8 or value_size < 8 { fail Usage {} }
  load = Load { records, value_size }

  var size = 0
  timed("add", records, () => write_table(load, bytes => { size += bytes.size }))
  Console.print("The table has {size.with_commas()} bytes.")

  io.with_temp_folder(folder => {
    path: Path = "{folder}/bench.sbt"
    timed("file add", records, () => io.save_with(path, false, write => write_table(load, write)))
    timed("file open", 1, () => { _ = Table.open(io.open(path)) })
    time_reads("file", Table.open(io.open(path)), records)
    time_reads("memory", Table.open(InMemory { bytes: io.read(path) }), records)
  })

  for count in [1, 10, 1000] { time_stack(load, count) }
}
