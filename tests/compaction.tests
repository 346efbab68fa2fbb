import io
import sstable { Compaction, ExpiryTest, InMemory, Source, Stack, StackError, Table }
import system { FakeDisk }
import ./layers { Layers, deciding, files_of, middle, newest, oldest, scan, top_and_base }
import ./plain { Record, in_version }
import ./samples { file_of, old_cars, records_of }
import ./watched { Drive, FakeDrive, Unplugged, Watched, open_all }

with Drive = FakeDrive {}, Fs, Disk, FileInfo, FileControl = FakeDisk.new()

pub fn table_bytes(edit compaction: Compaction<Watched>) -> List<u8> {
  var file = List<u8>()
  compaction.write_table(bytes => file.extend(bytes))
  file
}

pub fn outputs(take compaction: Compaction<Watched>) -> List<List<u8>> {
  var running = take compaction, files = List<List<u8>>()
  while running.next_table() { files.push(table_bytes(edit running)) }
  expect not running.next_table() and not running.has_table
  files
}

test "a compaction keeps deletions, so its table still hides an older one's keys" {
  files = files_of([newest, middle, oldest])
  tables = open_all(files)
  compacted = outputs(Stack.of(tables[..2]).compaction())
  expect compacted == files_of(["a=2 -b -c d=3 e= -f"])

  replaced = open_all(compacted + files[2..])
  expect scan(Stack.of(replaced), is_forward: true) == records_of("a=2 d=3 e= g=1")
}

test "it drops deletions if no older table remains" {
  (inputs, expected) = each(
    (files_of([newest, middle, oldest]), files_of(["a=2 d=3 e= g=1"])),
    (files_of(["-cart cat=9"]) + [old_cars()], files_of(["car=1 cat=9 cattle=3"])),
    (files_of(["-a", "a=1"]), files_of([])),
  )

  tables = open_all(inputs)
  expect outputs(Stack.of(tables).compaction(older_tables_remain: false)) == expected
}

test "it makes no table of nothing" {
  tables = open_all(files_of(["", ""]))
  expect outputs(Stack.of(tables[..each(0..=2)]).compaction()).is_empty()
}

test "a table ends with the first block that brings it to the target" {
  tables = open_all(files_of(["a=1 c=1 e=1", "b=1 d=1"]))
  (target_size, parts) = each(
    (34, "a=1 b=1, c=1 d=1, e=1"),
    (35, "a=1 b=1 c=1, d=1 e=1"),
    (0, "a=1, b=1, c=1, d=1, e=1"),
    (1, "a=1, b=1, c=1, d=1, e=1"),
    (85, "a=1 b=1 c=1 d=1 e=1"),
  )

  compaction = Stack.of(tables).compaction(block_size: 1, target_size: target_size)
  expect outputs(compaction) == files_of(parts.split(',').list(), block_size: 1)
}

pub fn numbered(first: Int, end: Int, stride: Int) -> List<u8> {
  keys =
    List.filled_by((end - first).ceil_div(stride), n => "key{(first + n * stride).zero_pad(6)}")
  file_of(keys.map(key => Record { key: key.bytes, value: "old".bytes }))
}

test "each table is saved to its own file" {
  tables = open_all([numbered(0, 10_000, 2), numbered(1, 10_000, 2)])
  var compaction = Stack.of(tables).compaction(target_size: 32_768), files = List<List<u8>>()
  while compaction.next_table() {
    io.save_with("new-{files.size}.sbt", write => compaction.write_table(write))
    files.push(io.read("new-{files.size}.sbt"))
  }

  expect files.map(file => file.size) == [36_987, 36_986, 5094]
  expect files == [numbered(0, 4680, 1), numbered(4680, 9360, 1), numbered(9360, 10_000, 1)]
}

pub data Settings {
  block_size: u8,
  restart_interval: u8,
  target_size: u8?,
  older_tables_remain: Bool,
  expired: u8?,
}

// Each bit of `expired` stands for about an eighth of the records, by both their keys and values.
fn is_picked(key: [u8], value: [u8], expired: u8) -> Bool {
  ((expired >> (concat([key, value]).sum(byte => Int(byte) + 1) % 8)) & 1) == 1
}

fn Settings.test(self) -> ExpiryTest? { is_picked(_, _, try @expired) }

fn Settings.calls_expired(self, record: Record) -> Bool {
  not record.is_deletion and is_picked(record.key, record.value, @expired else 0)
}

pub fn Settings.start(self, stack: Stack<Watched>) -> Compaction<Watched> {
  stack.compaction(
    @block_size % 100 + 1,
    Int(@restart_interval) + 1,
    @target_size.map(n => Int(n)),
    @older_tables_remain,
    @test(),
  )
}

// The model writes all that's left as one table, and keeps its blocks up to the target.
pub fn Settings.expected(self, tables: [List<Record>]) -> List<List<u8>> {
  (block_size, interval) = (@block_size % 100 + 1, Int(@restart_interval) + 1)
  var left = deciding(tables).map(record => {
    if @calls_expired(record) {
      Record { key: record.key, value: [], is_deletion: true }
    } else {
      record
    }
  })

  left.retain(record => @older_tables_remain or not record.is_deletion)
  var files = List<List<u8>>()
  while not left.is_empty() {
    var count = 0
    for block in plain.decode(file_of(left, block_size, interval)) {
      count += block.records.size
      if @target_size is some(target) and block.offset + block.size >= target { break }
    }

    files.push(file_of(left[..count], block_size, interval))
    left.remove_range(0, count)
  }

  files
}

test "its tables have a writer's bytes for the deciding records, and no block is read twice" (
  layers: Layers,
  settings: Settings,
) {
  tables = open_all(layers.files())
  expect outputs(settings.start(Stack.of(tables))) == settings.expected(layers.records())
  expect Set.of(Drive.table_reads).size == Drive.table_reads.size
}

test "putting its tables in place of the neighbors that it read loses only the expired answers" (
  layers: Layers,
  settings: Settings,
  edges: (u8, u8),
) {
  files = layers.files()
  first = edges.0 % (files.size + 1)
  end = files.size - edges.1 % (files.size - first + 1)
  tables = open_all(files)

  older_tables_remain = settings.older_tables_remain or end < files.size
  compacted =
    outputs(Settings { ..settings, older_tables_remain }.start(Stack.of(tables[first..end])))
  replaced = open_all(files[..first] + compacted + files[end..])
  for key in layers.keys() {
    is_compacted = not deciding(layers.records()[..first]).any(record => record.key == key)
    has_expired = is_compacted
      and deciding(layers.records()[first..end])
        .any(record => record.key == key and settings.calls_expired(record))
    expected = if has_expired { none } else { Stack.of(tables).get(key) }
    expect Stack.of(replaced).get(key) == expected
  }

  for block in compacted.flat_map(file => plain.decode(file)) {
    expect not block.records.any(stored => settings.calls_expired(stored.record))
  }
}

test "damage is reported, however often it's tried, and no table is finished" {
  position = each(0, 1)
  tables = open_all(top_and_base(damaged: position))
  var compaction = Stack.of(tables).compaction(each(1, 4096), target_size: each(none, 1))
  for _ in 0..2 {
    expect compaction.next_table()
    expect io.save_with("new.sbt", write => compaction.write_table(write)) fails StackError {
      position,
      cause: :refused(:damaged(17)),
    }

    expect not io.exists("new.sbt")
  }
}

pub data Full {}

test "after a failed read or write, the table has no end, and is written again in full" (
  layers: Layers,
  settings: Settings,
  failing_reads: List<u8>,
  failing_writes: List<u8>,
) {
  tables = open_all(layers.files())
  Drive.failing = failing_reads.map(n => n % 32)
  var compaction = settings.start(Stack.of(tables)), files = List<List<u8>>(), writes = 0
  loop {
    var file = List<u8>()
    {
      if not compaction.next_table() { break }
      compaction.write_table(bytes => {
        writes += 1
        if failing_writes.any(n => n % 32 == writes) { fail Full {} }
        file.extend(bytes)
      })

      files.push(file)
    } catch e {
      match e {
        StackError(error) => expect error.position == Drive.table_reads.last()?.0
        Full(_) => expect failing_writes.any(n => n % 32 == writes)
      }

      expect Table.open(InMemory { bytes: file }) fails :not_a_table
    }
  }

  expect files == settings.expected(layers.records())
}

// `io.save_with` can fail after all the bytes were passed to it.
test "a table can be written again after it was finished" {
  tables = open_all(files_of([newest, middle]))
  var compaction = Stack.of(tables).compaction(block_size: 1, target_size: 40)
  for file in files_of(["a=2 -b -c", "d=3 e= -f"], block_size: 1) {
    for _ in 0..2 { expect compaction.next_table() }
    for _ in 0..2 { expect table_bytes(edit compaction) == file }
  }

  expect not compaction.next_table()
}

// A table of b, then a. In the first version, another table's block passes for the table's own.
pub fn out_of_order() -> List<u8> {
  [own, other] =
    files_of(["b=1 c=1", "0=1 a=1"], block_size: 1).map(file => in_version(file, :first)) else never
  concat([own[..17], other[17..34], own[34..]])
}

test "a table whose keys are out of order is damaged" {
  tables = open_all(files_of(["z=2"]) + [out_of_order()])
  expect outputs(
    Stack.of(tables).compaction(block_size: 1, target_size: each(none, 1))
  ) fails StackError { position: 1, cause: :refused(:damaged(17)) }
}
