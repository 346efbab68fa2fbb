import io
import sstable { Stack, StackError }
import system { FakeDisk }
import ./helpers/compacting { Settings, Try, outputs, table_bytes, write_with_retries }
import ./helpers/layers { Layers, deciding, files_of, middle, newest, oldest, scan, top_and_base }
import ./helpers/plain
import ./helpers/samples { numbered, old_cars, records_of }
import ./helpers/watched { Drive, FakeDrive, open_all }

with Drive = FakeDrive {}, Fs, Disk, FileInfo, FileControl = FakeDisk.new()

test "a compaction keeps deletions, so its table still hides an older one's keys" {
  files = files_of([newest, middle, oldest])
  tables = open_all(files)
  compacted = outputs(Stack.of(tables[..2]).compaction())
  expect compacted == files_of(["a=2 -b -c d=3 e= -f"])

  replaced = open_all(compacted + files[2..])
  expect scan(Stack.of(replaced), is_forward: true) == records_of("a=2 d=3 e= g=1")
}

test "a compaction drops deletions if no older table remains" {
  (inputs, expected) = each(
    (files_of([newest, middle, oldest]), files_of(["a=2 d=3 e= g=1"])),
    (files_of(["-cart cat=9"]) + [old_cars()], files_of(["car=1 cat=9 cattle=3"])),
    (files_of(["-a", "a=1"]), files_of([])),
  )

  tables = open_all(inputs)
  expect outputs(Stack.of(tables).compaction(older_tables_remain: false)) == expected
}

test "a compaction makes no table of nothing" {
  tables = open_all(files_of(["", ""]))
  expect outputs(Stack.of(tables[..each(0..=2)]).compaction()).is_empty()
}

test "a table ends with the first block that brings it to the target" {
  tables = open_all(files_of(["a=1 c=1 e=1", "b=1 d=1"]))
  (target_size, parts) = each(
    (34, "a=1 b=1, c=1 d=1, e=1"),
    (35, "a=1 b=1 c=1, d=1 e=1"),
    (0, "a=1, b=1, c=1, d=1, e=1"),
    (1, "a=1, b=1, c=1, d=1, e=1"),
    (85, "a=1 b=1 c=1 d=1 e=1"),
  )

  compaction = Stack.of(tables).compaction(block_size: 1, target_size: target_size)
  expect outputs(compaction) == files_of(parts.split(',').list(), block_size: 1)
}

test "each table is saved to its own file" {
  tables = open_all([numbered(0, 10_000, stride: 2), numbered(1, 10_000, stride: 2)])
  var compaction = Stack.of(tables).compaction(target_size: 32_768), files = List<List<u8>>()
  while compaction.next_table() {
    io.save_with("new-{files.size}.sbt", write => compaction.write_table(write))
    files.push(io.read("new-{files.size}.sbt"))
  }

  expect files.map(file => file.size) == [36_987, 36_986, 5094]
  expect files == [numbered(0, 4680), numbered(4680, 9360), numbered(9360, 10_000)]
}

test "a compaction gives a writer's bytes for the deciding records, and reads no block twice" (
  layers: Layers,
  settings: Settings,
) {
  tables = open_all(layers.files())
  expect outputs(settings.start(Stack.of(tables))) == settings.expected(layers.records())
  expect not Drive.has_read_a_block_twice()
}

test "putting new tables in place of the neighbors that were read loses only the expired answers" (
  layers: Layers,
  settings: Settings,
  edges: (u8, u8),
) {
  files = layers.files()
  first = edges.0 % (files.size + 1)
  end = files.size - edges.1 % (files.size - first + 1)
  tables = open_all(files)

  older_tables_remain = settings.older_tables_remain or end < files.size
  compacted =
    outputs(Settings { ..settings, older_tables_remain }.start(Stack.of(tables[first..end])))
  replaced = open_all(files[..first] + compacted + files[end..])
  for key in layers.keys() {
    is_compacted = not deciding(layers.records()[..first]).any(record => record.key == key)
    has_expired = is_compacted
      and deciding(layers.records()[first..end])
        .any(record => record.key == key and settings.calls_expired(record))
    expected = if has_expired { none } else { Stack.of(tables).get(key) }
    expect Stack.of(replaced).get(key) == expected
  }

  for block in compacted.flat_map(file => plain.decode(file)) {
    expect not block.records.any(stored => settings.calls_expired(stored.record))
  }
}

test "damage is reported, however often it's tried, and no table is finished" {
  position = each(0, 1)
  tables = open_all(top_and_base(damaged: position))
  var compaction = Stack.of(tables).compaction(each(1, 4096), target_size: each(none, 1))
  for _ in 0..2 {
    expect compaction.next_table()
    expect io.save_with("new.sbt", write => compaction.write_table(write)) fails StackError {
      position,
      cause: :refused(:damaged(17)),
    }

    expect not io.exists("new.sbt")
  }
}

test "after a failed read or write, the table has no end, and is written again in full" (
  layers: Layers,
  settings: Settings,
  failing_reads: List<u8>,
  tries: List<Try>,
) {
  tables = open_all(layers.files())
  Drive.failing = failing_reads.map(n => n % 32)
  writes = each(u8(4), 32)
  outcome =
    write_with_retries(settings.start(Stack.of(tables)), tries.map(one => one.within(writes)))
  expect outcome.refusals.is_empty() and outcome.failed_reads == Drive.failed_reads()
  expect outcome.kept == settings.expected(layers.records())
}

// `io.save_with` can fail after all the bytes were passed to it.
test "a table can be written again after it was finished" {
  tables = open_all(files_of([newest, middle]))
  var compaction = Stack.of(tables).compaction(block_size: 1, target_size: 40)
  for file in files_of(["a=2 -b -c", "d=3 e= -f"], block_size: 1) {
    for _ in 0..2 { expect compaction.next_table() }
    for _ in 0..2 { expect table_bytes(edit compaction) == file }
  }

  expect not compaction.next_table()
}
