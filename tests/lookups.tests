import io
import sstable { InMemory, Table, Writer }
import system { FakeDisk }
import ./helpers/plain
import ./helpers/samples { Sample, in_each_version }
import ./helpers/watched { Drive, FakeDrive, open_watched }

with Drive = FakeDrive {}

test "a key finds its own value or nothing, in one block" (sample: Sample, others: List<u16>) {
  records = sample.records()
  blocks = plain.decode(sample.file())
  opened = open_watched(sample.file())

  keys = records.map(record => record.key) + others.map(number => sample.key(number))
  for key in keys + blocks.map(block => block.separator) {
    Drive.reads.clear()
    expect opened.get(key) == records.first_where(record => record.key == key)?.answer()
    expect Drive.reads.size <= 1
    expect Drive.spans().all(span => blocks.any(block => span == (block.offset, block.size)))
  }
}

test "opening a table reads no data block" (sample: Sample) {
  blocks_end = plain.decode(sample.file()).sum(block => block.size)
  _ = open_watched(sample.file())
  expect Drive.reads.size == 2 and Drive.reads.all(read => read.at >= blocks_end)
}

test "a table may be empty" {
  expect Table.open(InMemory { bytes: in_each_version(Writer().finish()) }).get("") is none
}

test "keys and values may be far larger than a block" {
  long_key = List.filled(100_000, u8('k'))
  large_value = List.filled_by(300_000, i => u8.wrap(i * 31))
  var writer = Writer()
  writer.add("a", "small")
  writer.add(long_key, "first")
  writer.add(long_key + [0], large_value)
  writer.add("z", "")

  opened = open_watched(in_each_version(writer.finish()))
  expect opened.get(long_key) == "first".bytes.list() and opened.get(long_key + [0]) == large_value

  // A small record doesn't share a block with a large one.
  Drive.reads.clear()
  expect opened.get("a") == "small".bytes.list() and opened.get("z") == List<u8>()
  expect Drive.reads.all(read => read.size <= 4096)
}

test "a table is saved to a file and read back"
    with Fs, Disk, FileInfo, FileControl = FakeDisk.new() {
  io.save_with("squares.sbt", write => {
    var writer = Writer(block_size: 100)
    for n in 0..100 {
      writer.add(n.zero_pad(3), "{n * n}")
      writer.drain(write)
    }

    write(writer.finish())
  })

  io.save("squares.sbt", in_each_version(io.read("squares.sbt")))
  squares = Table.open(io.open("squares.sbt"))
  expect squares.get("012")?.utf8_lossy() == "144" and squares.get("12") is none
}

test "other files aren't taken for tables" {
  text = each(
    "",
    "SBTABLE1",
    "sbtable2",
    "xxhashv4",
    "This is long enough to end in a footer, but doesn't.",
  )
  expect Table.open(InMemory { bytes: text.bytes }) fails :not_a_table
}

// The directory is searched by eight bytes of each separator. These keys make those bytes decide,
// tie for a few blocks, and tie for thousands.
test "a large table finds every key, and none between them" {
  (first_group, second_group) =
    each(("id/", "id/z"), ("a/1234", "b/1234"), ("orders/by-date/", "z"))
  keys = List.filled_by(20_000, n => {
    "{if n < 15_000 { first_group } else { second_group }}{(n * 3).zero_pad(6)}"
  })

  var writer = Writer(block_size: 100, restart_interval: 4)
  for n, key in keys { writer.add(key, "{n}") }
  opened = Table.open(InMemory { bytes: in_each_version(writer.finish()) })

  for n, key in keys {
    expect opened.get(key)?.to_int() == n and opened.get("{key}!") is none
  }

  expect opened.get("") is none and opened.get([0xff]) is none
}
