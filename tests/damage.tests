import io
import sstable { ExpiryTest, InMemory, Source, Stack, Table, Writer }
import system { FakeDisk }
import ./helpers/plain { Record, Version }
import ./helpers/samples { Sample, check_all, in_each_version, small_sample }

with Fs, Disk, FileInfo, FileControl = FakeDisk.new()

fn open_and_check(bytes: [u8], records: [Record]) {
  check_all(Table.open(InMemory { bytes }), records)
}

test "every flipped bit is noticed, and blamed on its own section" {
  sample = small_sample()
  file = sample.file()
  records = sample.records()
  blocks = plain.decode(file)
  starts = blocks.map(block => block.offset) + [blocks.sum(block => block.size), file.size - 20]

  for at in 0..file.size {
    for bit in 0..8 {
      var bytes = copy file
      bytes[at] ^= u8(1) << bit
      if at >= file.size - 8 {
        expect Table.open(InMemory { bytes }) fails :not_a_table
      } else {
        start = starts.last_where(start => start <= at) else never
        expect open_and_check(bytes, records) fails :damaged(start)
      }
    }
  }
}

test "any other value of any byte is noticed, and spoils only its own block" {
  keys = ["a", "b", "c"]
  var writer = Writer(block_size: 1)
  for key in keys { writer.add(key, "1") }
  file = in_each_version(writer.finish())

  for at in 0..file.size {
    for change in 1..=255 {
      var bytes = copy file
      bytes[at] ^= u8(change)
      if at >= 17 * keys.size {
        expect Table.open(InMemory { bytes }) fails
        continue
      }

      opened = Table.open(InMemory { bytes })
      for n, key in keys {
        if n == at / 17 {
          expect opened.get(key) fails :damaged(17 * n)
        } else {
          expect opened.get(key)?.utf8_lossy() == "1"
        }
      }
    }
  }
}

test "a table that's cut short at either end doesn't open" {
  file = small_sample().file()
  for size in 0..file.size {
    expect Table.open(InMemory { bytes: file[..size] }) fails :not_a_table
    expect Table.open(InMemory { bytes: file.last_items(size) }) fails
  }
}

test "a table that's cut just after a value that holds a table isn't taken for that one" {
  inner = small_sample().file()
  var writer = Writer()
  writer.add("inner", inner)
  file = in_each_version(writer.finish())
  end = (file.find_bytes(inner) else never) + inner.size
  expect Table.open(InMemory { bytes: file[..end] }) fails :damaged(end - 20)
}

test "two blocks that changed places are refused, and the others can still be read" {
  var writer = Writer(block_size: 1)
  for key in ["a", "b", "c"] { writer.add(key, key) }
  file = in_each_version(writer.finish())
  opened =
    Table.open(InMemory { bytes: concat([file[..17], file[34..51], file[17..34], file[51..]]) })
  expect opened.get("b") fails :damaged(17)
  expect opened.get("c") fails :damaged(34)

  var cursor = opened.cursor()
  expect cursor.next()
  for _ in 0..2 { expect cursor.next() fails :damaged(17) }
  expect cursor.previous() and cursor.key() == "a".bytes
}

test "a file that shrinks once it's open is damaged" {
  io.save("t.sbt", small_sample().file())
  opened = Table.open(io.open("t.sbt"))
  io.open_to_write("t.sbt").resize(10)
  expect opened.get("") fails :damaged(0)
}

// It fills the whole buffer correctly, but owns up to one byte less of the first block.
type ShortReader { inner: InMemory }

ShortReader is Source {
  fn size(self) -> Size { @inner.size() }
  fn read_at(self, at: Size, edit into: [u8]) -> Size {
    @inner.read_at(at, edit into) - Int(at == 0)
  }
}

test "a short read is damage, whatever the buffer holds" {
  opened = Table.open(ShortReader { inner: InMemory { bytes: small_sample().file() } })
  expect opened.get("") fails :damaged(0)
}

test "a read of memory stops at its end" {
  source = InMemory { bytes: [1, 2, 3] }
  var buffer = [u8(9); 2]
  expect source.read_at(each(3, 4), edit buffer) == 0
  expect source.read_at(2, edit buffer) == 1 and buffer == [3, 9]
}

// Someone who forges a table can make its checksums match. Then it may give any records.
fn edited_and_resealed(sample: Sample, edits: [(u16, u8)]) -> List<u8> {
  var bytes = sample.file()
  blocks = plain.decode(bytes)
  size = bytes.size
  starts =
    blocks.map(block => block.offset) + [blocks.sum(block => block.size), size - 20, size - 8]
  for (at, byte) in edits.first_items(4) { bytes[Int(at) * 7 % (size - 8)] = byte }
  for n in 1..starts.size {
    (start, end) = (starts[n - 1], starts[n] - 4)
    version = if start == size - 20 { Version.first } else { sample.version }
    bytes.store_le32(end, plain.checksum(bytes[start..end], start, version))
  }

  bytes
}

test "a forged table can't crash a reader or keep it going forever" (
  edits: List<(u16, u8)>,
  moves: List<u8>,
) {
  sample = small_sample()
  bytes = edited_and_resealed(sample, edits)
  size = bytes.size
  opened = Table.open(InMemory { bytes }) catch _ { return }
  var cursor = opened.cursor()
  for move in moves {
    key = sample.key(move / 2)
    _ = opened.get(key) catch _ { none }
    _ = cursor.seek(key) catch _ { false }

    var steps = 0
    while (if move % 2 == 0 { cursor.next() } else { cursor.previous() }) catch _ { false } {
      steps += 1
      expect steps < size and cursor.key().size + cursor.value().size < size
    }
  }
}

fn has_odd_size(key: [u8], value: [u8]) -> Bool { (key.size + value.size) % 2 == 1 }

test "a forged table can't crash a stack's cursor or a compaction, or keep one going" (
  edits: List<(u16, u8)>,
  moves: List<u8>,
) {
  sample = small_sample()
  files = [
    edited_and_resealed(sample, edits),
    sample.file(),
    edited_and_resealed(sample, edits.reversed()),
  ]
  size = files.sum(file => file.size)
  tables = files.map(bytes => Table.open(InMemory { bytes })) catch _ { return }
  var cursor = Stack.of(tables).cursor()
  for move in moves.first_items(8) {
    _ = cursor.seek(sample.key(move / 2)) catch _ { false }

    var steps = 0
    while (if move % 2 == 0 { cursor.next() } else { cursor.previous() }) catch _ { false } {
      steps += 1
      expect steps < size and cursor.key().size + cursor.value().size < size
    }
  }

  is_expired: ExpiryTest? = if each(false, true) { has_odd_size } else { none }
  var compaction = Stack.of(tables).compaction(40, 16, 100, each(true, false), is_expired)
  var count = 0
  while compaction.next_table() catch _ { false } {
    count += 1
    expect count < size
    compaction.write_table(_ => {}) catch _ { return }
  }
}
