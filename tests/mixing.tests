// Parts of one table land in another's file, as when a copy over it stops partway.
import io
import sstable { InMemory, Table, Writer }
import system { FakeDisk }

with Fs, Disk, FileInfo, FileControl = FakeDisk.new()

fn ten_thousand_keys(first: Int, value: Str) -> List<u8> {
  var writer = Writer()
  for n in first..first + 10_000 { writer.add("key{n.zero_pad(6)}", value) }
  writer.finish()
}

// Each of its blocks has 17 bytes.
fn three_keys(value: Str) -> List<u8> {
  var writer = Writer(block_size: 1)
  for key in ["a", "b", "c"] { writer.add(key, value) }
  writer.finish()
}

fn overlaid(file: [u8], other: [u8], start: Size, end: Size) -> InMemory {
  InMemory { bytes: concat([file[..start], other[start..end], file[end..]]) }
}

test "a block with another table's values is refused, and the others can still be read" {
  opened = Table.open(overlaid(ten_thousand_keys(0, "old"), ten_thousand_keys(0, "new"), 0, 4096))
  for n in 0..520 { expect opened.get("key{n.zero_pad(6)}") fails :damaged(0) }
  for n in 520..10_000 {
    expect opened.get("key{n.zero_pad(6)}")?.utf8_lossy() == "old"
  }
}

test "a block with another table's keys is refused" {
  other = ten_thousand_keys(100_000, "new")
  opened = Table.open(overlaid(ten_thousand_keys(0, "old"), other, 0, 4096))
  var seeker = opened.cursor(), stepper = opened.cursor()
  expect opened.get("key000000") fails :damaged(0)
  expect seeker.seek("key000000") fails :damaged(0)
  expect stepper.next() fails :damaged(0)
}

test "a cursor stops at another table's block, from either side" {
  opened = Table.open(overlaid(three_keys("1"), three_keys("2"), 17, 34))
  for key in ["a", "c"] { expect opened.get(key)?.utf8_lossy() == "1" }
  expect opened.get("b") fails :damaged(17)

  var cursor = opened.cursor()
  expect cursor.next() and cursor.key() == "a".bytes
  for _ in 0..2 { expect cursor.next() fails :damaged(17) }
  expect cursor.previous() and cursor.key() == "a".bytes

  cursor.seek_to_end()
  expect cursor.previous() and cursor.key() == "c".bytes
  expect cursor.previous() fails :damaged(17)
}

test "a table that's overwritten once it's open is damaged, until it's opened again" {
  io.save("t.sbt", three_keys("1"))
  opened = Table.open(io.open("t.sbt"))
  io.open_to_write("t.sbt").write_at(0, three_keys("2"))
  expect opened.get("c") fails :damaged(34)
  expect Table.open(io.open("t.sbt")).get("c")?.utf8_lossy() == "2"
}
