// Deletions in one table. The tests that take a `Sample` cover them too.
import codec
import sstable { InMemory, OutOfOrder, Table, Writer }
import ./plain
import ./samples { current, file_of, records_of }

test "a deletion is a record, under the same rules of order" {
  block_size = each(1, 4096)
  var writer = Writer(block_size)
  writer.add("a", "1")
  writer.delete("b")
  writer.add("c", "")
  expect writer.delete("c") fails OutOfOrder {}
  expect writer.add("b", "2") fails OutOfOrder {}

  records = records_of("a=1 -b c=")
  bytes = writer.finish()
  expect bytes == file_of(records, block_size)

  opened = Table.open(InMemory { bytes })
  expect opened.get("a")?.utf8_lossy() == "1" and opened.get("b") is none
  expect opened.get("c") == List<u8>()

  var cursor = opened.cursor()
  for record in records { expect cursor.next() and current(cursor) == record }
  expect not cursor.next()
  for record in reverse records { expect cursor.previous() and current(cursor) == record }
  expect not cursor.previous() and cursor.seek("b") and cursor.seek_after("b")
}

test "a deletion that's refused doesn't change the table's version" {
  var writer = Writer()
  writer.add("b", "1")
  expect writer.delete(each("a", "b")) fails OutOfOrder {}
  expect writer.finish() == file_of(records_of("b=1"))
}

test "a table's only record may be a deletion of the empty key" {
  opened = Table.open(InMemory { bytes: file_of(records_of("-")) })
  var cursor = opened.cursor()
  expect cursor.next() and cursor.key().is_empty() and cursor.value().is_empty()
  expect cursor.is_deletion() and not cursor.next() and opened.get("") is none
}

fn open_and_step(bytes: [u8]) -> Bool {
  opened = Table.open(InMemory { bytes })
  var cursor = opened.cursor()
  cursor.next()
}

test "any other value of any byte is noticed" {
  file = file_of(records_of(each("a=1 -b c=", "-")))
  for at in 0..file.size {
    for change in 1..=255 {
      var bytes = copy file
      bytes[at] ^= u8(change)
      expect open_and_step(bytes) fails
    }
  }
}

// Their sizes have the mark's first byte in their varints, and their keys and values end with it.
test "no value is taken for a deletion, whatever bytes are near its size" {
  key = List.filled(each(0, 126, 16_382), u8(0x80)) + [0x80, 0]
  value = key[..each(0, key.size)]
  var writer = Writer()
  writer.add(key, value)
  writer.add(key + [0], "")

  opened = Table.open(InMemory { bytes: writer.finish() })
  expect opened.get(key) == value.list() and opened.get(key + [0]) == List<u8>()
}

test "a deletion is still one under the footer of a table that has none" {
  file = file_of(records_of("-a"))
  opened = Table.open(InMemory { bytes: concat([file[..file.size - 8], "sbtable2"]) })
  expect opened.get("a") is none
}

// Earlier releases open only what ends in "SBTABLE1" or "sbtable2". The checksums were worked out
// bit by bit, by another program.
test "a whole file with a deletion, byte for byte" {
  sections = [
    "0001016131",                                // a "1"
    "0001800062",                                // b deleted
    "00010063",                                  // c ""
    "00000000010000008fa1dcdb",                  // the block's restart, count and checksum
    "1a048fa1dcdb88eb7c67",                      // the directory
    "1a000000000000005ea200f444454c4554455333",  // the footer
  ]

  expect codec.hex(file_of(records_of("a=1 -b c="))) == sections.join("")
}
