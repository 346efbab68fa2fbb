// Deletions in one table. The tests that take a `Sample` cover them too.
import codec
import sstable { InMemory, OutOfOrder, Table, Writer }
import ./helpers/plain
import ./helpers/samples { current, file_of, in_later_versions, records_of }

test "a deletion is a record, under the same rules of order" {
  block_size = each(1, 4096)
  var writer = Writer(block_size)
  writer.add("a", "1")
  writer.delete("b")
  writer.add("c", "")
  expect writer.delete("c") fails OutOfOrder {}
  expect writer.add("b", "2") fails OutOfOrder {}

  records = records_of("a=1 -b c=")
  bytes = writer.finish()
  expect bytes == file_of(records, block_size)

  opened = Table.open(InMemory { bytes: in_later_versions(bytes) })
  expect opened.get("a")?.utf8_lossy() == "1" and opened.get("b") is none
  expect opened.get("c") == List<u8>()

  var cursor = opened.cursor()
  for record in records { expect cursor.next() and current(cursor) == record }
  expect not cursor.next()
  for record in reverse records { expect cursor.previous() and current(cursor) == record }
  expect not cursor.previous() and cursor.seek("b") and cursor.seek_after("b")
}

test "a deletion that's refused doesn't change the table" {
  var writer = Writer()
  writer.add("b", "1")
  expect writer.delete(each("a", "b")) fails OutOfOrder {}
  expect writer.finish() == file_of(records_of("b=1"))
}

test "a table's only record may be a deletion of the empty key" {
  opened = Table.open(InMemory { bytes: in_later_versions(file_of(records_of("-"))) })
  var cursor = opened.cursor()
  expect cursor.next() and cursor.key().is_empty() and cursor.value().is_empty()
  expect cursor.is_deletion() and not cursor.next() and opened.get("") is none
}

fn open_and_step(bytes: [u8]) -> Bool {
  opened = Table.open(InMemory { bytes })
  var cursor = opened.cursor()
  cursor.next()
}

test "any other value of any byte is noticed" {
  file = in_later_versions(file_of(records_of(each("a=1 -b c=", "-"))))
  for at in 0..file.size {
    for change in 1..=255 {
      var bytes = copy file
      bytes[at] ^= u8(change)
      expect open_and_step(bytes) fails
    }
  }
}

// Their sizes have the mark's first byte in their varints, and their keys and values end with it.
test "no value is taken for a deletion, whatever bytes are near its size" {
  key = List.filled(each(0, 126, 16_382), u8(0x80)) + [0x80, 0]
  value = key[..each(0, key.size)]
  var writer = Writer()
  writer.add(key, value)
  writer.add(key + [0], "")

  opened = Table.open(InMemory { bytes: in_later_versions(writer.finish()) })
  expect opened.get(key) == value.list() and opened.get(key + [0]) == List<u8>()
}

test "a deletion is still one under the footer of a table that has none" {
  file = plain.in_version(file_of(records_of("-a")), :third)
  opened = Table.open(InMemory { bytes: concat([file[..file.size - 8], "sbtable2"]) })
  expect opened.get("a") is none
}

// The checksums were worked out by another program.
test "a whole file with a deletion, byte for byte" {
  sections = [
    "0001016131",                                // a "1"
    "0001800062",                                // b deleted
    "00010063",                                  // c ""
    "00000000010000006d5b8929",                  // the block's restart, count and checksum
    "1a046d5b8929263c267c",                      // the directory
    "1a000000000000005ea200f47878686173687634",  // the footer
  ]

  expect codec.hex(file_of(records_of("a=1 -b c="))) == sections.join("")
}
