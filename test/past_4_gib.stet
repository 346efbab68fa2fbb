// Streams a table of more than 4 GiB through a Writer, and reads it back from a file. To stay quick
// and small, it saves only the end of the table, and leaves a hole where the rest would be.
import crc
import io
import leb128
import sstable { Table, Writer }
import xxh

const value_size = 1 << 20
const record_count = 4110

// Each record fills a block, so the blocks from this one on straddle 4 GiB.
const first_kept = 4090

// The end of a file, from `start` on.
type Tail { start: Size, bytes: List<u8> }

fn Tail.size(self) -> Size { @start + @bytes.size }

fn key_of(n: Int) -> Text { n.zero_pad(4) }

fn check(is_right: Bool, rule: Str) {
  if not is_right { panic("this is false: {rule}") }
}

fn write_table() -> Tail {
  var writer = Writer(), value = List.filled(value_size, u8('v'))
  var tail = Tail { start: 0, bytes: [] }
  for n in 0..record_count {
    value.store_le64(0, u64(n))
    writer.add(key_of(n), value)

    // Adding a record finishes the block before it.
    writer.drain(block => {
      end = block.size - 4
      hash = xxh.xxh64(block[..end], u64(tail.size()))
      check(block.load_le32(end) == u32.wrap(hash), "the offset is the seed")
      if n <= first_kept { tail.start += block.size } else { tail.bytes.extend(block) }
    })

    check(tail.size() >= n * value_size, "each finished block is handed over at once")
  }

  tail.bytes.extend(writer.finish())
  check(tail.start < 1 << 32 < tail.size(), "what's kept straddles 4 GiB")
  tail
}

// The same table as an earlier release would have written it, with CRCs. Each entry has
// `listed_size` bytes of its block's, which are only right for the blocks that are kept.
fn Tail.in_earlier_version(self, listed_size: Size, magic: Str) -> Tail {
  directory_offset = @bytes.load_le64(@bytes.size - 20)
  var tail = Tail { start: @start, bytes: [] }, entries = List<u8>()
  var at = Int(directory_offset) - @start, offset = 0
  while at < @bytes.size - 24 {
    size = Int(leb128.read(@bytes, edit at) else panic("an entry has no size"))
    label_size = Int(leb128.read(@bytes, edit at) else panic("an entry has no label"))
    if offset >= @start { tail.add_section(@bytes[offset - @start..][..size - 4]) }

    checksum = tail.bytes.le32(tail.bytes.size - 4) else 0
    leb128.put(edit entries, u64(size))
    leb128.put(edit entries, u64(label_size - 4 + listed_size))
    entries.extend(checksum.le_bytes()[..listed_size])
    entries.extend(@bytes[at + 4..at + label_size])
    at += label_size
    offset += size
  }

  tail.add_section(entries)
  tail.add_section(directory_offset.le_bytes())
  tail.bytes.extend(magic)
  tail
}

fn Tail.add_section(edit self, contents: [u8]) {
  checksum = crc.crc32c(u32.wrap(@size()), contents)
  @bytes.extend(contents)
  @bytes.put_le32(checksum)
}

fn check_table(opened: Table<io.File>) {
  for n in first_kept..record_count {
    check(opened.get(key_of(n))?.load_le64(0) == u64(n), "a key finds its value")
  }

  var cursor = opened.cursor()
  check(cursor.seek_after(key_of(first_kept)), "a seek finds its key")
  for n in first_kept + 1..record_count {
    check(cursor.next() and cursor.key() == key_of(n).bytes, "a cursor steps forward")
  }

  cursor.seek_to_end()
  for n in reverse first_kept..record_count {
    check(cursor.previous() and cursor.key() == key_of(n).bytes, "a cursor steps back")
  }

  whole = opened.bytes_between("", "9999")
  check(1 << 32 < whole.at_least <= whole.midpoint() <= whole.at_most, "an estimate passes 4 GiB")
}

fn check_file(tail: Tail) {
  io.with_temp_folder(folder => {
    path: Path = "{folder}/large.sbt"
    io.open_to_write(path, durable: false).write_at(tail.start, tail.bytes)
    check_table(Table.open(io.open(path)))
  })
}

fn main() {
  tail = write_table()
  check_file(tail)
  check_file(tail.in_earlier_version(0, "SBTABLE1"))
  check_file(tail.in_earlier_version(4, "sbtable2"))
}
