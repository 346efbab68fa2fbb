// Tables for tests, with few different bytes in their keys, so that keys often share a prefix.
import codec
import sstable { Cursor, Source, Table, Writer }
import ./plain { Record, Version, in_version }

const alphabet: [u8; 4] = [0, 'a', 'b', 0xff]

// A record's number picks its key, and its byte is the size of its value. Each bit of `deletions`
// turns every eighth pick into a deletion, in the versions that allow them.
pub data Sample {
  picks: List<(u16, u8)>,
  block_size: u8,
  restart_interval: u8,
  long_keys: Bool,
  version: Version,
  deletions: u8 = 0,
}

// Each number gives a different key, and small numbers give short ones.
pub fn Sample.key(self, number: u16) -> List<u8> {
  var key = List<u8>(), rest = Int(number)
  while rest > 0 {
    key.grow_by(if @long_keys { 21 } else { 1 }, alphabet[(rest - 1) % 4])
    rest = (rest - 1) / 4
  }

  key
}

pub fn Sample.records(self) -> List<Record> {
  var records = List.filled_by(@picks.size, n => {
    (number, size) = @picks[n]
    is_deletion = @version.allows_deletions and ((@deletions >> (n % 8)) & 1) == 1
    value = List.filled_by(if is_deletion { 0 } else { size }, i => u8.wrap(Int(number) + i))
    Record { key: @key(number), value, is_deletion }
  })

  records.sort_by(record => record.key[..])
  records.dedup_by(record => record.key[..])
  records
}

pub fn Sample.max_block_size(self) -> Int { 3 * Int(@block_size) + 1 }
pub fn Sample.interval(self) -> Int { Int(@restart_interval) + 1 }

// What a writer makes of it today, whatever `version` says.
pub fn Sample.written(self) -> List<u8> { file_of(@records(), @max_block_size(), @interval()) }

pub fn file_of(records: [Record], block_size: Int = 4096, restart_interval: Int = 16) -> List<u8> {
  var writer = Writer(block_size, restart_interval)
  for record in records { put(edit writer, record) }
  writer.finish()
}

// A table of key000000, key000001 and so on, with the numbers from `first` up to `end`.
pub fn numbered(first: Int, end: Int, value: Str = "old", stride: Int = 1) -> List<u8> {
  var writer = Writer()
  for n in first..end by stride { writer.add("key{n.zero_pad(6)}", value) }
  writer.finish()
}

pub fn put(edit writer: Writer, record: Record) {
  if record.is_deletion { writer.delete(record.key) } else { writer.add(record.key, record.value) }
}

// Reads records such as "a=1 b= -c", where b has an empty value and c is deleted.
pub fn records_of(text: Str) -> List<Record> {
  text.words().map(word => {
    (key, value) = word.trim_prefix("-").cut('=')
    Record { key: key.bytes, value: (value else "").bytes, is_deletion: word.starts_with("-") }
  })
}

pub fn current<S: Source + Owned>(cursor: Cursor<S>) -> Record {
  Record { key: cursor.key(), value: cursor.value(), is_deletion: cursor.is_deletion() }
}

pub fn Sample.file(self) -> List<u8> { in_version(@written(), @version) }

// Runs the test once for each version that a table with no deletion can be in.
pub fn in_each_version(file: [u8]) -> List<u8> { in_version(file, each(Version.all)) }

// Runs it once for each version that lists each block's checksum, and can hold this table.
pub fn in_later_versions(file: [u8]) -> List<u8> {
  blocks = plain.decode(file)
  in_version(file, each(Version.all[1..].filter(version => version.can_hold(blocks))))
}

// Several blocks, each with more than one restart. The test runs once for each version.
pub fn small_sample() -> Sample {
  picks = List.filled_by(24, n => (u16(n * 5), u8(n % 3)))
  Sample {
    picks,
    block_size: 25,
    restart_interval: 2,
    long_keys: false,
    version: each(Version.all),
    deletions: 0x12,
  }
}

// Reads a table in every way. Whatever it gets before a failure has to be right.
pub fn check_all<S: Source + Owned>(opened: Table<S>, records: [Record]) {
  for record in records {
    value = opened.get(record.key)
    expect value == record.answer()
  }

  var cursor = opened.cursor(), gap = 0
  while cursor.next() {
    expect current(cursor) == records[gap]
    gap += 1
  }

  expect gap == records.size
  while cursor.previous() {
    gap -= 1
    expect current(cursor) == records[gap]
  }

  expect gap == 0
}

pub fn from_hex(sections: [Str]) -> List<u8> { codec.from_hex(sections.join("")) else never }

// An earlier release wrote this table, in the first version of the format.
pub fn old_cars() -> List<u8> {
  from_hex([
    "0003016361723103010174320000000001000000c2f1b0fa",  // car, cart
    "000601636174746c65330000000001000000ce6bebda",      // cattle
    "18001603636174e8c38cfb",                            // the directory, with the separator "cat"
    "2e000000000000003abe07f253425441424c4531",          // the footer
  ])
}

// Expects the records of `old_cars`, by `get` and by a scan in each direction.
pub fn check_cars<S: Source + Owned>(opened: Table<S>) {
  records = [("car", "1"), ("cart", "2"), ("cattle", "3")]
  var cursor = opened.cursor()
  for (key, value) in records {
    expect opened.get(key)?.utf8_lossy() == value
    expect cursor.next() and cursor.key() == key.bytes and cursor.value() == value.bytes
  }

  expect not cursor.next()
  for (key, value) in reverse records {
    expect cursor.previous() and cursor.key() == key.bytes and cursor.value() == value.bytes
  }

  expect not cursor.previous()
}
