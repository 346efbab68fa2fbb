// Parts of one table land in another's file, as when a copy over it stops partway.
import codec
import crc
import io
import sstable { InMemory, Stack, StackError, Table, Writer }
import system { FakeDisk }
import xxh
import ./helpers/plain { Record, Version, in_version }
import ./helpers/samples { Sample, file_of, in_later_versions, numbered }

with Fs, Disk, FileInfo, FileControl = FakeDisk.new()

// Each of its blocks has 17 bytes.
fn three_keys(value: Str) -> List<u8> {
  var writer = Writer(block_size: 1)
  for key in ["a", "b", "c"] { writer.add(key, value) }
  in_later_versions(writer.finish())
}

fn overlaid(file: [u8], other: [u8], start: Size, end: Size) -> InMemory {
  InMemory { bytes: concat([file[..start], other[start..end], file[end..]]) }
}

test "a block with another table's values is refused, and the others can still be read" {
  own = in_later_versions(numbered(0, 10_000, "old"))
  other = in_later_versions(numbered(0, 10_000, "new"))
  opened = Table.open(overlaid(own, other, 0, 4096))
  for n in 0..520 { expect opened.get("key{n.zero_pad(6)}") fails :damaged(0) }
  for n in 520..10_000 {
    expect opened.get("key{n.zero_pad(6)}")?.utf8_lossy() == "old"
  }
}

test "a block with another table's keys is refused" {
  own = in_later_versions(numbered(0, 10_000, "old"))
  other = in_later_versions(numbered(100_000, 110_000, "new"))
  opened = Table.open(overlaid(own, other, 0, 4096))
  var seeker = opened.cursor(), stepper = opened.cursor()
  expect opened.get("key000000") fails :damaged(0)
  expect seeker.seek("key000000") fails :damaged(0)
  expect stepper.next() fails :damaged(0)
}

test "a cursor stops at another table's block, from either side" {
  opened = Table.open(overlaid(three_keys("1"), three_keys("2"), 17, 34))
  for key in ["a", "c"] { expect opened.get(key)?.utf8_lossy() == "1" }
  expect opened.get("b") fails :damaged(17)

  var cursor = opened.cursor()
  expect cursor.next() and cursor.key() == "a".bytes
  for _ in 0..2 { expect cursor.next() fails :damaged(17) }
  expect cursor.previous() and cursor.key() == "a".bytes

  cursor.seek_to_end()
  expect cursor.previous() and cursor.key() == "c".bytes
  expect cursor.previous() fails :damaged(17)
}

test "a table that's overwritten once it's open is damaged, until it's opened again" {
  io.save("t.sbt", three_keys("1"))
  opened = Table.open(io.open("t.sbt"))
  io.open_to_write("t.sbt").write_at(0, three_keys("2"))
  expect opened.get("c") fails :damaged(34)
  expect Table.open(io.open("t.sbt")).get("c")?.utf8_lossy() == "2"
}

test "a footer of the first version doesn't turn the check off" {
  file = three_keys("1")
  bytes = concat([three_keys("2")[..51], file[51..file.size - 8], "SBTABLE1"])
  expect Table.open(InMemory { bytes }) fails :damaged(51)
}

// How a key or a value may carry a check of its own.
type Wrapping = crc32c | crc32 | crc64 | xxh64 | half_of_xxh64 | in_table(Version)

fn Wrapping.around(self, bytes: [u8]) -> List<u8> {
  match self {
    :crc32c => bytes + crc.crc32c(0, bytes).le_bytes()
    :crc32 => bytes + crc.crc32(0, bytes).le_bytes()
    :crc64 => bytes + crc.crc64(0, bytes).le_bytes()
    :xxh64 => bytes + xxh.xxh64(bytes).le_bytes()
    :half_of_xxh64 => bytes + u32.wrap(xxh.xxh64(bytes)).le_bytes()
    :in_table(version) => in_version(file_of([Record { key: "name".bytes, value: bytes }]), version)
  }
}

test "a table that's overwritten is damaged, even if its values end in their own CRC-32C" {
  [old_value, new_value] =
    ["6f6c640401baff", "6e65772efc43d7"].map(text => codec.from_hex(text) else never) else never
  io.save("t.sbt", file_of([Record { key: "a".bytes, value: old_value }]))
  opened = Table.open(io.open("t.sbt"))
  io.open_to_write("t.sbt").write_at(0, file_of([Record { key: "a".bytes, value: new_value }]))
  expect opened.get("a") fails :damaged(0)
  expect Table.open(io.open("t.sbt")).get("a") == new_value
}

fn wrapped_records(word: Str, wrapping: Wrapping) -> List<Record> {
  List.filled_by(10_000, n => Record {
    key: "key{n.zero_pad(6)}".bytes,
    value: wrapping.around("{word}{n.zero_pad(6)}"),
  })
}

test "a copy that stops after 4,096 bytes spoils the first block, and can't be compacted" {
  ending = [Record { key: "z".bytes, value: [], is_deletion: true }][..each(0, 1)]
  records = wrapped_records("old", :crc32c) + ending
  other = file_of(wrapped_records("new", :crc32c) + ending)
  tables = [Table.open(overlaid(file_of(records), other, 0, 4096))]
  for record in records[..228] { expect tables[0].get(record.key) fails :damaged(0) }
  for record in records[228..] { expect tables[0].get(record.key) == record.answer() }

  var compaction = Stack.of(tables).compaction()
  expect compaction.next_table() fails StackError { position: 0, cause: :refused(:damaged(0)) }
}

test "a copy that stops partway gives none of its values, even tables or ones that end in a check" {
  set_time_limit(120s)
  checks: List<Wrapping> = [:crc32, :crc64, :xxh64, :half_of_xxh64]
  wrapping = each(checks + Version.all.map(version => Wrapping.in_table(version)))
  records = wrapped_records("old", wrapping)
  opened =
    Table.open(overlaid(file_of(records), file_of(wrapped_records("new", wrapping)), 0, 4096))
  expect opened.get("key000000") fails :damaged(0)
  for record in records {
    value = opened.get(record.key) catch :damaged(_) { continue }
    expect value == record.value
  }
}

test "a table in an earlier version doesn't take a new table's block" {
  own = in_version(file_of(wrapped_records("old", :crc32c)), each(Version.first, :second, :third))
  opened = Table.open(overlaid(own, file_of(wrapped_records("new", :crc32c)), 0, 4096))
  expect opened.get("key000000") fails :damaged(0)
}

// How another table differs from a sample. It has the same shape, so that their blocks line up.
data Twin { has_other_keys: Bool, value_change: u8, version: Version }

// The checks that both tables carry: around each value, and around a byte that begins each key.
data Wrappings { of_keys: Wrapping? = none, of_values: Wrapping? = none }

fn Twin.file(self, sample: Sample, wrappings: Wrappings) -> List<u8> {
  records = sample.records().map(record => {
    key = if wrappings.of_keys is some(wrapping) {
      wrapping.around([u8(@has_other_keys)]) + record.key
    } else {
      record.key.map(byte => if @has_other_keys and byte < 0xff { byte + 1 } else { byte })
    }

    var value = record.value.map(byte => byte ^ @value_change)
    if wrappings.of_values is some(wrapping) and not record.is_deletion {
      value = wrapping.around(value)
    }

    Record { ..record, key, value }
  })

  has_deletion = records.any(record => record.is_deletion)
  in_version(
    file_of(records, sample.max_block_size(), sample.interval()),
    if has_deletion and not @version.allows_deletions { :third } else { @version },
  )
}

// The sample itself, as a writer writes it today.
const no_change = Twin { has_other_keys: false, value_change: 0, version: :fourth }

// The bytes from one section's start to another's, less a few at either end.
data Patch { first: u8, count: u8, late_by: u8?, early_by: u8? }

// Writes the parts of `other` that the patches pick over the same parts of a file.
fn land(patches: [Patch], other: [u8], edges: [Int], path: Path) {
  for patch in patches {
    first = Int(patch.first) % edges.size
    start = edges[first] + (patch.late_by else 0) % 16
    end = edges[min(first + 1 + patch.count % 4, edges.size - 1)] - (patch.early_by else 0) % 16
    if other.slice(start, min(end, other.size)) is some(part) {
      io.open_to_write(path).write_at(start, part)
    }
  }
}

// The weakness that the second and third versions keep: a block has changed, and its CRC hasn't.
fn fools_a_crc(written: [u8], now: [u8], start: Int, end: Int) -> Bool {
  not written.ends_with("xxhashv4")
    and now[start..end] != written[start..end]
    and now[end - 4..end] == written[end - 4..end]
    and now.load_le32(end - 4) == plain.checksum(now[start..end - 4], start, :second)
}

// A block that's still as it is in `written` gives its records, and any other is damaged.
fn check_answers(opened: Table<io.File>, written: [u8], now: [u8]) {
  for block in plain.decode(written) {
    (start, end) = (block.offset, block.offset + block.size)
    if fools_a_crc(written, now, start, end) { continue }

    var cursor = opened.cursor()
    for stored in block.records {
      (key, value) = (stored.record.key, stored.record.value)
      if now[start..end] == written[start..end] {
        expect opened.get(key) == stored.record.answer()
        expect cursor.seek(key) and cursor.next() and cursor.value() == value
      } else {
        expect opened.get(key) fails :damaged(start)
        expect cursor.seek(key) fails :damaged(start)
      }
    }
  }
}

// The tables that a mix of two may end as. The second and third versions differ only in their
// magic, so in a mix of those, either table is whole under the other's.
fn tables_within(own: [u8], other: [u8]) -> List<List<u8>> {
  var tables: List<List<u8>> = [copy own, copy other]
  versions = tables.map(file => plain.version_of(file))
  if versions.has(:second) and versions.has(:third) {
    tables += [in_version(own, versions[1]), in_version(other, versions[0])]
  }

  tables
}

fn check_mix(own: [u8], other: [u8], before_opening: [Patch], after_opening: [Patch]) {
  blocks = plain.decode(own)
  (directory, footer) = (blocks.sum(block => block.size), own.size - 20)
  edges = blocks.map(block => block.offset) + [directory, footer, own.size]
  io.save("t.sbt", own)
  land(before_opening.first_items(3), other, edges, "t.sbt")

  mixed = io.read("t.sbt")
  tables = tables_within(own, other)
  written = tables.first_where(file => file[directory..] == mixed[directory..]) else {
    expect Table.open(io.open("t.sbt")) fails
    return
  }

  opened = Table.open(io.open("t.sbt"))
  check_answers(opened, written, mixed)
  land(after_opening.first_items(3), other, edges, "t.sbt")
  check_answers(opened, written, io.read("t.sbt"))
}

test "every answer is that of the table whose directory was read, whatever lands in its file" (
  sample: Sample,
  twin: Twin,
  before_opening: List<Patch>,
  after_opening: List<Patch>,
) {
  check_mix(
    in_later_versions(sample.written()),
    twin.file(sample, Wrappings {}),
    before_opening,
    after_opening,
  )
}

test "a new table gives its own records or an error, whatever checks its keys and values carry" (
  sample: Sample,
  twin: Twin,
  wrappings: Wrappings,
  before_opening: List<Patch>,
  after_opening: List<Patch>,
) {
  (own, other) = (no_change.file(sample, wrappings), twin.file(sample, wrappings))
  check_mix(own, other, before_opening, after_opening)
}

test "a second-version table under a third-version footer gives the records of its own directory" {
  [own, other] =
    ["1", "2"].map(value => file_of([Record { key: [], value: value.bytes }])) else never
  all_but_footer = Patch { first: 0, count: 1, late_by: none, early_by: none }
  check_mix(in_version(own, :third), in_version(other, :second), [all_but_footer], [])
  expect Table.open(io.open("t.sbt")).get("") == "2".bytes.list()
}

test "a block that's torn just after a key's own CRC only passes in an earlier version" {
  [own, other] = ["old", "new"].map(word => file_of([
    Record { key: Wrapping.crc32c.around(word), value: [] },
  ])) else never
  expect Table.open(overlaid(own, other, 0, 10)).get("") fails :damaged(0)

  torn = overlaid(in_version(own, :second), other, 0, 10)
  expect fools_a_crc(in_version(own, :second), torn.bytes, 0, 22)
  expect Table.open(torn).get(Wrapping.crc32c.around("new")) is not none
}

// A separator holds a part of a key, so a key's own check can be in the directory.
test "no part of another table's directory passes for its own" (wrapping: Wrapping) {
  [own, other] = ["old", "new"].map(
    word => file_of(
      ["a", "b"].map(last => Record { key: wrapping.around(word) + last.bytes, value: [] }),
      block_size: 1,
    )
  ) else never

  (directory, footer) = (plain.decode(own).sum(block => block.size), own.size - 20)
  for start in directory..footer {
    for end in start..=footer {
      mixed = overlaid(own, other, start, end)
      if [own, other].all(file => file[directory..] != mixed.bytes[directory..]) {
        expect Table.open(mixed) fails :damaged(directory)
      }
    }
  }
}
