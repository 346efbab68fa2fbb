// A slow and obvious reader, written from the format's description. It shares no code with the
// package, so that tests can hold the two against each other.
import crc
import xxh

pub table Version | magic: Str | listed_size: Int | allows_deletions: Bool {
  first           | "SBTABLE1" | 0                | false
  second          | "sbtable2" | 4                | false
  third           | "DELETES3" | 4                | true
  fourth          | "xxhashv4" | 4                | true
}

pub data Record { key: List<u8>, value: List<u8>, is_deletion: Bool = false }
pub data StoredRecord { record: Record, shared: Int, offset: Int, is_restart: Bool }
pub data StoredBlock { separator: List<u8>, offset: Int, size: Int, records: List<StoredRecord> }

// What a lookup of its key gives.
pub fn Record.answer(self) -> List<u8>? {
  if @is_deletion { none } else { @value }
}

pub fn version_of(file: [u8]) -> Version {
  Version.all.first_where(known => file.ends_with(known.magic)) else panic("no magic")
}

pub fn decode(file: [u8]) -> List<StoredBlock> {
  version = version_of(file)
  footer_offset = file.size - 20
  directory_offset = Int(section(file, footer_offset, file.size - 8, :first).load_le64(0))
  entries = section(file, directory_offset, footer_offset, version)

  var blocks = List<StoredBlock>(), at = 0, offset = 0
  while at < entries.size {
    size = varint(entries, edit at)
    label = next_bytes(entries, varint(entries, edit at), edit at)
    if version.listed_size > 0 { expect label[..4] == file[offset + size - 4..offset + size] }
    separator = label[version.listed_size..]
    records = decode_block(section(file, offset, offset + size, version))
    blocks.push(StoredBlock { separator, offset, size, records })
    offset += size
  }

  expect offset == directory_offset and version.can_hold(blocks)
  blocks
}

// The same table, as the releases that wrote that version of the format would have written it.
pub fn in_version(file: [u8], version: Version) -> List<u8> {
  blocks = decode(file)
  assemble(blocks, version, block => copy file[block.offset..block.offset + block.size - 4])
}

// A table of these blocks' records and separators, in any order. No key is trimmed.
pub fn encode(blocks: [StoredBlock], version: Version) -> List<u8> {
  assemble(blocks, version, block => {
    var contents = List<u8>(), restarts = List<u8>()
    for stored in block.records {
      Record { key, value, is_deletion } = stored.record
      if stored.is_restart { restarts.put_le32(u32(contents.size)) }
      value_size: List<u8> = if is_deletion { [0x80, 0] } else { varint_of(value.size) }
      contents += varint_of(0) + varint_of(key.size) + value_size + key + value
    }

    contents + restarts + u32(restarts.size / 4).le_bytes()
  })
}

fn assemble(
  blocks: [StoredBlock],
  version: Version,
  contents_of: fn(StoredBlock) -> List<u8>,
) -> List<u8> {
  expect version.can_hold(blocks)
  var file = List<u8>(), entries = List<u8>()
  for block in blocks {
    start = file.size
    add_section(edit file, contents_of(block), version)
    label = file.last_items(version.listed_size) + block.separator
    entries += varint_of(file.size - start) + varint_of(label.size) + label
  }

  directory_offset = file.size
  add_section(edit file, entries, version)
  add_section(edit file, u64(directory_offset).le_bytes(), :first)
  file.extend(version.magic)
  file
}

pub fn Version.can_hold(self, blocks: [StoredBlock]) -> Bool {
  @allows_deletions
    or not blocks.any(block => block.records.any(stored => stored.record.is_deletion))
}

// A footer's checksum is always the first version's.
pub fn checksum(contents: [u8], offset: Int, version: Version) -> u32 {
  if version == :fourth {
    u32.wrap(xxh.xxh64(contents, u64(offset)))
  } else {
    crc.crc32c(u32.wrap(offset), contents)
  }
}

pub fn add_section(edit file: List<u8>, contents: [u8], version: Version) {
  file += contents + checksum(contents, file.size, version).le_bytes()
}

pub fn varint_of(n: Int) -> List<u8> {
  if n < 128 { [u8(n)] } else { [u8(n % 128 + 128)] + varint_of(n / 128) }
}

fn decode_block(block: [u8]) -> List<StoredRecord> {
  restart_count = Int(block.load_le32(block.size - 4))
  records_end = block.size - 4 - 4 * restart_count
  expect records_end > 0
  restarts = Set.of(List.filled_by(restart_count, n => Int(block.load_le32(records_end + 4 * n))))

  var records = List<StoredRecord>(), at = 0, key = List<u8>()
  while at < records_end {
    offset = at
    shared = varint(block, edit at)
    suffix_size = varint(block, edit at)
    is_deletion = block[at..].starts_with([0x80, 0])
    value_size = varint(block, edit at)
    key = key[..shared] + next_bytes(block, suffix_size, edit at)
    record = Record { key, value: next_bytes(block, value_size, edit at), is_deletion }
    records.push(StoredRecord { record, shared, offset, is_restart: restarts.has(offset) })
  }

  expect at == records_end and records.count(stored => stored.is_restart) == restart_count
  records
}

fn section(file: [u8], start: Int, end: Int, version: Version) -> [u8] {
  expect file.load_le32(end - 4) == checksum(file[start..end - 4], start, version)
  file[start..end - 4]
}

fn varint(bytes: [u8], edit at: Int) -> Int {
  byte = Int(bytes[at])
  at += 1
  if byte < 128 { byte } else { byte - 128 + 128 * varint(bytes, edit at) }
}

fn next_bytes(bytes: [u8], size: Int, edit at: Int) -> List<u8> {
  at += size
  copy bytes[at - size..at]
}
