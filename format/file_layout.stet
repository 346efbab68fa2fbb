// Says which bytes are a table, and which records they hold. This file is only for the proofs. The
// writer claims to write such files, and the readers claim to read them.
import leb128
import ./block_layout { is_block, past_varint, records_of, stored_in }
import ./checksum { Algorithm, is_sealed }
import ./footer { directory_offset_in, is_footer, version_in }
import ./record { Record }
import ./separator { is_shortest_separator }
import ./version { Version }

// A block's bytes, and the separator that the directory lists it with.
pub spec data DataBlock { separator: List<u8>, section: List<u8> }

pub spec fn DataBlock.records(self) -> [Record] { records_of(stored_in(@section)) }

pub spec fn DataBlock.first_key(self) -> [u8] {
  if @records().first() is some(first) { first.key } else { [] }
}

pub spec fn DataBlock.last_key(self) -> [u8] {
  if @records().last() is some(last) { last.key } else { [] }
}

pub spec fn DataBlock.fits(self, block_size: Int) -> Bool {
  @section.size <= block_size or @records().size == 1
}

// What the directory has of it besides its size: its checksum, if that's listed, and its separator.
pub spec fn DataBlock.label(self, version: Version) -> [u8] {
  if version == :first { @separator } else { @section[max(@section.size - 4, 0)..] + @separator }
}

// Its entry in the directory.
pub spec fn DataBlock.entry(self, version: Version) -> [u8] {
  opaque

  claim result.size > @label(version).size

  leb128.encoding(@section.size) + leb128.encoding(@label(version).size) + @label(version)
}

pub spec fn sections_of(blocks: [DataBlock]) -> [u8] { blocks.flat_map(block => block.section) }

pub spec fn entries_of(blocks: [DataBlock], version: Version) -> [u8] {
  blocks.flat_map(block => block.entry(version))
}

pub spec fn all_records(blocks: [DataBlock]) -> [Record] {
  blocks.flat_map(block => block.records())
}

// Whether `separator` is right for a block that begins with `key`, and comes after `earlier`.
pub spec fn separates(earlier: [DataBlock], separator: [u8], key: [u8]) -> Bool {
  last = earlier.last() else return separator.size == 0
  is_shortest_separator(last.last_key(), separator, key)
}

// Whether a file that begins with `earlier` may go on with this block.
pub spec fn DataBlock.can_follow(self, earlier: [DataBlock]) -> Bool {
  is_block(@section) and separates(earlier, @separator, @first_key())
}

pub spec fn are_in_order(blocks: [DataBlock]) -> Bool {
  opaque

  last = blocks.last() else return true
  are_in_order(blocks[..blocks.size - 1]) and last.can_follow(blocks[..blocks.size - 1])
}

// Whether each block has the checksum that it should have where it is.
pub spec fn are_sealed(blocks: [DataBlock], algorithm: Algorithm) -> Bool {
  opaque

  last = blocks.last() else return true
  earlier = blocks[..blocks.size - 1]
  are_sealed(earlier, algorithm) and is_sealed(last.section, sections_of(earlier).size, algorithm)
}

pub spec fn is_directory_of(section: [u8], blocks: [DataBlock], version: Version) -> Bool {
  is_sealed(section, sections_of(blocks).size, version.algorithm)
    and section[..section.size - 4] == entries_of(blocks, version)
}

pub spec fn version_of(file: [u8]) -> Version { version_in(file[max(file.size - 20, 0)..]) }

pub spec fn is_file_of(file: [u8], blocks: [DataBlock]) -> Bool {
  directory_offset = sections_of(blocks).size
  footer_offset = file.size - 20
  directory_offset <= footer_offset
    and file[..directory_offset] == sections_of(blocks)
    and are_in_order(blocks)
    and are_sealed(blocks, version_of(file).algorithm)
    and is_directory_of(file[directory_offset..footer_offset], blocks, version_of(file))
    and is_footer(file[footer_offset..], footer_offset)
    and directory_offset_in(file[footer_offset..]) == directory_offset
}

pub spec fn blocks_in(file: [u8]) -> [DataBlock] {
  opaque

  if file.size < 24 { return [] }
  directory_offset = min(directory_offset_in(file[file.size - 20..]), file.size - 24)
  parse(file[directory_offset..file.size - 24], file[..directory_offset], version_of(file))
}

// Whether the bytes are sound blocks in order, then their directory, and then its footer.
pub spec fn is_table(file: [u8]) -> Bool {
  opaque

  is_file_of(file, blocks_in(file))
}

pub spec fn records_in(file: [u8]) -> [Record] { all_records(blocks_in(file)) }

// Whether its directory and each of its blocks have at most `limit` bytes, if there's a limit.
pub spec fn is_within(file: [u8], limit: Size?) -> Bool {
  most = limit else return true
  blocks = blocks_in(file)
  file.size - 20 - sections_of(blocks).size <= most
    and every block in blocks { block.section.size <= most }
}

// Cuts `sections` into blocks, until the directory's entries end or stop making sense.
spec fn parse(entries: [u8], sections: [u8], version: Version) -> [DataBlock] {
  opaque

  decreases entries.size

  size = Int(leb128.first(entries))
  label_size = Int(leb128.first(past_varint(entries)))
  rest = past_varint(past_varint(entries))
  if rest.size >= entries.size or size > sections.size or label_size > rest.size { return [] }
  separator = rest[min(version.listed_size(), label_size)..label_size]
  [DataBlock { separator, section: sections[..size] }]
    + parse(rest[label_size..], sections[size..], version)
}

// The two numbers at the start of an entry read back, and its label follows them.
pub proof fn entry_reads_back(blocks: [DataBlock], version: Version, n: Int) {
  require 0 <= n < blocks.size
  require blocks[n].section.size < 1 << 64, entries_of(blocks[n..], version).size < 1 << 64

  spec entries = entries_of(blocks[n..], version)
  claim leb128.end(entries, 0) > 0 and leb128.first(entries) == blocks[n].section.size
  claim leb128.end(past_varint(entries), 0) > 0
  claim leb128.first(past_varint(entries)) == blocks[n].label(version).size
  claim past_varint(past_varint(entries))
    == blocks[n].label(version) + entries_of(blocks[n + 1..], version)

  prove entries == blocks[n].entry(version) + entries_of(blocks[n + 1..], version)
}

proof fn parse_reads_back(blocks: [DataBlock], version: Version, n: Int) {
  require 0 <= n <= blocks.size
  require entries_of(blocks[n..], version).size + sections_of(blocks[n..]).size < 1 << 64
  require are_in_order(blocks)
  decreases blocks.size - n

  claim parse(entries_of(blocks[n..], version), sections_of(blocks[n..]), version) == blocks[n..]

  if n < blocks.size {
    prove blocks[n..] == [blocks[n]] + blocks[n + 1..]
    prove entries_of(blocks[n..], version)
      == blocks[n].entry(version) + entries_of(blocks[n + 1..], version)
    block_is_in_order(blocks, n)
    parse_reads_back(blocks, version, n + 1)
  }
}

pub proof fn blocks_read_back(file: [u8], blocks: [DataBlock]) {
  require is_file_of(file, blocks), file.size < 1 << 64

  claim is_table(file) and blocks_in(file) == blocks

  parse_reads_back(blocks, version_of(file), 0)
}

// Where block n starts in the file. For `blocks.size`, it's where the last one ends.
pub spec fn offset_of(blocks: [DataBlock], n: Int) -> Int {
  opaque

  claim result >= 0

  sections_of(blocks[..n.clamp(0, blocks.size)]).size
}

// How many records the blocks before n have.
pub spec fn records_before(blocks: [DataBlock], n: Int) -> Int {
  opaque

  claim result >= 0

  all_records(blocks[..n.clamp(0, blocks.size)]).size
}

pub proof fn ends_are_known(blocks: [DataBlock]) {
  claim offset_of(blocks, 0) == 0 and offset_of(blocks, blocks.size) == sections_of(blocks).size
  claim records_before(blocks, 0) == 0
  claim records_before(blocks, blocks.size) == all_records(blocks).size
}

pub proof fn section_is_in_place(blocks: [DataBlock], n: Int) {
  require 0 <= n < blocks.size

  claim offset_of(blocks, n + 1) == offset_of(blocks, n) + blocks[n].section.size
  claim offset_of(blocks, n + 1) <= sections_of(blocks).size
  claim sections_of(blocks)[offset_of(blocks, n)..offset_of(blocks, n + 1)] == blocks[n].section
}

pub proof fn records_are_in_place(blocks: [DataBlock], n: Int) {
  require 0 <= n < blocks.size

  spec first = records_before(blocks, n)
  claim records_before(blocks, n + 1) == first + blocks[n].records().size
  claim records_before(blocks, n + 1) <= all_records(blocks).size
  claim all_records(blocks)[first..records_before(blocks, n + 1)] == blocks[n].records()
}

// What `are_in_order` says of one block.
pub proof fn block_is_in_order(blocks: [DataBlock], n: Int) {
  require are_in_order(blocks), 0 <= n < blocks.size
  decreases blocks.size

  claim is_block(blocks[n].section)
  claim if n == 0 {
    blocks[n].separator.size == 0
  } else {
    is_shortest_separator(blocks[n - 1].last_key(), blocks[n].separator, blocks[n].first_key())
  }

  if n < blocks.size - 1 { block_is_in_order(blocks[..blocks.size - 1], n) }
}

// What `are_sealed` says of one block.
pub proof fn block_is_sealed(blocks: [DataBlock], algorithm: Algorithm, n: Int) {
  require are_sealed(blocks, algorithm), 0 <= n < blocks.size
  decreases blocks.size

  claim is_sealed(blocks[n].section, offset_of(blocks, n), algorithm)

  if n < blocks.size - 1 { block_is_sealed(blocks[..blocks.size - 1], algorithm, n) }
}

pub proof fn separators_rise(blocks: [DataBlock], n: Int) {
  require are_in_order(blocks), 0 < n < blocks.size

  claim blocks[n - 1].separator.less(blocks[n].separator)

  block_is_in_order(blocks, n - 1)
  block_is_in_order(blocks, n)
  block_layout.block_is_sorted(blocks[n - 1].section)
  record.keys_rise(blocks[n - 1].records(), 0, blocks[n - 1].records().size - 1)
}
