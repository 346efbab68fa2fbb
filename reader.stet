part of sstable

import ./format/block { Block }
import ./format/checksum { checksum_in, checksum_size, is_sealed }
import ./format/directory { Directory }
import ./format/file_layout { DataBlock, is_within, records_before }
import ./format/file_order {
  block_is_there, one_block_decides, position_is_in_block, position_of, table_is_sound,
}
import ./format/footer { Footer, footer_size, read_footer }
import ./format/read_error
import ./format/record { record_is_at_gap, record_of, value_of }

// Why a table's bytes were refused: `:not_a_table` if they don't end as a table does, as when one
// was cut short, `:damaged(offset)` with the start of the section that's wrong, or
// `:too_large(offset)` with the start of one that's over the limit that `Table.open` was given.
pub type ReadError = read_error.ReadError

// An open table. It holds only the directory in memory, and reading it never changes it.
pub type Table<S: Source + Owned> { source: S, directory: Directory }

internal spec fn Table.file(self) -> [u8] { @source.known_bytes() else [] }

// Whether its bytes are known to be laid out as a writer's are, and it has their directory.
internal spec fn Table.is_sound(self) -> Bool {
  @source.known_bytes() is some(file)
    and is_table(file)
    and @directory.lists(blocks_in(file))
    and @directory.version == version_of(file)
}

internal spec fn Table.blocks(self) -> [DataBlock] { blocks_in(@file()) }
internal spec fn Table.records(self) -> [Record] { records_in(@file()) }

// The separator that its directory has on the left of a block.
internal spec fn Table.separator(self, block: Int) -> [u8] {
  if 0 <= block < @directory.block_count() { @directory.separator(block) } else { [] }
}

// The checksum that its directory has for a block, if it has one.
internal spec fn Table.checksum(self, block: Int) -> u32? {
  if 0 <= block < @directory.block_count() { @directory.checksum(block) } else { none }
}

// Reads the footer and the directory. A damaged data block is only noticed when it's read.
//
// `limit` is the most bytes that the directory and each data block may have in the file, checksum
// included. Give one for a file that you don't trust, since each of those is read whole. README.md
// says how much memory it allows.
pub fn Table.open(take source: S, limit: Size? = none) -> Table<S> fails ReadError | S.Failure {
  spec file = (old source).known_bytes() else []
  claim if is_table(file) {
    if is_within(file, limit) {
      succeeds and result.is_sound() and result.file() == file
    } else {
      fails ReadError.too_large(_)
    }
  }

  claim if succeeds and limit is some(most) {
    every n in 0..result.directory.block_count() {
      result.directory.size_of_blocks(n, n + 1) <= most
    }
  }

  size = source.size()
  footer_offset = Size.of(size - footer_size) else fail ReadError.not_a_table

  var section = List<u8>()
  read_section(source, footer_offset, size, edit section)
  Footer { version, directory_offset } = read_footer(section, footer_offset)
  if limit is some(most) and footer_offset - directory_offset > most {
    fail ReadError.too_large(directory_offset)
  }

  read_section(source, directory_offset, footer_offset, edit section)
  directory = Directory.decode(section, directory_offset, version, proof_only(blocks_in(file)))
  proof if is_table(file) {
    blocks = blocks_in(file)
    prove every n in 0..blocks.size {
      directory.size_of_blocks(n, n + 1) == blocks[n].section.size
    } by {
      file_layout.section_is_in_place(blocks, n)
    }
  }

  if limit is some(most) and directory.first_block_over(most) is some(number) {
    fail ReadError.too_large(directory.offset(number))
  }

  Table { source, directory }
}

// Returns a key's value, or none if the table doesn't have the key or has its deletion. It reads at
// most one block.
pub fn Table.get(self, key: [u8]) -> List<u8>? fails ReadError | S.Failure {
  claim if @is_sound() { succeeds and result == value_of(@records(), key) }

  :value(value) = @look_up(key) else return none
  value
}

// What a table has for a key.
type Found = no_record | deletion | value(List<u8>)

fn Table.look_up(self, key: [u8]) -> Found fails ReadError | S.Failure {
  claim if @is_sound() {
    succeeds and match result {
      :no_record => record_of(@records(), key) is none
      :deletion => record_of(@records(), key) is some(found) and found.is_deletion
      :value(value) => value_of(@records(), key) == value
    }
  }

  number = @directory.block_for(key) else return :no_record
  var buffer = List<u8>()
  block = @read_block(number, edit buffer)

  place = block.find(key)
  proof if @is_sound() {
    gap = block.gap_at(place.position)
    table_is_sound(@file())
    one_block_decides(@blocks(), number, gap, key)
    record_is_at_gap(@records(), records_before(@blocks(), number) + gap, key)
  }

  if not place.is_exact { return :no_record }
  entry = block.entry_at(place.position)
  if block.is_deletion(entry) { :deletion } else { :value(copy block.value(entry)) }
}

// Whether these are the offset and the size of one of the directory's blocks.
internal spec fn Table.is_block(self, at: Int, size: Int) -> Bool {
  any n in 0..@directory.block_count() {
    at == @directory.offset(n) and at + size == @directory.offset(n + 1)
  }
}

// Whether the directory has a block at this offset, and any checksum for it is the section's.
internal spec fn Table.vouches_for(self, section: [u8], at: Int) -> Bool {
  any n in 0..@directory.block_count() {
    at == @directory.offset(n)
      and if @checksum(n) is some(listed) { listed == checksum_in(section) }
  }
}

// Reads a block into `buffer`, which the block then takes. It's refused unless it ends with any
// checksum that the directory lists for it, and its bytes match the checksum that it ends with.
inline fn Table.read_block(self, number: Size, edit buffer: List<u8>) -> Block {
  require number < @directory.block_count()

  claim if succeeds { @vouches_for(result.bytes, @directory.offset(number)) }
  claim if @is_sound() {
    succeeds
      and result.bytes == @blocks()[number].section
      and result.is_sound()
      and is_sealed(result.bytes, @directory.offset(number), @directory.version.algorithm)
  }

  proof if @is_sound() { block_is_there(@file(), number) }

  // These are fetched together, so that their cache misses overlap.
  (offset, listed) = (@directory.offset(number), @directory.checksum(number))
  read_section(@source, offset, @directory.offset(number + 1), edit buffer)
  if listed is not none and buffer.le32(buffer.size - checksum_size) != listed {
    fail ReadError.damaged(offset)
  }

  Block.decode(edit buffer, offset, @directory.version.algorithm)
}

// Bounds on a number of bytes.
pub data Estimate { at_least: Size, at_most: Size }

// A single figure, which is wrong by at most half the distance between the bounds.
pub fn Estimate.midpoint(self) -> Size { (@at_least + @at_most) / 2 }

// The file's bytes from the first record at or after `low` to the first at or after `high`.
spec fn Table.distance(self, low: [u8], high: [u8]) -> Int {
  if not low.less(high) { return 0 }
  max(position_of(@blocks(), high, 0) - position_of(@blocks(), low, 0), 0)
}

// Estimates how many of the file's bytes hold the keys from `low` up to, but not including, `high`.
// It reads nothing, so the bounds differ by the blocks that the two keys fall in.
pub fn Table.bytes_between(self, low: [u8], high: [u8]) -> Estimate {
  claim if @is_sound() { result.at_least <= @distance(low, high) <= result.at_most }

  // The bounds differ by no more than the two blocks that the keys fall in.
  claim if @directory.block_for(low) is some(first) and @directory.block_for(high) is some(last) {
    result.at_most - result.at_least
      <= @directory.size_of_blocks(first, first + 1) + @directory.size_of_blocks(last, last + 1)
  }

  none_between = Estimate { at_least: 0, at_most: 0 }
  if high <= low { return none_between }
  first = @directory.block_for(low) else return none_between
  last = @directory.block_for(high) else return none_between

  proof if @is_sound() {
    position_is_in_block(@blocks(), low, first, 0)
    position_is_in_block(@blocks(), high, last, 0)
  }

  Estimate {
    at_least: @directory.size_of_blocks(first + 1, last),
    at_most: @directory.size_of_blocks(first, last + 1),
  }
}
