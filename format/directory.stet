// The directory says where each data block is, and which keys it may hold:
//
//     directory = entry…  checksum: u32
//     entry     = block_size: varint  label_size: varint  label
//     label     = block_checksum: u32  separator
//
// Blocks follow each other from the start of the file. An entry's separator is the one on its
// block's left, so a block holds the keys from its own separator up to the next. The first block
// has no neighbor there, and its separator is empty.
//
// In the first version, a label is just the separator. So the first label has 0 bytes in that
// version and 4 in the later ones, and neither kind of directory opens under the other's footer.
must only panic explicitly

import leb128
import ./checksum { checksum_in, checksum_size, is_sealed, unseal }
import ./file_layout {
  DataBlock, are_in_order, entries_of, is_directory_of, offset_of, sections_of,
}
import ./rank { lower_rank_sorts_first, rank, rank_of }
import ./read_error { ReadError }
import ./version { Version }

// Appends a block's entry. The directory is finished by sealing it.
pub fn put_entry(edit out: List<u8>, block_size: Size, checksum: [u8], separator: [u8]) {
  spec label = checksum + separator
  claim out == old out + leb128.encoding(block_size) + leb128.encoding(label.size) + label

  leb128.put(edit out, u64(block_size))
  leb128.put(edit out, u64(checksum.size + separator.size))
  out.extend(checksum)
  out.extend(separator)
}

// Block n is the file's bytes from `offsets[n]` to `offsets[n + 1]`, and its separator is the same
// part of `separators` by `bounds`. A search compares `ranks`, and only looks at a separator to
// break a tie.
pub type Directory {
  pub readonly version: Version,
  offsets: List<Size>,
  checksums: List<u32>,
  bounds: List<Size>,
  separators: List<u8>,
  prefix: List<u8>,  // what all the separators begin with, apart from the first block's
  ranks: List<u64>,
}
  claim @offsets.size >= 1 and @bounds.size == @offsets.size
  claim every n in 0..@offsets.size {
    every earlier in 0..n { @offsets[earlier] <= @offsets[n] }
  }
  claim every n in 1..@bounds.size { @bounds[n - 1] <= @bounds[n] <= @separators.size }
  claim @checksums.size == if @version.lists_checksums { @offsets.size - 1 } else { 0 }
  claim @ranks.size == @offsets.size - 1
  claim every n in 0..@ranks.size {
    @ranks[n] == rank_of(@separators[@bounds[n]..@bounds[n + 1]], @prefix)
  }

// Whether it has the offsets and the separators of these blocks, and any checksums are theirs.
pub spec fn Directory.lists(self, blocks: [DataBlock]) -> Bool {
  @block_count() == blocks.size
    and (every n in 0..=blocks.size { @offsets[n] == offset_of(blocks, n) })
    and (every n in 0..blocks.size {
      @separators[@bounds[n]..@bounds[n + 1]] == blocks[n].separator
    })
    and (every n in 0..@checksums.size { @checksums[n] == checksum_in(blocks[n].section) })
}

// Reads the directory at `offset` in the file, which is where the blocks end. If it was written for
// `blocks`, it's proved to list them.
pub fn Directory.decode(
  section: [u8],
  offset: Size,
  version: Version,
  blocks: ProofOnly<List<DataBlock>>,
) -> Directory fails ReadError {
  spec is_theirs = are_in_order(blocks)
    and is_directory_of(section, blocks, version)
    and offset == sections_of(blocks).size
  claim if is_theirs { succeeds and result.lists(blocks) }
  claim if succeeds {
    is_sealed(section, offset, version.algorithm) and result.version == version
  }

  // The blocks start at 0, and end where the directory starts.
  proof file_layout.ends_are_known(blocks)
  contents = unseal(section, offset, version.algorithm)
  var offsets: List<Size> = [0], bounds: List<Size> = [0], separators = List<u8>()
  var checksums = List<u32>()
  var at = 0, blocks_end: Size = 0, before = contents[..0]
  while at < contents.size {
    invariant every n in 1..bounds.size { bounds[n - 1] <= bounds[n] <= separators.size }
    invariant offsets.size >= 1
      and bounds.size == offsets.size
      and bounds[bounds.size - 1] == separators.size
      and 0 <= at <= contents.size
    invariant checksums.size == if version.lists_checksums { offsets.size - 1 } else { 0 }

    // The first `done` blocks are listed, and the entries of the others are left.
    spec done = offsets.size - 1

    invariant if is_theirs {
      done <= blocks.size and contents[at..] == entries_of(blocks[done..], version)
    }

    invariant if is_theirs {
      blocks_end == offset_of(blocks, done) and (done == 0 or before == blocks[done - 1].separator)
    }

    invariant if is_theirs {
      every n in 0..=done { offsets[n] == offset_of(blocks, n) }
    }

    invariant if is_theirs {
      every n in 0..done { separators[bounds[n]..bounds[n + 1]] == blocks[n].separator }
    }

    invariant if is_theirs {
      every n in 0..checksums.size { checksums[n] == checksum_in(blocks[n].section) }
    }

    proof if is_theirs {
      file_layout.section_is_in_place(blocks, done)
      file_layout.block_is_in_order(blocks, done)
      if done > 0 { file_layout.separators_rise(blocks, done) }
      file_layout.entry_reads_back(blocks, version, done)
    }

    block_size = leb128.read(contents, edit at) else fail :damaged(offset)
    label_size = leb128.read(contents, edit at) else fail :damaged(offset)
    if block_size > u64(offset - blocks_end) or label_size > u64(contents.size - at) {
      fail :damaged(offset)
    }

    label = contents[at..at + Int(label_size)]
    if label.size < version.listed_size() { fail :damaged(offset) }

    separator = label[version.listed_size()..]
    is_in_order = if offsets.size == 1 { separator.is_empty() } else { before < separator }
    if not is_in_order { fail :damaged(offset) }

    at += label.size
    blocks_end += Int(block_size)
    before = separator
    offsets.push(blocks_end)
    if version.lists_checksums { checksums.push(label.load_le32(0)) }
    separators.extend(separator)
    bounds.push(separators.size)
  }

  proof if is_theirs and offsets.size - 1 < blocks.size {
    file_layout.entry_reads_back(blocks, version, offsets.size - 1)
  }

  if blocks_end != offset { fail :damaged(offset) }

  // They're sorted, so what the first and the last begin with, they all do.
  prefix = if bounds.size > 2 { before.common_prefix(separators[bounds[1]..bounds[2]]) } else { [] }
  ranks = List.filled_by(bounds.size - 1, n => rank(separators[bounds[n]..bounds[n + 1]], prefix))
  Directory { version, offsets, checksums, bounds, separators, prefix, ranks }
}

pub fn Directory.block_count(self) -> Size { @offsets.size - 1 }

// Where a block starts in the file. For `block_count`, it's where the last one ends.
pub fn Directory.offset(self, block: Size) -> Size {
  require block <= @block_count()

  @offsets[block]
}

// The bytes in the blocks `first..end`, which is an empty range unless `end` is the greater.
pub fn Directory.size_of_blocks(self, first: Size, end: Size) -> Size {
  require end <= @block_count()

  if first < end { @offsets[end] - @offsets[first] } else { 0 }
}

// Returns the first block that has more than `limit` bytes.
pub fn Directory.first_block_over(self, limit: Size) -> Size? {
  claim if result is some(block) {
    block < @block_count() and @size_of_blocks(block, block + 1) > limit
  }

  claim every n in 0..(result else @block_count()) { @size_of_blocks(n, n + 1) <= limit }

  for block in 0..@block_count() {
    if @size_of_blocks(block, block + 1) > limit { return block }
  }

  none
}

pub fn Directory.separator(self, block: Size) -> [u8] {
  require block < @block_count()

  @separators[@bounds[block]..@bounds[block + 1]]
}

// The checksum that a block was written with, or none if this version doesn't list it.
pub fn Directory.checksum(self, block: Size) -> u32? {
  require block < @block_count()

  if @version.lists_checksums { @checksums[block] } else { none }
}

// Returns the only block that can hold `key`, or none if there are no blocks.
pub fn Directory.block_for(self, key: [u8]) -> Size? {
  claim (result is none) == (@block_count() == 0)
  claim if result is some(block) {
    block < @block_count()
      and (block == 0 or @separator(block) <= key)
      and (block == @block_count() - 1 or key < @separator(block + 1))
  }

  if @block_count() == 0 { return none }

  // The block is one of the `count` that begin at `low`.
  key_rank = rank(key, @prefix)
  var low: Size = 0, count = @block_count()
  while count > 1 {
    invariant count >= 1 and low + count <= @block_count()

    // The separators on either side of those blocks enclose the key.
    invariant low == 0 or @separator(low) <= key
    invariant low + count == @block_count() or key < @separator(low + count)

    half = count / 2
    middle = low + half
    @ranks.prefetch(low + half / 2)
    @ranks.prefetch(middle + half / 2)

    proof lower_rank_sorts_first(@separator(middle), key, @prefix)
    proof lower_rank_sorts_first(key, @separator(middle), @prefix)
    var is_later = @ranks[middle] < key_rank
    if @ranks[middle] == key_rank { is_later = @separator(middle) <= key }

    // This is arithmetic, since a branch here would be mispredicted half the time.
    low += half * Int(is_later)
    count = half + (count & Int(is_later))
  }

  low
}
