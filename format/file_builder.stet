// Puts a file together: each block as it's finished, and at last the directory and the footer.
import ./block_builder { BlockBuilder }
import ./block_layout { records_of }
import ./checksum { seal }
import ./directory { put_entry }
import ./file_layout {
  DataBlock, are_in_order, are_sealed, blocks_in, entries_of, is_table, sections_of, separates,
  version_of,
}
import ./footer { put_footer }
import ./version { Version }

pub type FileBuilder {
  pub readonly version: Version,
  pub readonly blocks_end: Size = 0,
  directory: List<u8> = [],
  pub readonly ready: List<u8> = [],  // finished blocks that haven't been handed over
  pub readonly handed_over: ProofOnly<List<u8>> = proof_only([]),
  pub readonly blocks: ProofOnly<List<DataBlock>> = proof_only([]),
}
  claim are_in_order(@blocks) and are_sealed(@blocks, @version.algorithm)
  claim @directory == entries_of(@blocks, @version)
  claim @handed_over + @ready == sections_of(@blocks) and @blocks_end == sections_of(@blocks).size

pub fn FileBuilder.new(version: Version) -> FileBuilder {
  claim result.blocks.size == 0 and result.version == version

  FileBuilder { version }
}

// Finishes a block, which leaves its builder empty. The separator is the one on its left.
pub fn FileBuilder.add(edit self, separator: [u8], edit block: BlockBuilder) {
  proved require block.stored.size > 0 and separates(@blocks, separator, block.stored[0].key)

  spec count = old @blocks.size
  claim block.is_empty() and block.block_size == old block.block_size
  claim @blocks_end == old @blocks_end + (old block).size() and @handed_over == old @handed_over
  claim @blocks.size == count + 1 and @blocks[..count] == old @blocks
  claim @blocks[count].records() == records_of(old block.stored)
  claim @blocks[count].fits(block.block_size) and @version == old @version

  start = @ready.size
  block.finish(edit @ready, @blocks_end, @version.algorithm)
  size = @ready.size - start
  put_entry(edit @directory, size, @ready.last_items(@version.listed_size()), separator)
  @blocks_end += size

  spec added = DataBlock { separator, section: @ready[start..] }
  prove @directory == old @directory + added.entry(@version)
  @blocks = proof_only(@blocks + [added])
}

// Passes the finished blocks to `write`, if there are any, and forgets them unless that fails.
pub fn FileBuilder.drain<E>(edit self, write: fn([u8]) fails E) fails E {
  if @ready.is_empty() { return }
  write(@ready)
  @handed_over = proof_only(@handed_over + @ready)
  @ready.clear()
}

// Returns the rest of the file.
pub fn FileBuilder.finish(take self) -> List<u8> {
  claim is_table(@handed_over + result) and blocks_in(@handed_over + result) == @blocks
  claim version_of(@handed_over + result) == @version

  spec (before, blocks) = (@handed_over, @blocks)
  FileBuilder { version, blocks_end: directory_offset, directory: entries, ready, .. } = take self
  var out = take ready
  start = out.size
  out.extend(entries)
  seal(edit out, start, directory_offset, version.algorithm)
  put_footer(edit out, version, directory_offset, directory_offset + out.size - start)
  proof file_layout.blocks_read_back(before + out, blocks)
  out
}
