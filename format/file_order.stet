// Goes from what's true of neighboring blocks to what's true of a whole table. This file is only
// for the proofs.
import ./block_layout { block_is_sorted, start_of, stored_in }
import ./checksum
import ./file_layout {
  DataBlock, all_records, are_in_order, block_is_in_order, blocks_in, ends_are_known, is_table,
  offset_of, records_are_in_place, records_before,
}
import ./record { belongs_at, has_key_at, is_sorted }
import ./separator

pub proof fn table_is_sorted(blocks: [DataBlock]) {
  require are_in_order(blocks)
  decreases blocks.size

  claim is_sorted(all_records(blocks))

  if blocks.last() is some(last) {
    earlier = blocks[..blocks.size - 1]
    table_is_sorted(earlier)
    block_is_sorted(last.section)
  }
}

// A separator is the shortest one for the two records beside it.
pub proof fn separator_is_between(blocks: [DataBlock], n: Int) {
  require are_in_order(blocks), 0 < n < blocks.size

  spec records = all_records(blocks)
  spec first = records_before(blocks, n)
  claim 0 < first < records.size
  claim separator.is_shortest_separator(
    records[first - 1].key,
    blocks[n].separator,
    records[first].key,
  )

  block_is_in_order(blocks, n - 1)
  block_is_in_order(blocks, n)
  records_are_in_place(blocks, n - 1)
  records_are_in_place(blocks, n)
}

// Whether the separators on either side of block n enclose the key.
pub spec fn encloses(blocks: [DataBlock], n: Int, key: [u8]) -> Bool {
  0 <= n < blocks.size
    and (n == 0 or not key.less(blocks[n].separator))
    and (n == blocks.size - 1 or key.less(blocks[n + 1].separator))
}

// A key's place in that block is its place in the table.
pub proof fn one_block_decides(blocks: [DataBlock], n: Int, gap: Int, key: [u8]) {
  require are_in_order(blocks), encloses(blocks, n, key), belongs_at(blocks[n].records(), gap, key)

  spec records = all_records(blocks)
  spec at = records_before(blocks, n) + gap
  claim belongs_at(records, at, key)
  claim has_key_at(records, at, key) == has_key_at(blocks[n].records(), gap, key)
  claim if gap < blocks[n].records().size { records[at] == blocks[n].records()[gap] }

  records_are_in_place(blocks, n)
  if n > 0 { separator_is_between(blocks, n) }
  if n < blocks.size - 1 { separator_is_between(blocks, n + 1) }
}

// What a reader needs to know of a table as a whole.
pub proof fn table_is_sound(file: [u8]) {
  require is_table(file)

  claim are_in_order(blocks_in(file)) and is_sorted(file_layout.records_in(file))

  table_is_sorted(blocks_in(file))
}

// What a reader finds when it reads block n.
pub proof fn block_is_there(file: [u8], n: Int) {
  require is_table(file), 0 <= n < blocks_in(file).size

  spec blocks = blocks_in(file)
  spec algorithm = file_layout.version_of(file).algorithm
  claim offset_of(blocks, n) < offset_of(blocks, n + 1) <= file.size
  claim file[offset_of(blocks, n)..offset_of(blocks, n + 1)] == blocks[n].section
  claim block_layout.is_block(blocks[n].section)
  claim checksum.is_sealed(blocks[n].section, offset_of(blocks, n), algorithm)

  block_is_in_order(blocks, n)
  file_layout.block_is_sealed(blocks, algorithm, n)
}

// The keys that sort before a block's separator are exactly those of the blocks before it.
pub proof fn separator_splits_table(blocks: [DataBlock], n: Int) {
  require are_in_order(blocks), 0 <= n < blocks.size

  spec records = all_records(blocks)
  claim every i in 0..records.size {
    records[i].key.less(blocks[n].separator) == (i < records_before(blocks, n))
  }

  table_is_sorted(blocks)
  ends_are_known(blocks)
  if n == 0 { block_is_in_order(blocks, 0) } else { separator_is_between(blocks, n) }
  record.neighbors_decide(records, records_before(blocks, n), blocks[n].separator)
}

// Where in the file the first record at or after `key` starts, or else where the blocks end. It
// looks from block n on.
pub spec fn position_of(blocks: [DataBlock], key: [u8], n: Int) -> Int {
  opaque

  decreases blocks.size - n

  block = blocks.get(n) else return offset_of(blocks, blocks.size)
  found = block.records().find_where(record => not record.key.less(key))
    else return position_of(blocks, key, n + 1)
  offset_of(blocks, n) + start_of(stored_in(block.section), found)
}

// A key's position is in the block that encloses it, or at that block's end.
pub proof fn position_is_in_block(blocks: [DataBlock], key: [u8], n: Int, from_block: Int) {
  require are_in_order(blocks), encloses(blocks, n, key), 0 <= from_block <= n
  decreases n - from_block

  claim offset_of(blocks, n) <= position_of(blocks, key, from_block) <= offset_of(blocks, n + 1)

  records = blocks[from_block].records()
  block_is_in_order(blocks, from_block)
  if from_block < n {
    block_is_before_key(blocks, from_block, n, key)
    position_is_in_block(blocks, key, n, from_block + 1)
  } else if records.find_where(record => not record.key.less(key)) is some(found) {
    // A record starts inside its block.
    block_layout.gap_is_known(blocks[n].section, found)
  } else {
    unfold position_of(blocks, key, n + 1)
    if n + 1 < blocks.size { block_is_in_order(blocks, n + 1) }
  }
}

proof fn block_is_before_key(blocks: [DataBlock], earlier: Int, n: Int, key: [u8]) {
  require are_in_order(blocks), 0 <= earlier < n < blocks.size, not key.less(blocks[n].separator)
  decreases n

  claim every record in blocks[earlier].records() { record.key.less(key) }

  if earlier + 1 < n {
    file_layout.separators_rise(blocks, n)
    block_is_before_key(blocks, earlier, n - 1, key)
  } else {
    block_is_in_order(blocks, earlier)
    block_is_in_order(blocks, n)
  }
}
