import sstable { Estimate, InMemory, Table, Writer }
import ./helpers/plain { StoredBlock }
import ./helpers/samples { Sample, in_each_version }
import ./helpers/watched { Drive, FakeDrive, open_watched }

with Drive = FakeDrive {}

// Where the first record at or after a key is in the file, or else where the blocks end.
fn position_of(key: [u8], blocks: [StoredBlock]) -> Int {
  for block in blocks {
    if block.records.first_where(stored => stored.record.key >= key) is some(found) {
      return block.offset + found.offset
    }
  }

  blocks.sum(block => block.size)
}

test "the true distance is within the bounds" (sample: Sample, others: List<u16>) {
  blocks = plain.decode(sample.file())
  largest = blocks.map(block => block.size).max() else 0
  opened = open_watched(sample.file())
  Drive.reads.clear()

  keys = others.first_items(4).map(number => sample.key(number))
    + blocks.first_items(4).map(block => block.separator)
    + sample.records().last_items(4).map(record => record.key)
  for low in keys {
    for high in keys {
      estimate = opened.bytes_between(low, high)
      distance = max(position_of(high, blocks) - position_of(low, blocks), 0)
      expect estimate.at_least <= distance <= estimate.at_most
      expect estimate.at_most - estimate.at_least <= 2 * largest
      expect (estimate.midpoint() - distance).abs() <= largest
    }
  }

  expect Drive.reads.is_empty()
}

test "estimates, worked by hand" {
  // Each record fills a block of 100 bytes.
  var writer = Writer(block_size: 100)
  for key in ["a", "b", "c", "d", "e"] { writer.add(key, "v".repeat(84)) }
  opened = Table.open(InMemory { bytes: in_each_version(writer.finish()) })

  expect opened.bytes_between("", "z") == Estimate { at_least: 300, at_most: 500 }
  expect opened.bytes_between("bb", "dd") == Estimate { at_least: 100, at_most: 300 }
  expect opened.bytes_between("b", "bb") == Estimate { at_least: 0, at_most: 100 }
  expect opened.bytes_between("d", each("b", "d")) == Estimate { at_least: 0, at_most: 0 }
}
