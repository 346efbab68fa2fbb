import codec
import sstable { OutOfOrder, Writer }
import ./helpers/plain
import ./helpers/samples { Sample, put }
import ./helpers/watched { Full }

test "a file holds the records that were added" (sample: Sample) {
  records =
    plain.decode(sample.written()).flat_map(block => block.records.map(stored => stored.record))
  expect records == sample.records()
}

test "each separator separates, and no shorter one would" (sample: Sample) {
  blocks = plain.decode(sample.written())
  for n in 1..blocks.size {
    separator = blocks[n].separator
    left = blocks[..n].flat_map(block => block.records.map(stored => stored.record.key))
    right = blocks[n..].flat_map(block => block.records.map(stored => stored.record.key))
    expect left.all(key => key < separator) and right.all(key => separator <= key)

    // Of the strings of at most some size that are no later than a key, its prefix is the latest.
    expect right[0][..separator.size - 1] <= left[left.size - 1]
  }
}

test "a key leaves out all that it shares, except at a restart" (sample: Sample) {
  for block in plain.decode(sample.written()) {
    expect block.size <= sample.max_block_size() or block.records.size == 1
    for n, stored in block.records {
      expect stored.is_restart == (n % sample.interval() == 0)
      before = if stored.is_restart { [] } else { block.records[n - 1].record.key[..] }
      expect stored.shared == before.common_prefix(stored.record.key).size
    }
  }
}

test "long shared prefixes and long restart intervals are kept in full" {
  prefix = "k".repeat(2000)
  var writer = Writer(block_size: 1 << 20, restart_interval: 1000)
  for n in 0..1001 { writer.add(prefix + n.zero_pad(4), "") }

  [block] = plain.decode(writer.finish()) else never
  expect block.records.count(stored => stored.is_restart) == 2 and block.records[1000].is_restart
  expect block.records[1..1000].all(stored => stored.shared > prefix.size)
}

test "draining gives the same bytes, even if a write fails" (sample: Sample, refusals: u64) {
  var writer = Writer(sample.max_block_size(), sample.interval()), file = List<u8>()
  for n, record in sample.records() {
    put(edit writer, record)
    writer.drain(bytes => {
      if ((refusals >> (n % 64)) & 1) == 1 { fail Full {} }
      file.extend(bytes)
    }) catch _ {}
  }

  expect file + writer.finish() == sample.written()
}

test "draining hands over each block as soon as the next one begins" (sample: Sample) {
  var writer = Writer(sample.max_block_size(), sample.interval()), handed_over = 0
  for block in plain.decode(sample.written()) {
    for stored in block.records {
      put(edit writer, stored.record)
      writer.drain(bytes => {
        expect not bytes.is_empty()
        handed_over += bytes.size
      })

      expect handed_over == block.offset
    }
  }

  expect handed_over + writer.finish().size == sample.written().size
}

test "bytes that couldn't be written are offered again" {
  var writer = Writer(block_size: 1), offers = List<List<u8>>()
  for key in ["a", "b"] { writer.add(key, key) }
  writer.drain(bytes => {
    offers.push(bytes)
    fail Full {}
  }) catch _ {}

  for _ in 0..2 { writer.drain(bytes => offers.push(bytes)) }
  expect offers.size == 2 and offers[0].size == 17 and offers[1] == offers[0]
}

test "by default a block is filled to 4096 bytes, with a restart at every 16th key" {
  var by_default = Writer(), spelled_out = Writer(block_size: 4096, restart_interval: 16)
  for n in 0..3000 {
    by_default.add(n.zero_pad(4), "")
    spelled_out.add(n.zero_pad(4), "")
  }

  file = by_default.finish()
  expect file == spelled_out.finish() and 4080 < plain.decode(file)[0].size <= 4096
}

test "a key that's out of order is refused, and changes nothing" {
  var writer = Writer(each(1, 4096))
  writer.add("", "first")
  expect writer.add("", "again") fails OutOfOrder {}
  writer.add("cat", "second")
  expect writer.add(each("", "ca", "cas", "cat", "bzzz"), "late") fails OutOfOrder {}
  writer.add("cats", "third")

  records = plain.decode(writer.finish()).flat_map(block => block.records)
  expect records.map(stored => stored.record.value.utf8_lossy()) == ["first", "second", "third"]
}

// Files outlive the code that wrote them, so these bytes must never change. The checksums were
// worked out by another program.
test "a whole file, byte for byte" {
  var writer = Writer(block_size: 24)
  writer.add("car", "1")
  writer.add("cart", "2")
  writer.add("cattle", "3")

  sections = [
    "000301636172310301017432000000000100000052e91cff",  // car, cart
    "000601636174746c65330000000001000000adabb816",      // cattle
    "180452e91cff1607adabb8166361741dace19a",            // the directory, with the separator "cat"
    "2e00000000000000ff1d4a237878686173687634",          // the footer
  ]

  expect codec.hex(writer.finish()) == sections.join("")
}

test "a table of no records, byte for byte" {
  expect codec.hex(Writer().finish()) == "99e9d851" + "0000000000000000e73035ad7878686173687634"
}
