import crc
import sim
import sstable { InMemory, Source, Table, Writer }
import ./helpers/plain
import ./helpers/samples { Sample, check_cars, in_each_version, old_cars }
import ./helpers/watched { Drive, FakeDrive, Read, open_watched }

with Drive = FakeDrive {}

test "a table opens unless a section is over the limit, and the directory is blamed first" (
  sample: Sample,
) {
  file = sample.file()
  blocks = plain.decode(file)
  (directory, footer) = (blocks.sum(block => block.size), file.size - 20)
  sections = [(directory, footer - directory)] + blocks.map(block => (block.offset, block.size))

  for limit in sections.flat_map(((_, size)) => [size - 1, size]) {
    Drive.reads.clear()
    if sections.first_where(((_, size)) => size > limit) is some((offset, _)) {
      expect open_watched(file, limit) fails :too_large(offset)
      expect Drive.reads.all(read => read.at >= directory)
    } else {
      opened = open_watched(file, limit)
      for record in sample.records() { expect opened.get(record.key) == record.answer() }
    }

    expect Drive.reads.all(read => read.at == footer or read.size <= limit)
  }
}

test "a limit applies to a table that an earlier release wrote" {
  check_cars(open_watched(old_cars(), 24))
  expect open_watched(old_cars(), each(23, 11)) fails :too_large(0)

  Drive.reads.clear()
  expect open_watched(old_cars(), each(10, 0)) fails :too_large(46)
  expect Drive.spans() == [(57, 20)]
}

test "the first block that's over the limit is blamed, and no block is read" {
  records = [("a", "1".repeat(1)), ("b", "2".repeat(100)), ("c", "3".repeat(120))]
  var writer = Writer(block_size: 1)
  for (key, value) in records { writer.add(key, value) }
  file = in_each_version(writer.finish())

  expect open_watched(file, each(135, 116)) fails :too_large(133)
  expect open_watched(file, 115) fails :too_large(17)
  opened = open_watched(file, 136)
  expect Drive.reads.all(read => read.at >= 17 + 116 + 136)
  for (key, value) in records { expect opened.get(key)?.utf8_lossy() == value }
}

test "damage to the footer, or to a directory within the limit, is still reported" {
  var file = old_cars()
  file[each(46..57)] ^= 1
  expect open_watched(file, 11) fails :damaged(46)
  expect open_watched(file, 10) fails :too_large(46)

  file[57] ^= 1
  expect open_watched(file, 0) fails :damaged(57)
  expect open_watched(file[..76], 0) fails :not_a_table
}

test "a directory that goes wrong after a block that's over the limit is damaged" {
  var file = List.filled(100, u8(0))
  plain.add_section(edit file, [50, 0, 49, 1, 'a'], :first)
  plain.add_section(edit file, u64(100).le_bytes(), :first)
  file.extend("SBTABLE1")
  expect open_watched(file, 20) fails :damaged(100)
}

const hole_size = 2_000_000_000 - 20

// Zeros, and then a footer.
type Sparse { footer: List<u8> }

Sparse is Source {
  fn size(self) -> Size { hole_size + @footer.size }

  fn read_at(self, at: Size, edit into: [u8]) -> Size {
    _ = Drive.allow(Read { position: 0, at, size: into.size })
    zeros = (hole_size - at).clamp(0, into.size)
    into[..zeros].fill(0)
    zeros + InMemory { bytes: @footer }.read_at(max(at - hole_size, 0), edit into[zeros..])
  }
}

test "a forged directory of 2 GB isn't read or given room" {
  var footer = List.filled(8, u8(0))
  footer.put_le32(crc.crc32c(hole_size, footer))
  footer.extend(each("SBTABLE1", "sbtable2", "xxhashv4"))

  allocated = sim.bytes_allocated(() => {
    expect Table.open(Sparse { footer }, limit: 1_048_576) fails :too_large(0)
  })

  expect Drive.spans() == [(hole_size, 20)] and allocated < 10_000
}
