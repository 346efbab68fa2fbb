// Guards README.md's limits on memory, with the forged tables that take the most for their size.
// A list that doubles has room for up to twice its items, and three times while it moves. These
// tests count all that's asked for, even if it's freed, which is up to four times.
import sim
import sstable { InMemory, Stack, Table, Writer }
import ./helpers/compacting { is_before }
import ./helpers/plain { Version, add_section, varint_of }
import ./helpers/samples { in_each_version }

// A table of one block, and then `empty_count` more that have no bytes at all.
fn table_around(block: [u8], empty_count: Int) -> List<u8> {
  version = each(Version.all)
  listed_size = version.listed_size
  var file = List<u8>()
  add_section(edit file, block, version)
  (size, checksum) = (file.size, file.last_items(listed_size).list())

  var entries = varint_of(size) + varint_of(listed_size) + checksum
  for n in 0..empty_count { entries += [0, u8(listed_size + 1)] + checksum + [u8(n)] }
  add_section(edit file, entries, version)
  add_section(edit file, u64(size).le_bytes(), :first)
  file.extend(version.magic)
  file
}

// An entry of 3 bytes takes an offset, a bound and a byte of separator, in lists that double, and
// a rank. With the section itself, that's 45 bytes held, and 79 asked for.
test "opening takes memory in proportion to the limit, however many blocks are listed" {
  var file = table_around([], each(127, 128, 255, 256))
  limit = file.size - 4 - 20
  asked = sim.bytes_allocated(() => { _ = Table.open(InMemory { bytes: file.take() }, limit) })
  expect asked <= 27 * limit
}

// A record of 3 bytes takes a step of 48, in a list that doubles. With the block itself, that's
// 147 bytes held, and 195 asked for. README.md's figure adds twice the limit for each of a cursor's
// five lists of bytes to the steps, since other blocks may have grown them.
test "a step back takes memory in proportion to the limit, however many records a block has" {
  count = each(4096, 4097, 65_537)
  limit = 3 * count + 12
  block = List.filled(3 * count + 4, u8(0)) + [1, 0, 0, 0]
  opened = Table.open(InMemory { bytes: table_around(block, 0) }, limit)

  var cursor = opened.cursor(), steps = 0
  cursor.seek_to_end()
  asked = sim.bytes_allocated(() => while cursor.previous() { steps += 1 })
  expect steps == count and asked <= 65 * limit
}

test "a get takes just its block and its value" {
  var writer = Writer()
  writer.add("", List.filled(100_000, u8(0)))
  limit = 100_017
  opened = Table.open(InMemory { bytes: in_each_version(writer.finish()) }, limit)
  expect sim.bytes_allocated(() => { _ = opened.get("") }) <= 2 * limit
}

// README.md's figure has 58 in place of 65, for the reason above.
test "a stack's cursor takes what its tables' cursors do, and little more" {
  (count, table_count) = (each(1, 4097), each(1, 65))
  limit = 3 * count + 12
  block = List.filled(3 * count + 4, u8(0)) + [1, 0, 0, 0]
  opened = Table.open(InMemory { bytes: table_around(block, 0) }, limit)
  stack = Stack<InMemory>(List.filled_by(table_count, _ => opened))

  asked = sim.bytes_allocated(() => {
    var cursor = stack.cursor()
    cursor.seek_to_end()
    while cursor.previous() {}
  })

  expect asked <= table_count * (65 * limit + 1024)
}

// Each input has 4 MB. What's asked for is a few blocks, and the new table's directory.
test "a compaction streams, and copies no table or value" {
  value = List.filled(1000, u8('v'))
  tables = List.filled_by(2, position => {
    var writer = Writer()
    for n in 0..4000 { writer.add((2 * n + position).zero_pad(4), value) }
    Table.open(InMemory { bytes: writer.finish() })
  })

  var size = 0
  asked = sim.bytes_allocated(() => {
    var compaction = Stack.of(tables).compaction()
    while compaction.next_table() {
      compaction.write_table(bytes => { size += bytes.size })
    }
  })

  expect size > 8_000_000 and asked < 200_000
}

test "a compaction keeps nothing of the expired values that it passes" {
  set_time_limit(120s)
  var writer = Writer()
  for n in 0..1_000_000 { writer.add("key{n.zero_pad(7)}", "10") }
  writer.add("z", "30")
  tables = [Table.open(InMemory { bytes: writer.finish() })]

  var size = 0
  asked = sim.bytes_allocated(() => {
    var compaction =
      Stack.of(tables).compaction(older_tables_remain: false, is_expired: is_before(_, _, "25"))
    while compaction.next_table() {
      compaction.write_table(bytes => { size += bytes.size })
    }
  })

  expect size == 48 and asked < 5 * 4096
}
