// Tables in the first three versions of the format, which users no longer write.
import sstable { InMemory, Stack, Table, Writer }
import ./helpers/plain
import ./helpers/samples { check_cars, file_of, from_hex, old_cars, records_of }

test "a table that an earlier release wrote still reads" {
  check_cars(Table.open(InMemory { bytes: old_cars() }))
}

test "the tests' tables in the first version are those that an earlier release wrote" {
  var writer = Writer(block_size: 24)
  for n, key in ["car", "cart", "cattle"] { writer.add(key, "{n + 1}") }
  expect plain.in_version(writer.finish(), :first) == old_cars()
}

test "a second-version table from an earlier release still reads, and matches the tests' own" {
  file = from_hex([
    "0003016361723103010174320000000001000000c2f1b0fa",  // car, cart
    "000601636174746c65330000000001000000ce6bebda",      // cattle
    "1804c2f1b0fa1607ce6bebda636174b5446195",            // the directory, with the separator "cat"
    "2e00000000000000ff1d4a2373627461626c6532",          // the footer
  ])

  check_cars(Table.open(InMemory { bytes: file }))
  expect plain.in_version(old_cars(), :second) == file
}

test "tables in the second and third versions are compacted into the fourth" {
  second = from_hex([
    "00010161310001006200010163330000000001000000c8143f35",
    "1a04c8143f3547ab74f4",
    "1a000000000000005ea200f473627461626c6532",
  ])

  third = from_hex([
    "000101613100018000620001006300000000010000008fa1dcdb",
    "1a048fa1dcdb88eb7c67",
    "1a000000000000005ea200f444454c4554455333",
  ])

  expect plain.in_version(file_of(records_of("a=1 -b c=")), :third) == third
  tables = [second, third].map(bytes => Table.open(InMemory { bytes }))
  expect tables.map(each => each.get("b")) == [List<u8>(), none]
  expect tables.map(each => each.get("c")?.utf8_lossy() else "none") == ["3", ""]

  var compaction = Stack.of(tables).compaction(), file = List<u8>()
  while compaction.next_table() { compaction.write_table(bytes => file.extend(bytes)) }
  expect file == file_of(records_of("a=1 b= c=3"))
}
