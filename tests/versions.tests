// Tables in the first version of the format, which users no longer write.
import sstable { InMemory, Table, Writer }
import ./plain
import ./samples { check_cars, old_cars }

test "a table that an earlier release wrote still reads" {
  check_cars(Table.open(InMemory { bytes: old_cars() }))
}

test "the other tests' tables in the first version are those that an earlier release wrote" {
  var writer = Writer(block_size: 24)
  for n, key in ["car", "cart", "cattle"] { writer.add(key, "{n + 1}") }
  expect plain.in_version(writer.finish(), :first) == old_cars()
}
