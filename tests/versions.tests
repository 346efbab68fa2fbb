// Tables in the first version of the format, which users no longer write.
import sstable { InMemory, Table }
import ./samples { check_cars, old_cars }

test "a table that an earlier release wrote still reads" {
  check_cars(Table.open(InMemory { bytes: old_cars() }))
}
