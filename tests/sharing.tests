// Several tasks read one table or one stack at the same time.
import io
import sstable { Stack, StackError, Table }
import system { FakeDisk }
import tasks
import ./helpers/layers { saved_tables, scan }
import ./helpers/samples { check_all, records_of, small_sample }

with Fs, Disk, FileInfo, FileControl = FakeDisk.new()

test "tasks share a table, on a disk that fails now and then" {
  sample = small_sample()
  io.save("t.sbt", sample.file())
  opened = Table.open(io.open("t.sbt"))

  // Only the disk's own failures are let off, so none may be reported as damage.
  simulate(() => {
    _ = tasks.map([1, 2, 3], _ => check_all(opened, sample.records()) catch io.Error(_) {})
  })

  _ = tasks.map([1, 2, 3], _ => check_all(opened, sample.records()))
}

fn check_stack(stack: Stack<io.File>) {
  records = records_of("a=2 d=3 e= g=1")
  for key in ["a", "b", "c", "d"] {
    value = stack.get(key)
    expect value == records.first_where(record => record.key == key.bytes)?.value
  }

  (forward, backward) = (scan(stack, is_forward: true), scan(stack, is_forward: false))
  expect forward == records and backward == records.reversed()
}

test "tasks share a stack, on a disk that fails now and then" {
  tables = saved_tables()
  stack = Stack.of(tables)
  simulate(() => {
    _ = tasks.map([1, 2, 3], _ => check_stack(stack) catch StackError(e) {
      expect e.cause is :source(_)
    })
  })

  _ = tasks.map([1, 2, 3], _ => check_stack(stack))
}
