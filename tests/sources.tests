// A source's own failures reach the caller as they are.
import sstable { InMemory, ReadError, Source, Stack, StackError, Table }
import ./helpers/samples { file_of, records_of }

// Its block is at 0, its directory at 17 and its footer at 27.
fn one_record() -> InMemory { InMemory { bytes: file_of(records_of("a=1")) } }

type Fault = in_size | in_read(Size)
type Faulty { inner: InMemory, fault: Fault }

Faulty is Source {
  fn size(self) -> Size fails Fault {
    if @fault == :in_size { fail @fault }
    @inner.size()
  }

  fn read_at(self, at: Size, edit into: [u8]) -> Size fails Fault {
    if @fault == :in_read(at) { fail @fault }
    @inner.read_at(at, edit into)
  }
}

test "opening a table fails with its source's own failure" {
  expect one_record().bytes.size == 47
  fault = each(Fault.in_size, :in_read(27), :in_read(17))
  _ = Table.open(Faulty { inner: one_record(), fault }) catch e {
    expect e is Fault(failure) and failure == fault
    return
  }

  expect false
}

test "a table opens even if its source can't read its block" {
  expect Table.open(Faulty { inner: one_record(), fault: :in_read(0) }) succeeds
}

// It fails as a source that reads from another table might.
type Nested { inner: InMemory }

Nested is Source {
  fn size(self) -> Size { @inner.size() }

  fn read_at(self, at: Size, edit into: [u8]) -> Size fails ReadError {
    if at == 0 { fail :damaged(99) }
    @inner.read_at(at, edit into)
  }
}

test "a stack blames the source for its failure, even if that's a ReadError" {
  tables = [Table.open(Nested { inner: one_record() })]
  stack = Stack.of(tables)
  var cursor = stack.cursor()
  expect stack.get("a") fails StackError { position: 0, cause: :source(:damaged(99)) }
  expect cursor.next() fails StackError { position: 0, cause: :source(:damaged(99)) }
}
