// Reads and compacts stacks of a million keys, and counts the blocks that each call reads.
import sstable { InMemory, Source, Stack, Table, Writer }

const key_count = 1_000_000
const table_count = 1000

port Reads {
  note(label: Int, at: Size)
}

type Blocks { seen: Set<(Int, Int)> = Set() }

Blocks is Reads {
  fn note(edit self, label: Int, at: Size) {
    check(not @seen.has((label, at)), "no block is read twice")
    @seen.add((label, at))
  }
}

type Counted { label: Int, inner: InMemory }

Counted is Source {
  fn size(self) -> Size { @inner.size() }

  fn read_at(self, at: Size, edit into: [u8]) -> Size {
    Reads.note(@label, at)
    @inner.read_at(at, edit into)
  }
}

fn key_of(n: Int) -> Text { "key{n.zero_pad(7)}" }

fn check(is_right: Bool, rule: Str) {
  if not is_right { panic("this is false: {rule}") }
}

fn open(label: Int, take writer: Writer) -> Table<Counted> {
  with Reads = Blocks {} {
    Table.open(Counted { label, inner: InMemory { bytes: writer.finish() } })
  }
}

fn check_deleted() {
  var newer = Writer(), older = Writer()
  for n in 0..key_count {
    newer.delete(key_of(n))
    older.add(key_of(n), "1")
  }

  older.add("z", "1")
  tables = [open(0, newer), open(1, older)]
  stack = Stack.of(tables)

  var seeker = stack.cursor(), forward = stack.cursor(), backward = stack.cursor()
  var sought = Blocks {}
  with Reads = edit sought {
    check(not seeker.seek(key_of(0)), "a seek doesn't find a deleted key")
  }

  check(sought.seen.size <= 2, "a seek reads at most a block from each table")

  with Reads = Blocks {} {
    check(forward.next() and forward.key() == "z".bytes, "a step passes the deleted keys")
  }

  with Reads = Blocks {} {
    backward.seek_to_end()
    check(backward.previous() and backward.key() == "z".bytes, "a step back gives the last key")
    check(not backward.previous(), "a step back passes the deleted keys")
  }
}

fn dealt_tables() -> List<Table<Counted>> {
  List.filled_by(table_count, label => {
    var writer = Writer()
    for n in label..key_count by table_count { writer.add(key_of(n), "1") }
    open(label, writer)
  })
}

fn check_scans(stack: Stack<Counted>) {
  var forward = stack.cursor(), backward = stack.cursor()
  with Reads = Blocks {} {
    for n in 0..key_count {
      check(forward.next() and forward.key() == key_of(n).bytes, "a scan gives each key in order")
    }

    check(not forward.next(), "a scan ends")
  }

  with Reads = Blocks {} {
    backward.seek_to_end()
    for n in reverse 0..key_count {
      check(backward.previous() and backward.key() == key_of(n).bytes, "a scan back gives each key")
    }

    check(not backward.previous(), "a scan back ends")
  }
}

fn check_compaction(stack: Stack<Counted>) {
  var compaction = stack.compaction(), file = List<u8>(), writer = Writer()
  with Reads = Blocks {} {
    while compaction.next_table() { compaction.write_table(bytes => file.extend(bytes)) }
  }

  for n in 0..key_count { writer.add(key_of(n), "1") }
  check(file == writer.finish(), "a compaction writes what a writer would")
}

fn is_before(_key: [u8], value: [u8], cutoff: Str) -> Bool { value < cutoff.bytes }

fn check_expired() {
  var all = Writer(), kept = Writer()
  for n in 0..key_count { all.add(key_of(n), "10") }
  all.add("z", "30")
  kept.add("z", "30")
  tables = [open(0, all)]

  var compaction =
    Stack.of(tables).compaction(older_tables_remain: false, is_expired: is_before(_, _, "25"))
  var file = List<u8>()
  with Reads = Blocks {} {
    check(compaction.next_table(), "a compaction passes the expired values")
    compaction.write_table(bytes => file.extend(bytes))
    check(not compaction.next_table(), "it makes one table")
  }

  check(file.size == 48 and file == kept.finish(), "its table has just the value that's left")
}

fn main() {
  check_deleted()
  check_expired()
  tables = dealt_tables()
  check_scans(Stack.of(tables))
  check_compaction(Stack.of(tables))
}
