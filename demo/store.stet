// The whole store that README.md shows: it writes, deletes, reads and compacts.
import io
import sstable { Stack, Table, Writer }

// Saves a table of changes, in which none is a deletion.
fn save(path: Path, changes: [(Str, Str?)]) -> Table<io.File> {
  io.save_with(path, write => {
    var writer = Writer()
    for (key, change) in changes {
      if change is some(value) { writer.add(key, value) } else { writer.delete(key) }
      writer.drain(write)
    }

    write(writer.finish())
  })

  Table.open(io.open(path))
}

fn print_all(stack: Stack<io.File>) {
  var cursor = stack.cursor()
  while cursor.next() {
    Console.print("{cursor.key().utf8_lossy()} is {cursor.value().utf8_lossy()}")
  }
}

fn run_store(folder: Path) {
  older = save("{folder}/1.sbt", [("apple", "red"), ("banana", "yellow"), ("cherry", "red")])
  newer = save("{folder}/2.sbt", [("apple", "green"), ("banana", none)])

  stack = Stack<io.File>([newer, older])
  Console.print(stack.get("banana")?.utf8_lossy() else "no banana")
  print_all(stack)  // apple is green, cherry is red

  // These are all of the store's tables, so the deletions can go.
  var compaction = stack.compaction(target_size: 64 << 20, older_tables_remain: false)
  var compacted = List<Table<io.File>>()
  while compaction.save_next(next => {
    path: Path = "{folder}/{3 + compacted.size}.sbt"
    io.save_with(path, write => next.write_to(write))
    compacted.push(Table.open(io.open(path)))
  }) {}

  // The oldest goes first, so that a crash can't leave a value without its deletion.
  for number in 1..=2 { io.remove("{folder}/{number}.sbt") }
  print_all(Stack.of(compacted))  // the same again
}

fn main() { io.with_temp_folder(folder => run_store(folder)) }
