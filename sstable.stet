// An immutable sorted file of keys and values, which are any bytes. A `Writer` takes records in
// order, a `Table` looks them up with one block's read, and a `Cursor` steps through them both
// ways. A `Stack` reads many tables as one, and a `Compaction` writes a stack out as new tables.
//
//     var writer = Writer()
//     writer.add("apple", "red")
//     writer.add("banana", "yellow")
//     fruit = Table.open(InMemory { bytes: writer.finish() })
//     color = fruit.get("banana")
//
// The modules in format/ each describe their own part of the file.

pub module

part writer, source, reader, cursor, stack, stack_cursor, stack_cursor_proofs
part compaction, merge, checked_scan
