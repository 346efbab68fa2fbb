// The compaction with a cutoff time that README.md shows.
import sstable { InMemory, Stack, Table, Writer }

// Each value begins with the second at which it expires.
fn expired_by(_key: [u8], value: [u8], cutoff: u64) -> Bool {
  value.be64(0) is some(expires) and expires <= cutoff
}

fn main() {
  now = u64(Clock.now().seconds())
  var writer = Writer()
  writer.add("ann", concat([(now - 60).be_bytes(), "an old session"]))
  writer.add("bob", concat([(now + 3600).be_bytes(), "a live session"]))
  sessions = Table.open(InMemory { bytes: writer.finish() })

  stack = Stack<InMemory>([sessions])
  var compaction = stack.compaction(older_tables_remain: false, is_expired: expired_by(_, _, now))
  loop {
    var file = List<u8>()
    if not compaction.save_next(next => next.write_to(bytes => file.extend(bytes))) { break }

    compacted = Table.open(InMemory { bytes: file })
    var cursor = compacted.cursor()
    while cursor.next() { Console.print(cursor.key().utf8_lossy()) }  // bob
  }
}
