// Claims about all of the reader's calls, for the two kinds of source that come with the package.
// The package's users can't import this file.
import io
import ./sstable { Cursor, InMemory, Source, Table }

pub type Call =
  | get(List<u8>)
  | bytes_between(List<u8>, List<u8>)
  | seek(List<u8>)
  | seek_after(List<u8>)
  | seek_to_start
  | seek_to_end
  | next
  | previous
  | record

// No bytes and no order of calls can make a reader panic.
pub fn read_memory(bytes: List<u8>, calls: [Call]) {
  claim never panics

  opened = Table.open(InMemory { bytes })
  var cursor = opened.cursor()
  for call in calls {
    // A caller may carry on after a failure.
    make_call(opened, edit cursor, call) catch _ {}
  }
}

// No call reads more of the file than one whole block. This can't be claimed on the generic
// methods: a proof can't see into an unknown source, so a program that added the package would be
// refused.
pub fn call_on_file(opened: Table<io.File>, edit cursor: Cursor<io.File>, call: Call) {
  claim io.File.read_at.calls.size <= 1
  claim before io.File.read_at(_, at, into) {
    opened.is_block(at, into.size) or (old cursor).table().is_block(at, into.size)
  }

  claim never uses files except [io.File.read_at]

  make_call(opened, edit cursor, call)
}

fn make_call<S: Source + Owned>(opened: Table<S>, edit cursor: Cursor<S>, call: Call) {
  match call {
    :get(key) => _ = opened.get(key)
    :bytes_between(low, high) => _ = opened.bytes_between(low, high).midpoint()
    :seek(key) => cursor.seek(key)
    :seek_after(key) => cursor.seek_after(key)
    :seek_to_start => cursor.seek_to_start()
    :seek_to_end => cursor.seek_to_end()
    :next => _ = cursor.next()
    :previous => _ = cursor.previous()
    :record => if cursor.has_record { _ = (cursor.key(), cursor.value()) }
  }
}
