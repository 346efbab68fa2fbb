// A claim on generic code is proved for the types that the package gives it, so this file gives it
// both kinds of source. The package's users can't import it.
import io
import ./format/block_cursor
import ./sstable { Cursor, InMemory, Source, Table }

pub type Call =
  | get(List<u8>)
  | bytes_between(List<u8>, List<u8>)
  | seek(List<u8>)
  | seek_after(List<u8>)
  | seek_to_start
  | seek_to_end
  | next
  | previous
  | record

// No bytes and no order of calls can make a reader panic, but for one assumption that's tested.
pub fn read_memory(bytes: List<u8>, calls: [Call]) {
  claim never panics except [block_cursor.restore_prefix]

  read_every_way(InMemory { bytes }, calls)
}

pub fn read_file(take file: io.File, calls: [Call]) { read_every_way(file, calls) }

// This counts the file's own reads, so it would notice one that went around `read_section`.
pub fn call_on_file(opened: Table<io.File>, edit cursor: Cursor<io.File>, call: Call) {
  claim io.File.read_at.calls.size <= 1

  make_call(opened, edit cursor, call)
}

fn read_every_way<S: Source + Owned>(take source: S, calls: [Call]) {
  opened = Table.open(source)
  var cursor = opened.cursor()
  for call in calls {
    // A caller may carry on after a failure.
    make_call(opened, edit cursor, call) catch _ {}
  }
}

fn make_call<S: Source + Owned>(opened: Table<S>, edit cursor: Cursor<S>, call: Call) {
  match call {
    :get(key) => _ = opened.get(key)
    :bytes_between(low, high) => _ = opened.bytes_between(low, high).midpoint()
    :seek(key) => cursor.seek(key)
    :seek_after(key) => cursor.seek_after(key)
    :seek_to_start => cursor.seek_to_start()
    :seek_to_end => cursor.seek_to_end()
    :next => _ = cursor.next()
    :previous => _ = cursor.previous()
    :record => if cursor.has_record { _ = (cursor.key(), cursor.value()) }
  }
}
