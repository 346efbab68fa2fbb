// A claim on generic code is proved for the types that the package gives it, so this file gives it
// both kinds of source. The package's users can't import it.
import io
import ./sstable { InMemory, Source, Table }

pub fn read_memory(bytes: List<u8>, key: [u8]) {
  claim never panics

  read_every_way(InMemory { bytes }, key)
}

pub fn read_file(take file: io.File, key: [u8]) { read_every_way(file, key) }

// This counts the file's own reads, so it would notice one that went around `read_section`.
pub fn get_from_file(opened: Table<io.File>, key: [u8]) {
  claim io.File.read_at.calls.size <= 1

  _ = opened.get(key)
}

fn read_every_way<S: Source + Owned>(take source: S, key: [u8]) {
  opened = Table.open(source)
  _ = opened.get(key)
}
