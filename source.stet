part of sstable

import io

// Where a table's bytes are. An `io.File` and an `InMemory` are sources, and a type of your own can
// be one. A block that changes while the table is open is damaged, though the first three versions
// of the format may not notice if it became another table's.
pub trait Source {
  type Failure

  // Only for proofs: the bytes, if every call is proved to give them. You needn't define it.
  spec known_bytes(self) -> List<u8>? { none }

  size(self) -> Size fails Self.Failure
    claim if @known_bytes() is some(bytes) { succeeds and result == bytes.size }

  // Fills `into` from offset `at`, and returns how many bytes it read. That's fewer than
  // `into.size` only if the source ends first.
  read_at(self, at: Size, edit into: [u8]) -> Size fails Self.Failure
    claim if @known_bytes() is some(bytes) and at + into.size <= bytes.size {
      succeeds and result == into.size and into == bytes[at..at + into.size]
    }
}

pub io.File is Source {
  fn size(self) -> Size fails io.Error uses files.read { @size() }
  fn read_at(self, at: Size, edit into: [u8]) -> Size fails io.Error uses files.read {
    @read_at(at, edit into)
  }
}

pub data InMemory { bytes: List<u8> }

pub InMemory is Source {
  spec fn known_bytes(self) -> List<u8>? { @bytes }

  fn size(self) -> Size { @bytes.size }

  fn read_at(self, at: Size, edit into: [u8]) -> Size {
    if at > @bytes.size { return 0 }
    part = @bytes[at..].first_items(into.size)
    into[..part.size].copy_from(part)
    part.size
  }
}

// Makes `section` the bytes from `start` to `end`. Every read of a source goes through here.
fn read_section<S: Source>(source: S, start: Size, end: Size, edit section: List<u8>) {
  require start <= end

  claim section.size == end - start
  claim if source.known_bytes() is some(bytes) and end <= bytes.size {
    succeeds and section == bytes[start..end]
  }

  section.truncate(end - start)
  section.grow_to(end - start, 0)
  if source.read_at(start, edit section) != section.size { fail ReadError.damaged(start) }
}
