// A source that reports each read, so that a test can count them or make one fail.
import sstable { InMemory, Source, Table }

// What a read fails with, and what a write does.
pub data Unplugged {}
pub data Full {}

// `position` is its table's in a stack, or 0.
pub data Read { position: Int, at: Int, size: Int }

pub port Drive {
  // Returns false if the read fails.
  allow(request: Read) -> Bool
  forget_reads()
}

// `failing` says which of the `reads` fail, counting from 0.
pub type FakeDrive { pub reads: List<Read> = [], pub failing: List<Int> = [] }

pub FakeDrive is Drive {
  fn allow(edit self, request: Read) -> Bool {
    @reads.push(request)
    not @failing.has(@reads.size - 1)
  }

  fn forget_reads(edit self) { @reads.clear() }
}

// The offset and the size of each read.
pub fn FakeDrive.spans(self) -> List<(Int, Int)> { @reads.map(read => (read.at, read.size)) }

// The position of each read that failed.
pub fn FakeDrive.failed_reads(self) -> List<Int> {
  Set.of(@failing).keys().sorted().filter_map(n => @reads.get(n)?.position)
}

pub fn FakeDrive.has_read_a_block_twice(self) -> Bool {
  Set.of(@reads.map(read => (read.position, read.at))).size < @reads.size
}

pub fn FakeDrive.has_read_a_table_twice(self) -> Bool {
  Set.of(@reads.map(read => read.position)).size < @reads.size
}

pub type Watched { inner: InMemory, position: Int = 0 }

pub Watched is Source {
  fn size(self) -> Size { @inner.size() }

  fn read_at(self, at: Size, edit into: [u8]) -> Size fails Unplugged {
    if not Drive.allow(Read { position: @position, at, size: into.size }) {
      into.fill(0xee)
      fail Unplugged {}
    }

    @inner.read_at(at, edit into)
  }
}

pub fn open_watched(take bytes: List<u8>, limit: Size? = none) -> Table<Watched> {
  Table.open(Watched { inner: InMemory { bytes } }, limit)
}

// Opens the tables of a stack, and forgets the reads so far.
pub fn open_all(files: [List<u8>]) -> List<Table<Watched>> {
  tables = List.filled_by(files.size, position => Table.open(Watched {
    inner: InMemory { bytes: files[position] },
    position,
  }))

  Drive.forget_reads()
  tables
}
