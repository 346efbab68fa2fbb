// A source that reports each read, so that a test can count them or make one fail.
import sstable { InMemory, Source, Table }

// What a read fails with, and what a write does.
pub data Unplugged {}
pub data Full {}

pub port Drive {
  // Returns false if the read fails.
  allow(at: Size, size: Size, label: Int) -> Bool
  forget_table_reads()
}

// `table_reads` has each read's table and offset, and `failing` says which of those fail, from 0.
pub type FakeDrive {
  pub reads: List<(Int, Int)> = [],
  pub table_reads: List<(Int, Int)> = [],
  pub is_unplugged: Bool = false,
  pub failing: List<Int> = [],
}

pub FakeDrive is Drive {
  fn allow(edit self, at: Size, size: Size, label: Int) -> Bool {
    @reads.push((at, size))
    @table_reads.push((label, at))
    not @is_unplugged and not @failing.has(@table_reads.size - 1)
  }

  fn forget_table_reads(edit self) { @table_reads.clear() }
}

pub type Watched { inner: InMemory, label: Int = 0 }

pub Watched is Source {
  fn size(self) -> Size { @inner.size() }

  fn read_at(self, at: Size, edit into: [u8]) -> Size fails Unplugged {
    if not Drive.allow(at, into.size, @label) {
      into.fill(0xee)
      fail Unplugged {}
    }

    @inner.read_at(at, edit into)
  }
}

pub fn open_watched(take bytes: List<u8>, limit: Size? = none) -> Table<Watched> {
  Table.open(Watched { inner: InMemory { bytes } }, limit)
}

// Opens the tables of a stack, each labeled with its position, and forgets the reads so far.
pub fn open_all(files: [List<u8>]) -> List<Table<Watched>> {
  tables = List.filled_by(files.size, label => Table.open(Watched {
    inner: InMemory { bytes: files[label] },
    label,
  }))

  Drive.forget_table_reads()
  tables
}
