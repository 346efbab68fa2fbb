// A source that reports each read, so that a test can count them or make one fail.
import sstable { InMemory, Source, Table }

pub data Unplugged {}

pub port Drive {
  // Returns false if the read fails.
  allow(at: Size, size: Size) -> Bool
}

pub type FakeDrive { pub reads: List<(Int, Int)> = [], pub is_unplugged: Bool = false }

pub FakeDrive is Drive {
  fn allow(edit self, at: Size, size: Size) -> Bool {
    @reads.push((at, size))
    not @is_unplugged
  }
}

pub type Watched { inner: InMemory }

pub Watched is Source {
  fn size(self) -> Size { @inner.size() }

  fn read_at(self, at: Size, edit into: [u8]) -> Size fails Unplugged {
    if not Drive.allow(at, into.size) {
      into.fill(0xee)
      fail Unplugged {}
    }

    @inner.read_at(at, edit into)
  }
}

pub fn open_watched(take bytes: List<u8>, limit: Size? = none) -> Table<Watched> {
  Table.open(Watched { inner: InMemory { bytes } }, limit)
}
