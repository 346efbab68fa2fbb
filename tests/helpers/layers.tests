// Stacks for tests, and a plain model of what they hold.
import io
import sstable { Source, Stack, Table }
import ./plain { Record, in_version }
import ./samples { Sample, file_of, records_of }

pub const newest = "-b d=3 e="
pub const middle = "a=2 -c -d -f"
pub const oldest = "a=1 b=1 c=1 d=1 g=1"

pub const new_and_old: [Str; 2] = ["a=40 -b d=", "a=10 b=10 c=20 e=30"]
pub const seven_keys = "a=1 b=1 c=1 d=1 e=1 f=1 g=1"

pub fn files_of(tables: [Str], block_size: Int = 4096) -> List<List<u8>> {
  tables.map(text => file_of(records_of(text), block_size))
}

// Saves `newest`, `middle` and `oldest` on the test's disk, and opens them.
pub fn saved_tables() -> List<Table<io.File>> {
  files = files_of([newest, middle, oldest], block_size: 24)
  List.filled_by(files.size, n => {
    io.save("old-{n}.sbt", files[n])
    Table.open(io.open("old-{n}.sbt"))
  })
}

// Two tables with the same keys, in blocks of 17 bytes. The middle block of one may be damaged.
pub fn top_and_base(damaged: Int? = none) -> List<List<u8>> {
  var files = files_of(["a=2 m=2 z=2", "a=1 m=1 z=1"], block_size: 1)
  if damaged is some(position) { files[position][each(17..34)] ^= 1 }
  files
}

// The tables of a stack, newest first. They draw on few keys, so that they often have the same one.
pub data Layers { samples: List<Sample>, long_keys: Bool }

const key_count = 24

pub fn Layers.key(self, number: Int) -> List<u8> {
  sample = Sample {
    picks: [],
    block_size: 0,
    restart_interval: 0,
    long_keys: @long_keys,
    version: :fourth,
  }

  sample.key(u16(number % (key_count + 2)))
}

// All the keys that the tables may have, and two that they don't.
pub fn Layers.keys(self) -> List<List<u8>> { List.filled_by(key_count + 2, n => @key(n)) }

// A value is empty, or says which table it's from.
pub fn Layers.records(self) -> List<List<Record>> {
  List.filled_by(min(@samples.size, 9), position => {
    picks = @samples[position].picks.map(((number, size)) => (number % key_count, size % 4))
    Sample { ..@samples[position], picks, long_keys: @long_keys }.records().map(record => {
      Record { ..record, value: record.value.map(_ => u8(position)) }
    })
  })
}

pub fn Layers.files(self) -> List<List<u8>> {
  tables = @records()
  List.filled_by(tables.size, position => {
    sample = @samples[position]
    file = file_of(tables[position], sample.max_block_size() % 100 + 1, sample.interval())
    in_version(file, sample.version)
  })
}

// Each key's record in the newest table that has it, in order.
pub fn deciding(tables: [List<Record>]) -> List<Record> {
  var records = List<Record>()
  for record in tables.flat_map(each => each) {
    if not records.any(newer => newer.key == record.key) { records.push(record) }
  }

  records.sorted_by(record => record.key[..])
}

pub fn visible(tables: [List<Record>]) -> List<Record> {
  deciding(tables).filter(record => not record.is_deletion)
}

// What a cursor gives, from one end of a stack to the other.
pub fn scan<S: Source + Owned>(stack: Stack<S>, is_forward: Bool) -> List<Record> {
  var cursor = stack.cursor(), records = List<Record>()
  if not is_forward { cursor.seek_to_end() }
  while (if is_forward { cursor.next() } else { cursor.previous() }) {
    records.push(Record { key: cursor.key(), value: cursor.value() })
  }

  records
}
