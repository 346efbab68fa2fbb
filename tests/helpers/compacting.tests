// Ways to run a compaction, and a plain model of what it writes.
import sstable { Compaction, ExpiryTest, Stack }
import ./layers { deciding }
import ./plain { Record }
import ./samples { file_of }
import ./watched { Watched }

// Tests of expiry.
pub fn is_before(_key: [u8], value: [u8], cutoff: Str) -> Bool { value < cutoff.bytes }
pub fn is_one_of(key: [u8], _value: [u8], letters: Str) -> Bool { letters.has(key[0]) }

pub fn table_bytes(edit compaction: Compaction<Watched>) -> List<u8> {
  var file = List<u8>()
  compaction.write_table(bytes => file.extend(bytes))
  file
}

pub fn outputs(take compaction: Compaction<Watched>) -> List<List<u8>> {
  var running = take compaction, files = List<List<u8>>()
  while running.next_table() { files.push(table_bytes(edit running)) }
  expect not running.next_table() and not running.has_table
  files
}

pub data Settings {
  block_size: u8,
  restart_interval: u8,
  target_size: u8?,
  older_tables_remain: Bool,
  expired: u8?,
}

// Each bit of `expired` stands for about an eighth of the records, by both their keys and values.
fn is_picked(key: [u8], value: [u8], expired: u8) -> Bool {
  ((expired >> (concat([key, value]).sum(byte => Int(byte) + 1) % 8)) & 1) == 1
}

fn Settings.test(self) -> ExpiryTest? { is_picked(_, _, try @expired) }

pub fn Settings.calls_expired(self, record: Record) -> Bool {
  not record.is_deletion and is_picked(record.key, record.value, @expired else 0)
}

pub fn Settings.start(self, stack: Stack<Watched>) -> Compaction<Watched> {
  stack.compaction(
    @block_size % 100 + 1,
    Int(@restart_interval) + 1,
    @target_size.map(n => Int(n)),
    @older_tables_remain,
    @test(),
  )
}

// The model writes all that's left as one table, and keeps its blocks up to the target.
pub fn Settings.expected(self, tables: [List<Record>]) -> List<List<u8>> {
  (block_size, interval) = (@block_size % 100 + 1, Int(@restart_interval) + 1)
  var left = deciding(tables).map(record => {
    if @calls_expired(record) {
      Record { key: record.key, value: [], is_deletion: true }
    } else {
      record
    }
  })

  left.retain(record => @older_tables_remain or not record.is_deletion)
  var files = List<List<u8>>()
  while not left.is_empty() {
    var count = 0
    for block in plain.decode(file_of(left, block_size, interval)) {
      count += block.records.size
      if @target_size is some(target) and block.offset + block.size >= target { break }
    }

    files.push(file_of(left[..count], block_size, interval))
    left.remove_range(0, count)
  }

  files
}
