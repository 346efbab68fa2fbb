// Tables for tests, with few different bytes in their keys, so that keys often share a prefix.
import sstable { Writer }
import ./plain { Record }

const alphabet: [u8; 4] = [0, 'a', 'b', 0xff]

// A record's number picks its key, and its byte is the size of its value.
pub data Sample { picks: List<(u16, u8)>, block_size: u8, restart_interval: u8, long_keys: Bool }

// Each number gives a different key, and small numbers give short ones.
pub fn Sample.key(self, number: u16) -> List<u8> {
  var key = List<u8>(), rest = Int(number)
  while rest > 0 {
    key.grow_by(if @long_keys { 21 } else { 1 }, alphabet[(rest - 1) % 4])
    rest = (rest - 1) / 4
  }

  key
}

pub fn Sample.records(self) -> List<Record> {
  var records = @picks.map(((number, size)) => {
    Record { key: @key(number), value: List.filled_by(size, i => u8.wrap(Int(number) + i)) }
  })

  records.sort_by(record => record.key[..])
  records.dedup_by(record => record.key[..])
  records
}

pub fn Sample.max_block_size(self) -> Int { 3 * Int(@block_size) + 1 }
pub fn Sample.interval(self) -> Int { Int(@restart_interval) + 1 }

pub fn Sample.file(self) -> List<u8> {
  var writer = Writer(@max_block_size(), @interval())
  for record in @records() { writer.add(record.key, record.value) }
  writer.finish()
}
