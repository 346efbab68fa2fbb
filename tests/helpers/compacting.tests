// Ways to run a compaction, and a plain model of what it writes.
import sstable { Compaction, ExpiryTest, InMemory, Stack, StackError, Table }
import ./layers { deciding }
import ./plain { Record }
import ./samples { file_of }
import ./watched { Full, Unplugged, Watched }

// Tests of expiry.
pub fn is_before(_key: [u8], value: [u8], cutoff: Str) -> Bool { value < cutoff.bytes }
pub fn is_one_of(key: [u8], _value: [u8], letters: Str) -> Bool { letters.has(key[0]) }

pub fn table_bytes(edit compaction: Compaction<Watched>) -> List<u8> {
  var file = List<u8>()
  compaction.write_table(bytes => file.extend(bytes))
  file
}

pub fn outputs(take compaction: Compaction<Watched>) -> List<List<u8>> {
  var running = take compaction, files = List<List<u8>>()
  while running.next_table() { files.push(table_bytes(edit running)) }
  expect not running.next_table() and not running.has_table
  files
}

// How a caller tries a table: with a write that fails after some others, in full but to no use, or
// for good.
pub type Try = fail_after(u8) | discard | keep

// The same try, with a failure that comes within this many writes.
pub fn Try.within(self, writes: u8) -> Try {
  if self is :fail_after(count) { :fail_after(count % writes) } else { self }
}

// The tables that a run kept, and the failures that it met.
pub data Outcome {
  kept: List<List<u8>> = [],
  failed_writes: Int = 0,
  failed_reads: List<Int> = [],  // the position that each one blamed
  refusals: List<StackError<Unplugged>> = [],
}

pub const most_refusals = 5

// Makes each try in turn, and then keeps every table, until the compaction ends or has been refused
// `most_refusals` times. After a failure, a caller may or may not call `next_table` again, so the
// test runs once each way.
pub fn write_with_retries(take compaction: Compaction<Watched>, tries: [Try]) -> Outcome {
  asks_after_failure = each(false, true)
  var running = take compaction, outcome = Outcome {}, left = tries.reversed(), should_ask = true
  while outcome.refusals.size < most_refusals {
    var file = List<u8>(), writes = 0
    {
      if should_ask and not running.next_table() { break }
      should_ask = false
      this_try = left.pop() else :keep
      running.write_table(bytes => {
        if this_try is :fail_after(count) and writes == count { fail Full {} }
        writes += 1
        file.extend(bytes)
      })

      if this_try == :keep {
        outcome.kept.push(file)
        should_ask = true
      }
    } catch e {
      // What was handed over before a failure never has its end.
      expect Table.open(InMemory { bytes: file }) fails :not_a_table
      if asks_after_failure { should_ask = true }
      match e {
        Full(_) => outcome.failed_writes += 1
        StackError(error) if error.cause is :source(_) => outcome.failed_reads.push(error.position)
        StackError(error) => outcome.refusals.push(error)
      }
    }
  }

  outcome
}

pub data Settings {
  block_size: u8,
  restart_interval: u8,
  target_size: u8?,
  older_tables_remain: Bool,
  expired: u8?,
}

// Each bit of `expired` stands for about an eighth of the records, by both their keys and values.
fn is_picked(key: [u8], value: [u8], expired: u8) -> Bool {
  ((expired >> (concat([key, value]).sum(byte => Int(byte) + 1) % 8)) & 1) == 1
}

fn Settings.test(self) -> ExpiryTest? { is_picked(_, _, try @expired) }

pub fn Settings.calls_expired(self, record: Record) -> Bool {
  not record.is_deletion and is_picked(record.key, record.value, @expired else 0)
}

pub fn Settings.start(self, stack: Stack<Watched>) -> Compaction<Watched> {
  stack.compaction(
    @block_size % 100 + 1,
    Int(@restart_interval) + 1,
    @target_size.map(n => Int(n)),
    @older_tables_remain,
    @test(),
  )
}

// The model writes all that's left as one table, and keeps its blocks up to the target.
pub fn Settings.expected(self, tables: [List<Record>]) -> List<List<u8>> {
  (block_size, interval) = (@block_size % 100 + 1, Int(@restart_interval) + 1)
  var left = deciding(tables).map(record => {
    if @calls_expired(record) {
      Record { key: record.key, value: [], is_deletion: true }
    } else {
      record
    }
  })

  left.retain(record => @older_tables_remain or not record.is_deletion)
  var files = List<List<u8>>()
  while not left.is_empty() {
    var count = 0
    for block in plain.decode(file_of(left, block_size, interval)) {
      count += block.records.size
      if @target_size is some(target) and block.offset + block.size >= target { break }
    }

    files.push(file_of(left[..count], block_size, interval))
    left.remove_range(0, count)
  }

  files
}
