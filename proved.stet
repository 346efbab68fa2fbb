// The package's rules, as claims about whole runs of its real functions. The package's users can't
// import this file.
import io
import ./format/block { Block }
import ./format/checksum { checksum_in }
import ./format/file_layout { blocks_in, is_table, records_before, records_in, version_of }
import ./format/file_order
import ./format/layers { answer_of }
import ./format/record { Record, is_sorted }
import ./format/version { Version }
import ./sstable {
  BlockSize, Stack, StackCursor, Cursor, InMemory, OutOfOrder, ReadError, RestartInterval, Source,
  Table, Writer,
}

// A key and its value, or none for its deletion.
pub data Pair { key: List<u8>, value: List<u8>? }

// Any way to write a table: its version, its records, its settings, and which records are followed
// by a drain whose write fails, or by one that works.
pub data Plan {
  version: Version,
  pairs: List<Pair>,
  block_size: BlockSize,
  restart_interval: RestartInterval,
  failed_drains: List<Size>,
  drains: List<Size>,
}

data DiskFull {}

spec fn as_records(pairs: [Pair]) -> [Record] {
  pairs.map(pair => Record {
    key: pair.key,
    value: pair.value else [],
    is_deletion: pair.value is none,
  })
}

// Any records that are in order are taken, and make a table of just those records.
pub fn write_file(plan: Plan) -> List<u8> fails OutOfOrder {
  claim never panics
  claim succeeds == is_sorted(as_records(plan.pairs))
  claim if succeeds {
    is_table(result) and records_in(result) == as_records(plan.pairs)
  }

  claim if succeeds {
    every block in blocks_in(result) { block.fits(plan.block_size) }
  }

  claim if succeeds { version_of(result) == plan.version }

  var writer = Writer.of_version(plan.version, plan.block_size, plan.restart_interval)
  var file = List<u8>()
  for n, pair in plan.pairs {
    invariant writer.records() == as_records(plan.pairs[..n]) and is_sorted(writer.records())
    invariant writer.handed_over() == file and writer.block_size() == plan.block_size
    invariant writer.version() == plan.version

    if pair.value is some(value) { writer.add(pair.key, value) } else { writer.delete(pair.key) }
    if plan.failed_drains.has(n) {
      writer.drain(_ => fail DiskFull {}) catch _ {}
    }

    if plan.drains.has(n) { writer.drain(bytes => file.extend(bytes)) }
  }

  file.extend(writer.finish())
  file
}

pub fn write_and_open(plan: Plan) -> Table<InMemory> fails OutOfOrder | ReadError {
  claim succeeds == is_sorted(as_records(plan.pairs))
  claim if succeeds {
    result.is_sound() and result.records() == as_records(plan.pairs)
  }

  // The reader knows the checksum that each block was written with.
  claim if succeeds and plan.version != :first {
    every n in 0..result.blocks().size {
      result.checksum(n) is some(listed) and listed == checksum_in(result.blocks()[n].section)
    }
  }

  Table.open(InMemory { bytes: write_file(plan) })
}

// Each key finds its value, or none if it was deleted, and no other key finds anything.
pub fn look_up(plan: Plan, key: [u8]) -> List<u8>? fails OutOfOrder | ReadError {
  claim succeeds == is_sorted(as_records(plan.pairs))
  claim if succeeds {
    every pair in plan.pairs {
      if pair.key == key { result == pair.value }
    }
  }

  claim if succeeds and every pair in plan.pairs { pair.key != key } { result is none }

  opened = write_and_open(plan)
  opened.get(key)
}

// Stepping forward gives the records that were written, and stepping backward gives them in
// reverse.
pub fn scan(plan: Plan) -> (List<Pair>, List<Pair>) fails OutOfOrder | ReadError {
  claim succeeds == is_sorted(as_records(plan.pairs))
  claim if succeeds { result.0 == plan.pairs and result.1 == plan.pairs.reversed() }

  opened = write_and_open(plan)
  var cursor = opened.cursor(), forward = List<Pair>(), backward = List<Pair>()
  while cursor.next() {
    invariant cursor.gap() == forward.size and forward.is_prefix_of(plan.pairs)

    forward.push(pair_at(cursor))
  }

  while cursor.previous() {
    invariant 0 <= cursor.gap() == plan.pairs.size - backward.size
    invariant backward.is_prefix_of(plan.pairs.reversed())

    backward.push(pair_at(cursor))
  }

  (forward, backward)
}

fn pair_at(cursor: Cursor<InMemory>) -> Pair {
  require cursor.has_record

  Pair { key: cursor.key(), value: if cursor.is_deletion() { none } else { cursor.value() } }
}

// Whether a string sorts after all the keys before `first`, and no later than any of the rest.
spec fn splits(string: [u8], pairs: [Pair], first: Int) -> Bool {
  every n in 0..pairs.size { pairs[n].key.less(string) == (n < first) }
}

// Each separator in the directory that a reader holds sorts after everything to its left and no
// later than anything to its right, and no shorter string does.
pub fn open_for_separator(plan: Plan, block: Size) -> Table<InMemory> fails OutOfOrder | ReadError {
  claim succeeds == is_sorted(as_records(plan.pairs))
  claim if succeeds and block < result.blocks().size {
    first = records_before(result.blocks(), block)
    splits(result.separator(block), plan.pairs, first) and every other: List<u8> {
      if splits(other, plan.pairs, first) { other.size >= result.separator(block).size }
    }
  }

  opened = write_and_open(plan)
  proof if block < opened.blocks().size {
    file_order.separator_splits_table(opened.blocks(), block)
    if block > 0 {
      file_order.separator_is_between(opened.blocks(), block)
    } else {
      file_layout.block_is_in_order(opened.blocks(), 0)
    }
  }

  opened
}

pub type Call =
  | get(List<u8>)
  | bytes_between(List<u8>, List<u8>)
  | seek(List<u8>)
  | seek_after(List<u8>)
  | seek_to_start
  | seek_to_end
  | next
  | previous
  | record

// No bytes and no order of calls can make a reader panic or loop forever.
pub fn read_memory(bytes: List<u8>, limit: Size?, calls: [Call]) {
  claim never panics
  claim terminates

  opened = Table.open(InMemory { bytes }, limit)
  var cursor = opened.cursor()
  for call in calls {
    // A caller may carry on after a failure.
    make_call(opened, edit cursor, call) catch _ {}
  }
}

// Nor can any file, even one that changes or fails to be read, make it panic.
pub fn read_file(take file: io.File, limit: Size?, calls: [Call]) {
  claim never panics

  opened = Table.open(file, limit)
  var cursor = opened.cursor()
  for call in calls {
    make_call(opened, edit cursor, call) catch _ {}
  }
}

// No call reads more of the file than one whole block. This can't be claimed on the generic
// methods: a proof can't see into an unknown source, so a program that added the package would be
// refused.
pub fn call_on_file(opened: Table<io.File>, edit cursor: Cursor<io.File>, call: Call) {
  claim io.File.read_at.calls.size <= 1
  claim before io.File.read_at(_, at, into) {
    opened.is_block(at, into.size) or (old cursor).table().is_block(at, into.size)
  }

  claim never uses files except [io.File.read_at]

  // Records only come from a block that the directory vouches for, whatever the file now holds.
  claim before Block.decode(section, at, _) {
    opened.vouches_for(section, at) or (old cursor).table().vouches_for(section, at)
  }

  make_call(opened, edit cursor, call)
}

// With a limit, nothing larger is ever read or given room, apart from the footer.
pub fn read_file_within(take file: io.File, limit: Size, calls: [Call]) {
  claim before io.File.read_at(_, _, into) {
    into.size <= limit or (into.size == 20 and io.File.read_at never called)
  }

  claim before sstable.read_section(_, start, end, _) { end - start <= max(limit, 20) }

  opened = Table.open(file, limit)
  var cursor = opened.cursor()
  for call in calls {
    make_call(opened, edit cursor, call) catch _ {}
  }
}

fn make_call<S: Source + Owned>(opened: Table<S>, edit cursor: Cursor<S>, call: Call) {
  match call {
    :get(key) => _ = opened.get(key)
    :bytes_between(low, high) => _ = opened.bytes_between(low, high).midpoint()
    :seek(key) => cursor.seek(key)
    :seek_after(key) => cursor.seek_after(key)
    :seek_to_start => cursor.seek_to_start()
    :seek_to_end => cursor.seek_to_end()
    :next => _ = cursor.next()
    :previous => _ = cursor.previous()
    :record => if cursor.has_record { _ = (cursor.key(), cursor.value(), cursor.is_deletion()) }
  }
}

spec fn as_layers(plans: [Plan]) -> [List<Record>] { plans.map(plan => as_records(plan.pairs)) }

fn open_all(plans: [Plan]) -> List<Table<InMemory>> fails OutOfOrder | ReadError {
  claim succeeds == every plan in plans { is_sorted(as_records(plan.pairs)) }
  claim if succeeds {
    result.size == plans.size and every n, opened in result {
      opened.is_sound() and opened.records() == as_records(plans[n].pairs)
    }
  }

  var tables = List<Table<InMemory>>()
  for plan in plans { tables.push(write_and_open(plan)) }

  tables
}

// The newest table that has a key decides it.
pub fn look_up_in_stack(plans: [Plan], key: [u8]) -> List<u8>? {
  claim succeeds == every plan in plans { is_sorted(as_records(plan.pairs)) }
  claim if succeeds { result == answer_of(as_layers(plans), key) }

  tables = open_all(plans)
  stack = Stack.of(tables)
  stack.get(key)
}

// Whether these are all the keys that have an answer, each once and in order, with those answers.
spec fn lists_answers(pairs: [Pair], plans: [Plan]) -> Bool {
  are_answers(pairs, plans) and every key: List<u8> {
    answer_of(as_layers(plans), key) is none or any pair in pairs { pair.key == key }
  }
}

spec fn are_answers(pairs: [Pair], plans: [Plan]) -> Bool {
  every n, pair in pairs {
    pair.value is not none
      and pair.value == answer_of(as_layers(plans), pair.key)
      and every earlier in 0..n { pairs[earlier].key.less(pair.key) }
  }
}

// Stepping forward through a stack gives each key that it has, with its newest value, and stepping
// backward gives them in reverse.
pub fn scan_stack(plans: [Plan]) -> (List<Pair>, List<Pair>) {
  claim succeeds == every plan in plans { is_sorted(as_records(plan.pairs)) }
  claim if succeeds {
    lists_answers(result.0, plans) and result.1 == result.0.reversed()
  }

  tables = open_all(plans)
  stack = Stack.of(tables)

  var cursor = stack.cursor(), forward = List<Pair>(), backward = List<Pair>()
  while cursor.next() {
    invariant cursor.is_sound() and cursor.layers() == as_layers(plans)
    invariant are_answers(forward, plans)
    invariant every pair in forward { cursor.cut().has_on_left(pair.key) }
    invariant every key: List<u8> {
      if cursor.cut().has_on_left(key) and answer_of(as_layers(plans), key) is not none {
        any pair in forward { pair.key == key }
      }
    }

    forward.push(Pair { key: cursor.key(), value: cursor.value() })
  }

  prove lists_answers(forward, plans)
  while cursor.previous() {
    invariant cursor.is_sound() and cursor.layers() == as_layers(plans)

    // The keys on the cursor's left are just those that it hasn't given again.
    invariant every n, pair in forward {
      cursor.cut().has_on_left(pair.key) == (n < forward.size - backward.size)
    }

    prove forward[forward.size - backward.size - 1].key == cursor.key()
    backward.push(Pair { key: cursor.key(), value: cursor.value() })
  }

  (forward, backward)
}

// No bytes and no order of calls can make a stack's lookup or cursor panic.
pub fn read_stack(tables: [Table<InMemory>], calls: [Call]) {
  claim never panics

  stack = Stack.of(tables)
  var cursor = stack.cursor()
  for call in calls {
    make_stack_call(stack, edit cursor, call) catch _ {}
  }
}

fn make_stack_call<S: Source + Owned>(stack: Stack<S>, edit cursor: StackCursor<S>, call: Call) {
  match call {
    :get(key) => _ = stack.get(key)
    :bytes_between(_, _) => {}
    :seek(key) => cursor.seek(key)
    :seek_after(key) => cursor.seek_after(key)
    :seek_to_start => cursor.seek_to_start()
    :seek_to_end => cursor.seek_to_end()
    :next => _ = cursor.next()
    :previous => _ = cursor.previous()
    :record => if cursor.has_record { _ = (cursor.key(), cursor.value()) }
  }
}
