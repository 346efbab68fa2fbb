part of sstable

import ./format/layers { answer_of, deciding, is_missing, newest_decides }

// Why one of a stack's tables couldn't be read. `position` counts from 0, for the newest.
pub data StackError<F> { position: Size, cause: Cause<F> }

// What the table's own call failed with: a `ReadError`, or its source's failure.
pub type Cause<F> = refused(ReadError) | source(F)

StackError<F: Shown> is Shown {
  fn text(self) -> LogLine {
    match @cause {
      :refused(refusal) => "table {@position} of the stack: {refusal}"
      :source(failure) => "table {@position} of the stack: {failure}"
    }
  }
}

// Reads any number of tables as one. The newest table that has a key decides it, and if that's a
// deletion, the stack doesn't have the key. It only borrows them, and reading never changes it.
pub type Stack<S: Source + Owned> { tables: List<read Table<S>> }

internal spec fn Stack.is_sound(self) -> Bool {
  every each in @tables { each.is_sound() }
}

internal spec fn Stack.layers(self) -> [List<Record>] { @tables.map(each => each.records()) }

// Stacks some tables, newest first, as in `Stack<io.File>([newer, older])`. It reads nothing.
pub fn Stack.new(take tables: List<read Table<S>>) -> Stack<S> { Stack { tables } }

// Stacks the tables in a list, or in a part of one, newest first.
pub fn Stack.of(tables: [Table<S>]) -> Stack<S> { Stack<S>(tables.map(each => each)) }

// Returns a key's value, or none if the stack doesn't have the key. It reads at most one block from
// each table, and nothing from those older than the one that decides.
pub fn Stack.get(self, key: [u8]) -> List<u8>? fails StackError<S.Failure> {
  claim if @is_sound() { succeeds and result == answer_of(@layers(), key) }

  for position, each in @tables {
    invariant if @is_sound() { is_missing(@layers(), position, key) }

    proof if @is_sound() { newest_decides(@layers(), position, key) }
    match in_table(position, () => each.look_up(key)) {
      :no_record => {}
      :deletion => return none
      :value(value) => return value
    }
  }

  proof if @is_sound() { newest_decides(@layers(), @tables.size, key) }
  none
}

// Adds up its tables' estimates, so hidden records count. It reads nothing.
pub fn Stack.bytes_between(self, low: [u8], high: [u8]) -> Estimate {
  var total = Estimate { at_least: 0, at_most: 0 }
  for each in @tables {
    estimate = each.bytes_between(low, high)
    total.at_least += estimate.at_least
    total.at_most += estimate.at_most
  }

  total
}

// Makes a call on the table at `position`, and adds that to its failure.
inline fn in_table<T, F>(position: Size, call: fn() -> T fails ReadError | F) -> T
    fails StackError<F> {
  (call() catch ReadError(refusal) {
    fail StackError<F> { position, cause: :refused(refusal) }
  }) catch failure {
    fail StackError<F> { position, cause: :source(failure) }
  }
}
