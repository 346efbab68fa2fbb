// Chooses the records that a compaction writes.
part of sstable

// Says whether a key's value has expired. It's a named function, which may be stored with data of
// your own, as in `is_before(_, _, cutoff)`.
pub type ExpiryTest = fn(key: [u8], value: [u8]) -> Bool

// Steps through each key's deciding record in a stack, and holds one at a time. An expired value
// becomes a deletion, and deletions are left out unless older tables remain.
type Merge<S: Source + Owned> {
  scan: CheckedScan<S>,
  older_tables_remain: Bool,
  is_expired: ExpiryTest?,
  holds_deletion: Bool = false,  // whether the scan's record is one, or has expired
}

fn Merge.has_record(self) -> Bool { @scan.cursor.has_record }

fn Merge.key(self) -> [u8] {
  require @has_record()

  @scan.cursor.key()
}

fn Merge.value(self) -> [u8] {
  require @has_record()

  if @holds_deletion { [] } else { @scan.cursor.value() }
}

// Steps over the next record that's to be written, if there is one.
fn Merge.advance(edit self) fails StackError<S.Failure> {
  while @decide_next() and @holds_deletion and not @older_tables_remain {}
}

// Makes the record that it holds the one that `go_back` goes to.
fn Merge.set_bookmark(edit self) {
  require @has_record()

  @scan.set_bookmark()
}

// Steps over the bookmarked record again, or fails if the tables don't lead back to it.
fn Merge.go_back(edit self) fails StackError<S.Failure> {
  @scan.seek_bookmark()
  _ = @decide_next()
  @scan.check_is_back()
}

// Steps over the next key that any table has, and asks the test about its value, if it has one.
fn Merge.decide_next(edit self) -> Bool fails StackError<S.Failure> {
  spec before = (old @scan.cursor).cut()
  spec layers = (old @scan.cursor).layers()
  claim if succeeds { @has_record() == result }
  claim if (old @scan.cursor).is_sound() { succeeds and @scan.cursor.is_sound() }

  // Whatever the tables hold, each key sorts after the last, even one that won't be written.
  claim if @has_record() {
    before.faces(:forward, @key()) and @scan.cursor.cut() == past(:forward, @key())
  }

  // No key is missed.
  claim if (old @scan.cursor).is_sound() {
    every other: List<u8> {
      if before.faces(:forward, other) and (if @has_record() { other.less(@key()) }) {
        deciding(layers, other) is none
      }
    }
  }

  // A key keeps its answer unless that has expired, and it never gets another.
  claim if (old @scan.cursor).is_sound() and @has_record() {
    (key, value) = (@key(), @scan.cursor.value())
    if answer_of(layers, key) is none {
      @holds_deletion
    } else {
      answer_of(layers, key) == value
        and @holds_deletion == (@is_expired is some(is_expired) and is_expired(key, value))
    }
  }

  if not @scan.next() { return false }
  @holds_deletion = @scan.cursor.is_deletion()
    or (@is_expired is some(is_expired) and is_expired(@key(), @scan.cursor.value()))
  true
}
