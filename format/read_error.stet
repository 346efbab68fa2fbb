// The failure that every part of a reader shares.
must only panic explicitly

// Why a table's bytes were refused.
// - `not_a_table`: they don't end as a table does. That includes a table that was cut short.
// - `damaged`: the section that starts at this offset isn't what a Writer wrote there.
// - `too_large`: the section that starts at this offset has more bytes than the reader's limit.
pub type ReadError = not_a_table | damaged(Size) | too_large(Size)

ReadError is Shown {
  fn text(self) -> LogLine {
    match self {
      :not_a_table => "this isn't a sorted block table, or its end is missing"
      :damaged(offset) => "the table is damaged in the section that starts at byte {offset}"
      :too_large(offset) => "the section that starts at byte {offset} is too large for the limit"
    }
  }
}
