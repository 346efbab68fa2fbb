import ./block_builder { BlockBuilder }
import ./checksum { seal }

const words: List<Text> = ["", "c", "car", "card", "cardinal", "care", "cart", "cat", "do", "dog"]

// Each word's value is the word in capitals.
fn cursor_on_words(restart_interval: Int) -> BlockCursor {
  var builder = BlockBuilder(4096, restart_interval), before = "", section = List<u8>()
  for word in words {
    _ = builder.add(word, word.common_prefix(before).size, word.upper_ascii())
    before = word
  }

  builder.finish(edit section, 0, :xxh64)
  var cursor = BlockCursor()
  cursor.load(Block.decode(edit section, 0, :xxh64))
  cursor
}

// A block that no builder would write, with a checksum that matches.
fn cursor_on_forged(records: [u8], restarts: [u32]) -> BlockCursor {
  var section = copy records, cursor = BlockCursor()
  for restart in restarts { section.put_le32(restart) }
  section.put_le32(u32(restarts.size))
  seal(edit section, 0, 0, :xxh64)
  cursor.load(Block.decode(edit section, 0, :xxh64))
  cursor
}

fn BlockCursor.holds(self, word: Str) -> Bool {
  @key == word.bytes and @value() == word.upper_ascii().bytes
}

test "a block's cursor steps through every record and back again" {
  var cursor = cursor_on_words(each(1, 2, 3, 16))
  for word in words { expect cursor.next() and cursor.holds(word) }
  expect not cursor.next()
  for word in reverse words { expect cursor.previous() and cursor.holds(word) }
  expect not cursor.previous()
}

test "a block's cursor can turn around at any record" {
  var cursor = cursor_on_words(each(1, 3, 16))
  turn = each(0..words.size)
  cursor.seek_to_end()
  for word in reverse words[turn..] { expect cursor.previous() and cursor.holds(word) }
  for word in words[turn..] { expect cursor.next() and cursor.holds(word) }
}

// The keys are aaa…ab, …, aab, ab and b, so they all get their a's from the first record. A scan
// that goes back there for each key passes the limit on a test's work.
test "stepping back over a long run of shrinking keys is quick" {
  count = 400_000
  var builder = BlockBuilder(1 << 24, count), key = List.filled(count, u8('a'))
  for size in reverse 1..=count {
    key[size - 1] = 'b'
    expect builder.add(key[..size], size - 1, "")
  }

  var section = List<u8>(), cursor = BlockCursor()
  builder.finish(edit section, 0, :xxh64)
  cursor.load(Block.decode(edit section, 0, :xxh64))
  cursor.seek_to_end()
  for size in 1..=count {
    expect cursor.previous() and cursor.key.size == size
    expect cursor.key.ends_with(if size == 1 { "b" } else { "ab" })
  }

  expect not cursor.previous()
}

type Trend = growing | shrinking

// The block has a few MB, but its keys add up to over 100 GB. So a scan that does work for each
// byte of each key, or for each pair of records, passes the limit on a test's work.
test "a scan in either direction is quick, however the keys grow and shrink" {
  count = 300_000
  var builder = BlockBuilder(1 << 26, each(count, 4 * count))
  var key = List.filled(2 * count + 1, u8('a')), endings = [(key.size, u8('a'))].list()
  expect builder.add(key, 0, "")
  for trend in [each(Trend.all), each(Trend.all)] {
    for _ in 0..count {
      if trend == :growing {
        key.push('a')
      } else {
        key.truncate(key.size - 1)
        key[key.size - 1] += 1
      }

      expect builder.add(key, key.size - 1, "")
      endings.push((key.size, key[key.size - 1]))
    }
  }

  var section = List<u8>(), cursor = BlockCursor()
  builder.finish(edit section, 0, :xxh64)
  cursor.load(Block.decode(edit section, 0, :xxh64))
  for (size, byte) in endings {
    expect cursor.next() and cursor.key.size == size and cursor.key[size - 1] == byte
  }

  for (size, byte) in reverse endings {
    expect cursor.previous() and cursor.key.size == size and cursor.key[size - 1] == byte
  }
}

test "a seek lands between the smaller keys and the rest" {
  var cursor = cursor_on_words(each(1, 2, 3, 16))
  key = each(words + ["a", "ca", "cara", "cardi", "cardinals", "cas", "cz", "d", "dogs", "z"])
  smaller = words.count(word => word < key)

  expect cursor.seek(key) == words.has(key)
  for word in words[smaller..] { expect cursor.next() and cursor.holds(word) }
  expect not cursor.next()

  _ = cursor.seek(key)
  for word in reverse words[..smaller] { expect cursor.previous() and cursor.holds(word) }
  expect not cursor.previous()
}

test "a restart has to be a record with a whole key" {
  var cursor = cursor_on_forged([0, 1, 0, 'a', 1, 1, 0, 'b'], [0, each(4, 8, 0xffff_ffff)])
  expect cursor.seek("b") fails :damaged(0)
}

test "a block needs a record, and a restart at its start" {
  expect cursor_on_forged([], [0]) fails :damaged(0)
  expect cursor_on_forged([0, 0, 0], []) fails :damaged(0)
  expect cursor_on_forged([0, 0, 0, 0, 0, 0], [3]) fails :damaged(0)
}

test "a record that overruns its block is refused" {
  records: List<List<u8>> = [[0], [0, 0x80], [0, 2, 0, 'a'], [0, 1, 1, 'a'], [1, 0, 0]]
  var cursor = cursor_on_forged(each(records), [0])
  expect cursor.next() fails :damaged(0)
  cursor.seek_to_end()
  expect cursor.previous() fails :damaged(0)
}

test "a key can't share more bytes than the key before it has" {
  var cursor = cursor_on_forged([0, 1, 0, 'a', 2, 1, 0, 'b'], [0])
  expect cursor.next()
  expect cursor.next() fails :damaged(0)

  // A second try mustn't use what the first had parsed.
  cursor.seek_to_end()
  for _ in 0..2 { expect cursor.previous() fails :damaged(0) }
}

// Only the speed shows this on a sound block, so the first record here can't be parsed.
test "a seek and a step back begin at the nearest restart" {
  var cursor = cursor_on_forged([9, 0, 0, 0, 1, 0, 'b', 0, 1, 0, 'c'], [0, 3, 7])
  expect cursor.seek("b") and cursor.seek("c")
  expect cursor.previous() and cursor.key == "b".bytes
  expect cursor.previous() fails :damaged(0)
}

test "a step back refuses a restart that's inside a record" {
  var cursor = cursor_on_forged([0, 1, 4, 'a', 0, 1, 0, 'b'], [0, 4])
  expect cursor.seek("b")
  expect cursor.previous() fails :damaged(0)
}
