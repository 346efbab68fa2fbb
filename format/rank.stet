// Gives a key a number that sorts as the key does, apart from ties. Numbers are much faster to
// search than strings, since they lie side by side and compare without a branch.
must only panic explicitly

// A key's rank is the eight bytes after `prefix`, which most of the keys should begin with. Those
// that don't all get the lowest rank or the highest.
pub fn rank(key: [u8], prefix: [u8]) -> u64 {
  claim result == rank_of(key, prefix)

  if key.starts_with(prefix) { return first_word(key[prefix.size..]) }
  if key < prefix { 0 } else { u64.max_value() }
}

// The first eight bytes as a big-endian number, with zeros for any that are missing.
fn first_word(bytes: [u8]) -> u64 {
  claim result == digits(bytes, 8) by { unfold digits 9 }

  bytes.load_le64_padded().swap_bytes()
}

// The rest of this file is only for the proofs.

pub spec fn rank_of(key: [u8], prefix: [u8]) -> Int {
  if key.starts_with(prefix) { return digits(key[prefix.size..], 8) }
  if key.less(prefix) { 0 } else { place_value(8) - 1 }
}

pub proof fn lower_rank_sorts_first(a: [u8], b: [u8], prefix: [u8]) {
  claim if rank_of(a, prefix) < rank_of(b, prefix) { a.less(b) }

  if a.starts_with(prefix) and b.starts_with(prefix) {
    lower_digits_sort_first(a[prefix.size..], b[prefix.size..], 8)
  }
}

spec fn place_value(count: Int) -> Int {
  claim result >= 1

  if count <= 0 { 1 } else { 256 * place_value(count - 1) }
}

// The first `count` bytes as a number in base 256.
spec fn digits(bytes: [u8], count: Int) -> Int {
  claim 0 <= result < place_value(count)

  if count <= 0 or bytes.size == 0 { return 0 }
  Int(bytes[0]) * place_value(count - 1) + digits(bytes[1..], count - 1)
}

proof fn lower_digits_sort_first(a: [u8], b: [u8], count: Int) {
  claim if digits(a, count) < digits(b, count) { a.less(b) }

  if count > 0 and a.size > 0 and b.size > 0 { lower_digits_sort_first(a[1..], b[1..], count - 1) }
}
