// Chooses the string that the directory keeps between two neighboring blocks.

// Whether it sorts after `left` and no later than `right`, and no shorter string does.
pub spec fn is_shortest_separator(left: [u8], separator: [u8], right: [u8]) -> Bool {
  opaque

  claim if result { left.less(separator) and not right.less(separator) }

  left.less(separator) and not right.less(separator) and every other: List<u8> {
    if left.less(other) and not right.less(other) { other.size >= separator.size }
  }
}

// Returns the shortest string that sorts after `left` and no later than `right`.
pub fn shortest_separator(left: [u8], right: [u8]) -> [u8] {
  from right
  require left < right

  claim is_shortest_separator(left, result, right)

  shared = left.common_prefix(right).size
  prove every other: List<u8> {
    if left < other and other <= right { other.size > shared }
  } by {
    between_is_longer(left, other, right, shared)
  }

  separator = right[..shared + 1]
  proof less_past(right, separator, shared + 1)
  separator
}

// A string between two others is longer than any prefix that those two share.
proof fn between_is_longer(left: [u8], between: [u8], right: [u8], shared: Int) {
  require 0 <= shared <= left.size, shared <= right.size, left[..shared] == right[..shared]

  claim if left.less(between) and not right.less(between) { between.size > shared }

  if shared > 0 and between.size > 0 {
    between_is_longer(left[1..], between[1..], right[1..], shared - 1)
  }
}
