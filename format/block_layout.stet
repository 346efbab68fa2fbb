// Says which bytes are a data block, and which records they hold. This file is only for the proofs.
// The builder claims to write such blocks, and the readers claim to read them.
import leb128
import ./record { Record, is_sorted }

// A record in a block, which leaves out the first `shared` bytes of its key.
pub spec data Stored { key: List<u8>, value: List<u8>, is_deletion: Bool, shared: Int }
  where 0 <= shared <= key.size and (value.size == 0 or not is_deletion)

pub spec fn Stored.suffix(self) -> [u8] { @key[@shared..] }

// The last of its three varints, which also says whether it's a deletion.
pub spec fn Stored.value_size_bytes(self) -> [u8] {
  if @is_deletion { [0x80, 0] } else { leb128.encoding(@value.size) }
}

pub spec fn Stored.bytes(self) -> [u8] {
  opaque

  claim result.size > @suffix().size + @value.size

  leb128.encoding(@shared)
    + leb128.encoding(@suffix().size)
    + @value_size_bytes()
    + @suffix()
    + @value
}

// Whether the bytes that it leaves out are those of the key before it.
pub spec fn Stored.can_follow(self, before: [u8]) -> Bool {
  @shared <= before.size and before[..@shared] == @key[..@shared]
}

pub spec fn bytes_of(stored: [Stored]) -> [u8] { stored.flat_map(each => each.bytes()) }

pub spec fn records_of(stored: [Stored]) -> [Record] {
  stored.map(each => Record { key: each.key, value: each.value, is_deletion: each.is_deletion })
}

// Where record n starts. For `stored.size`, it's where the last one ends.
pub spec fn start_of(stored: [Stored], n: Int) -> Int {
  opaque

  claim result >= 0

  bytes_of(stored[..n.clamp(0, stored.size)]).size
}

pub spec fn key_before(stored: [Stored], n: Int) -> [u8] {
  if 0 < n <= stored.size { stored[n - 1].key } else { [] }
}

// Whether these records can be a block's, in this order.
pub spec fn is_run(stored: [Stored]) -> Bool {
  every n in 0..stored.size {
    stored[n].can_follow(key_before(stored, n))
      and (n == 0 or stored[n - 1].key.less(stored[n].key))
  }
}

// Whether a record with a whole key starts at `position`.
pub spec fn is_restart(stored: [Stored], position: Int) -> Bool {
  opaque

  any n in 0..stored.size { start_of(stored, n) == position and stored[n].shared == 0 }
}

pub spec fn u32_at(bytes: [u8], at: Int) -> Int {
  opaque

  claim result >= 0

  if 0 <= at <= bytes.size - 4 { little_endian(bytes[at..at + 4]) } else { 0 }
}

// A block's section includes its checksum, which is left to checksum.stet.
pub spec fn restart_count_in(section: [u8]) -> Int { u32_at(section, section.size - 8) }

pub spec fn records_size_in(section: [u8]) -> Int {
  max(section.size - 8 - 4 * restart_count_in(section), 0)
}

pub spec fn restart_in(section: [u8], n: Int) -> Int {
  u32_at(section, records_size_in(section) + 4 * n)
}

pub spec fn stored_in(section: [u8]) -> [Stored] {
  opaque

  parse(section[..records_size_in(section)], [])
}

// Whether it holds a run of records and nothing else, and each restart is at a whole key.
pub spec fn is_block(section: [u8]) -> Bool {
  opaque

  claim if result {
    restart_count_in(section) > 0 and records_size_in(section) > 0
  }

  claim if result { stored_in(section).size > 0 and restart_in(section, 0) == 0 }

  stored = stored_in(section)
  stored.size > 0
    and is_run(stored)
    and section[..records_size_in(section)] == bytes_of(stored)
    and restart_count_in(section) > 0
    and restart_in(section, 0) == 0
    and every n in 0..restart_count_in(section) { is_restart(stored, restart_in(section, n)) }
}

// Reads records until the bytes end or stop making sense.
spec fn parse(bytes: [u8], before: [u8]) -> [Stored] {
  opaque

  decreases bytes.size

  first = parse_first(bytes, before) else return []
  if first.bytes().size > bytes.size { return [] }
  [first] + parse(bytes[first.bytes().size..], first.key)
}

spec fn parse_first(bytes: [u8], before: [u8]) -> Stored? {
  opaque

  after_shared = past_varint(bytes)
  after_suffix_size = past_varint(after_shared)
  body = past_varint(after_suffix_size)
  shared = Int(leb128.first(bytes))
  suffix_size = Int(leb128.first(after_shared))
  end = suffix_size + Int(leb128.first(after_suffix_size))
  if shared > before.size or end > body.size { return none }
  is_deletion = end == suffix_size and leb128.end(after_suffix_size, 0) == 2
  Stored {
    key: before[..shared] + body[..suffix_size],
    value: body[suffix_size..end],
    is_deletion,
    shared,
  }
}

pub spec fn past_varint(bytes: [u8]) -> [u8] { bytes[leb128.end(bytes, 0)..] }

pub proof fn varint_reads_back(n: Int, rest: [u8]) {
  require 0 <= n < 1 << 64

  claim leb128.first(leb128.encoding(n) + rest) == n
  claim leb128.end(leb128.encoding(n) + rest, 0) == leb128.encoding(n).size
  claim past_varint(leb128.encoding(n) + rest) == rest
}

// The three numbers at the start of a record read back, and its suffix and value follow them.
pub proof fn header_reads_back(stored: Stored, bytes: [u8]) {
  require stored.bytes().is_prefix_of(bytes), stored.shared + bytes.size < 1 << 64

  spec after_shared = past_varint(bytes)
  spec after_suffix_size = past_varint(after_shared)

  claim leb128.end(bytes, 0) > 0 and leb128.first(bytes) == stored.shared
  claim leb128.end(after_shared, 0) > 0 and leb128.first(after_shared) == stored.suffix().size
  claim leb128.end(after_suffix_size, 0) > 0
  claim leb128.first(after_suffix_size) == stored.value.size
  claim stored.is_deletion == (stored.value.size == 0 and leb128.end(after_suffix_size, 0) == 2)
  claim past_varint(after_suffix_size)
    == stored.suffix() + stored.value + bytes[stored.bytes().size..]
}

// Only a deletion has no value, and the mark just before its suffix.
pub proof fn mark_reads_back(stored: Stored, before: [u8]) {
  spec header = stored.bytes()[..stored.bytes().size - stored.suffix().size - stored.value.size]
  claim stored.is_deletion == (stored.value.size == 0 and (before + header).ends_with([0x80, 0]))

  varint_ends_low(stored.suffix().size)
}

proof fn varint_ends_low(n: Int) {
  require n >= 0

  claim leb128.encoding(n)[leb128.encoding(n).size - 1] < 0x80

  if n >= 128 { varint_ends_low(n / 128) }
}

proof fn parse_reads_back(stored: [Stored], n: Int) {
  require is_run(stored), 0 <= n <= stored.size
  require key_before(stored, n).size + bytes_of(stored[n..]).size < 1 << 64
  decreases stored.size - n

  claim parse(bytes_of(stored[n..]), key_before(stored, n)) == stored[n..]

  bytes = bytes_of(stored[n..])
  if n < stored.size {
    prove bytes == stored[n].bytes() + bytes_of(stored[n + 1..])
    header_reads_back(stored[n], bytes)

    parse_reads_back(stored, n + 1)
  }
}

pub proof fn stored_reads_back(section: [u8], stored: [Stored]) {
  require is_run(stored), section.size < 1 << 64
  require section[..records_size_in(section)] == bytes_of(stored)

  claim stored_in(section) == stored

  parse_reads_back(stored, 0)
}

// A record that's added leaves the earlier ones as they were.
pub proof fn adding_keeps_restarts(stored: [Stored], added: Stored, position: Int) {
  claim if is_restart(stored, position) { is_restart(stored + [added], position) }
  claim if added.shared == 0 { is_restart(stored + [added], bytes_of(stored).size) }
}

// How many records are wholly before `position`.
pub spec fn count_before(stored: [Stored], position: Int) -> Int {
  opaque

  claim 0 <= result <= stored.size

  last_start_by(stored, position, stored.size)
}

spec fn last_start_by(stored: [Stored], position: Int, n: Int) -> Int {
  claim 0 <= result <= max(n, 0)

  if n <= 0 { return 0 }
  if start_of(stored, n) <= position { n } else { last_start_by(stored, position, n - 1) }
}

// Whether `position` is between two records, or at one end.
pub spec fn is_gap(stored: [Stored], position: Int) -> Bool {
  start_of(stored, count_before(stored, position)) == position
}

pub proof fn starts_rise(stored: [Stored], low: Int, high: Int) {
  require 0 <= low < high <= stored.size
  decreases high

  claim start_of(stored, low) < start_of(stored, high)

  if low < high - 1 { starts_rise(stored, low, high - 1) }
}

proof fn last_start_is_found(stored: [Stored], n: Int, limit: Int) {
  require 0 <= n <= limit <= stored.size
  decreases limit

  claim last_start_by(stored, start_of(stored, n), limit) == n

  if n < limit { last_start_is_found(stored, n, limit - 1) }
}

// A position tells which gap it is, and whether that's at an end.
pub proof fn gap_is_known(section: [u8], n: Int) {
  require is_block(section), 0 <= n <= stored_in(section).size

  spec position = start_of(stored_in(section), n)
  claim count_before(stored_in(section), position) == n
  claim position <= records_size_in(section)
  claim (position == 0) == (n == 0)
  claim (position == records_size_in(section)) == (n == stored_in(section).size)

  stored = stored_in(section)

  last_start_is_found(stored, n, stored.size)
}

// A record's key is built on the one before it, and sorts after that.
pub proof fn record_follows(section: [u8], n: Int) {
  require is_block(section), 0 <= n < stored_in(section).size

  spec stored = stored_in(section)
  claim stored[n].can_follow(key_before(stored, n))
  claim n == 0 or stored[n - 1].key.less(stored[n].key)
}

// Each byte of a key is stored somewhere before its record ends.
proof fn key_fits_before_end(section: [u8], n: Int) {
  require is_block(section), 0 <= n <= stored_in(section).size
  decreases n

  claim key_before(stored_in(section), n).size <= start_of(stored_in(section), n)

  if n > 0 { key_fits_before_end(section, n - 1) }
}

// What a reader finds at the start of record n.
pub proof fn record_is_there(section: [u8], n: Int) {
  require is_block(section), 0 <= n < stored_in(section).size

  spec stored = stored_in(section)
  claim start_of(stored, n + 1) == start_of(stored, n) + stored[n].bytes().size
  claim start_of(stored, n + 1) <= records_size_in(section)
  claim stored[n].bytes().is_prefix_of(section[start_of(stored, n)..records_size_in(section)])
  claim stored[n].shared <= start_of(stored, n)

  prove section[..records_size_in(section)] == bytes_of(stored)
  key_fits_before_end(section, n)
}

// Whether a reader can begin at `position`, since a record with a whole key starts there.
pub spec fn can_begin_at(stored: [Stored], position: Int) -> Bool {
  is_gap(stored, position)
    and stored.get(count_before(stored, position)) is some(record)
    and record.shared == 0
}

pub proof fn can_begin_at_restart(section: [u8], number: Int) {
  require is_block(section), 0 <= number < restart_count_in(section)

  claim can_begin_at(stored_in(section), restart_in(section, number))

  stored = stored_in(section)
  prove every n in 0..stored.size { count_before(stored, start_of(stored, n)) == n } by {
    gap_is_known(section, n)
  }
}

pub proof fn block_is_sorted(section: [u8]) {
  require is_block(section)

  claim is_sorted(records_of(stored_in(section)))
}
