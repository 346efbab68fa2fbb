// What a table means: a sorted list of records. This file is only for the proofs.

// A deletion's value is empty.
pub spec data Record { key: List<u8>, value: List<u8>, is_deletion: Bool }

// Each key sorts after the one before it.
pub spec fn is_sorted(records: [Record]) -> Bool {
  every n in 1..records.size { records[n - 1].key.less(records[n].key) }
}

// What a lookup of its key gives.
pub spec fn Record.answer(self) -> List<u8>? {
  if @is_deletion { none } else { @value }
}

pub spec fn record_of(records: [Record], key: [u8]) -> Record? {
  opaque

  claim if result is some(found) { found.key == key and records.has(found) }

  records.first_where(record => record.key == key)
}

pub spec fn value_of(records: [Record], key: [u8]) -> List<u8>? {
  record_of(records, key)?.answer()
}

// Whether `key` belongs in the gap that has this many records before it: after the one on its left,
// and no later than the one on its right.
pub spec fn belongs_at(records: [Record], gap: Int, key: [u8]) -> Bool {
  0 <= gap <= records.size
    and (gap == 0 or records[gap - 1].key.less(key))
    and (gap == records.size or not records[gap].key.less(key))
}

pub spec fn has_key_at(records: [Record], n: Int, key: [u8]) -> Bool {
  0 <= n < records.size and records[n].key == key
}

pub proof fn keys_rise(records: [Record], low: Int, high: Int) {
  require is_sorted(records), 0 <= low <= high < records.size
  decreases high

  claim low == high or records[low].key.less(records[high].key)

  if low < high { keys_rise(records, low, high - 1) }
}

// In a sorted list, the two records beside a gap decide for all the others.
pub proof fn neighbors_decide(records: [Record], gap: Int, key: [u8]) {
  require is_sorted(records), belongs_at(records, gap, key)

  claim every n in 0..records.size { records[n].key.less(key) == (n < gap) }
  claim every n in gap + 1..records.size { key.less(records[n].key) }
}

pub proof fn record_is_at_gap(records: [Record], gap: Int, key: [u8]) {
  require is_sorted(records), belongs_at(records, gap, key)

  claim if has_key_at(records, gap, key) {
    record_of(records, key) == records[gap]
  } else {
    record_of(records, key) is none
  }
}
