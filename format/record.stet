// What a table means: a sorted list of records. This file is only for the proofs.

pub spec data Record { key: List<u8>, value: List<u8> }

// Each key sorts after the one before it.
pub spec fn is_sorted(records: [Record]) -> Bool {
  every n in 1..records.size { records[n - 1].key.less(records[n].key) }
}

// Whether `key` belongs in the gap that has this many records before it: after the one on its left,
// and no later than the one on its right.
pub spec fn belongs_at(records: [Record], gap: Int, key: [u8]) -> Bool {
  0 <= gap <= records.size
    and (gap == 0 or records[gap - 1].key.less(key))
    and (gap == records.size or not records[gap].key.less(key))
}

pub spec fn has_key_at(records: [Record], n: Int, key: [u8]) -> Bool {
  0 <= n < records.size and records[n].key == key
}

pub proof fn keys_rise(records: [Record], low: Int, high: Int) {
  require is_sorted(records), 0 <= low <= high < records.size
  decreases high

  claim low == high or records[low].key.less(records[high].key)

  if low < high { keys_rise(records, low, high - 1) }
}
