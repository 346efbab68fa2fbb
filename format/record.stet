// What a table means: a sorted list of records. This file is only for the proofs.

pub spec data Record { key: List<u8>, value: List<u8> }

// Each key sorts after the one before it.
pub spec fn is_sorted(records: [Record]) -> Bool {
  every n in 1..records.size { records[n - 1].key.less(records[n].key) }
}
