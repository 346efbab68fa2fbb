// What a stack means: lists of records, newest first. This file is only for the proofs.
import ./record { Record, record_of }

// A key's record in the newest layer that has one.
pub spec fn deciding(layers: [List<Record>], key: [u8]) -> Record? {
  opaque

  newest = try layers.first_where(layer => record_of(layer, key) is not none)
  record_of(newest, key)
}

// What a lookup of the key gives.
pub spec fn answer_of(layers: [List<Record>], key: [u8]) -> List<u8>? {
  deciding(layers, key)?.answer()
}

// Whether none of the `count` newest layers has the key.
pub spec fn is_missing(layers: [List<Record>], count: Int, key: [u8]) -> Bool {
  0 <= count <= layers.size and every n in 0..count { record_of(layers[n], key) is none }
}

pub proof fn newest_decides(layers: [List<Record>], n: Int, key: [u8]) {
  require is_missing(layers, n, key)

  claim if n == layers.size { deciding(layers, key) is none }
  claim if n < layers.size and record_of(layers[n], key) is some(found) {
    deciding(layers, key) == found
  }
}
