import ./tests/helpers/samples { Sample }

test "the proofs and the tests are about the same bytes, in each version" (sample: Sample) {
  plan = Plan {
    version: match sample.version {
      :first => :first
      :second => if sample.records().any(record => record.is_deletion) { :third } else { :second }
      :fourth => :fourth
    },
    pairs: sample.records().map(record => Pair { key: record.key, value: record.answer() }),
    block_size: sample.max_block_size(),
    restart_interval: sample.interval(),
    failed_drains: [],
    drains: [],
  }

  expect write_file(plan) == sample.file()
}
