import ./tests/helpers/samples { Sample }

test "the proofs and the tests are about the same bytes, in each version" (sample: Sample) {
  plan = Plan {
    version: match sample.version {
      :first => :first
      :second => :second
      :third => :third
      :fourth => :fourth
    },
    pairs: sample.records().map(record => Pair { key: record.key, value: record.answer() }),
    block_size: sample.max_block_size(),
    restart_interval: sample.interval(),
    failed_drains: [],
    drains: [],
  }

  expect write_file(plan) == sample.file()
}
