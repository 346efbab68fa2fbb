import system { FakeDisk, FakeStdout }

with Fs, Disk, FileInfo, FileControl = FakeDisk.new()

test "the store gives the same answers once it's compacted" {
  var stdout = FakeStdout.new()
  io.make_folders("store")
  with Console = edit stdout { run_store("store") }
  expect io.list_names("store") == ["3.sbt"]
  expect stdout.out.utf8_lossy() == """
    no banana
    apple is green
    cherry is red
    apple is green
    cherry is red

    """
}
