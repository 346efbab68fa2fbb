import system { FakeDisk, FakeStdout }

with Fs, Disk, FileInfo, FileControl = FakeDisk.new()

test "the demo reads back what it saved" {
  var stdout = FakeStdout.new()
  save_readings("readings.sbt")
  with Console = edit stdout { ask_about("readings.sbt") }
  expect stdout.out.utf8_lossy() == """
    At noon on July 4 it was 23 C.
    The first hours of March:
      2026-03-01 00:00  5 C
      2026-03-01 01:00  6 C
      2026-03-01 02:00  6 C
    The last hours before it, latest first:
      2026-02-28 23:00  5 C
      2026-02-28 22:00  5 C
      2026-02-28 21:00  6 C
    The summer takes 20452 to 28637 bytes.

    """
}
