// Saves a compaction's tables as README.md does, while reads, writes and saves fail.
import io
import sstable { Compaction, Stack, StackError, TableNotWritten }
import system { FakeDisk }
import ./helpers/compacting { Settings, table_bytes }
import ./helpers/layers { Layers, files_of, saved_tables }
import ./helpers/samples { numbered }
import ./helpers/watched { Drive, FakeDrive, Full, Watched, open_all }

with Drive = FakeDrive {}, Fs, Disk, FileInfo, FileControl = FakeDisk.new()

// Where a save fails: before it asks for any bytes, after some writes, or once it has them all.
type Fault = at_start | after_writes(u8) | at_end

fn save_next(
  edit compaction: Compaction<Watched>,
  fault: Fault?,
  edit saved: List<List<u8>>,
) -> Bool {
  compaction.save_next(next => {
    var file = List<u8>(), writes = 0
    if fault == :at_start { fail Full {} }
    next.write_to(bytes => {
      if fault is some(:after_writes(count)) and writes == count % 4 { fail Full {} }
      writes += 1
      file.extend(bytes)
    })

    if fault is not none { fail Full {} }
    saved.push(file)
  })
}

fn two_tables() -> List<List<u8>> { [numbered(0, 4680), numbered(4680, 5000)] }

test "a save that fails at any point is reported, and its table comes again" {
  tables = open_all([numbered(0, 5000)])
  var compaction = Stack.of(tables).compaction(target_size: 32_768), saved = List<List<u8>>()
  failing = each(0, 1)
  fault = each(Fault.at_end, :at_start, :after_writes(0), :after_writes(1))
  for number in 0..2 {
    if number == failing {
      expect save_next(edit compaction, fault, edit saved) fails Full {}
    }

    expect save_next(edit compaction, none, edit saved)
  }

  expect not save_next(edit compaction, none, edit saved) and saved == two_tables()
}

test "a table whose read failed comes again, and each is saved once" {
  tables = open_all([numbered(0, 5000)])
  Drive.failing = [each(0..10)]
  var compaction = Stack.of(tables).compaction(target_size: 32_768), saved = List<List<u8>>()
  var failures = 0
  loop {
    {
      if not save_next(edit compaction, none, edit saved) { break }
    } catch StackError(_) {
      failures += 1
    }
  }

  expect failures == 1 and saved == two_tables()
}

test "if every save fails, the compaction never ends" {
  tables = open_all([numbered(0, 5000)])
  var compaction = Stack.of(tables).compaction(target_size: 32_768), saved = List<List<u8>>()
  fault = each(Fault.at_end, :at_start, :after_writes(1))
  for _ in 0..10 {
    expect save_next(edit compaction, fault, edit saved) fails Full {}
  }
}

test "a save that hides a failure, or writes nothing, doesn't move a compaction on" {
  tables = open_all([numbered(0, 5000)])
  var compaction = Stack.of(tables).compaction(target_size: 32_768), saved = List<List<u8>>()
  for _ in 0..2 {
    expect compaction.save_next(_ => {}) fails TableNotWritten {}
    expect compaction.save_next(
      next => next.write_to(_ => fail Full {}) catch _ {}
    ) fails TableNotWritten {}
    expect save_next(edit compaction, none, edit saved)
  }

  expect not save_next(edit compaction, none, edit saved) and saved == two_tables()
  expect "{TableNotWritten {}}" == "a compaction's save returned without writing its whole table"
}

test "save_next can be mixed with next_table and write_table" {
  tables = open_all(files_of(["a=1 b=1 c=1"]))
  [a, b, c] = files_of(["a=1", "b=1", "c=1"]) else never
  var compaction = Stack.of(tables).compaction(block_size: 1, target_size: 1)
  var saved = List<List<u8>>()
  expect compaction.next_table()
  expect save_next(edit compaction, none, edit saved) and saved == [a] and compaction.has_table
  expect table_bytes(edit compaction) == a

  var taken = List<u8>()
  expect compaction.save_next(next => {
    next.write_to(bytes => taken.extend(bytes))
    fail Full {}
  }) fails Full {}

  expect taken == b
  expect compaction.next_table() and table_bytes(edit compaction) == b
  expect save_next(edit compaction, none, edit saved) and saved == [a, c]

  // This save would fail if it were called.
  for _ in 0..2 { expect not save_next(edit compaction, :at_start, edit saved) }
  expect not compaction.has_table
}

test "a save may write its table twice, and only its last write counts" {
  tables = open_all(files_of(["a=1 b=1 c=1"]))
  [a, b] = files_of(["a=1", "b=1"]) else never
  var compaction = Stack.of(tables).compaction(block_size: 1, target_size: 1), taken = List<u8>()
  expect compaction.save_next(next => for _ in 0..2 { next.write_to(bytes => taken.extend(bytes)) })
  expect taken == a + a

  taken.clear()
  expect compaction.save_next(next => {
    next.write_to(bytes => taken.extend(bytes))
    next.write_to(_ => fail Full {}) catch _ {}
  }) fails TableNotWritten {}

  expect taken == b

  var saved = List<List<u8>>()
  expect save_next(edit compaction, none, edit saved) and saved == [b]
}

test "whichever saves and reads fail, each failure is reported, and each table is saved once" (
  layers: Layers,
  settings: Settings,
  faults: List<Fault?>,
  failing_reads: List<u8>,
) {
  tables = open_all(layers.files())
  Drive.failing = failing_reads.map(n => n % 32)
  var compaction = settings.start(Stack.of(tables)), saved = List<List<u8>>()
  var left = faults.reversed()
  loop {
    fault = left.pop() else none
    has_saved = save_next(edit compaction, fault, edit saved) catch e {
      match e {
        StackError(error) => expect error.cause is :source(_)
        else => expect e is Full(_) and fault is not none
      }

      continue
    }

    if not has_saved { break }
    expect fault is none
  }

  expect saved == settings.expected(layers.records())
}

test "each of a compaction's files is whole or missing, on a disk that fails now and then" {
  tables = saved_tables()
  expected = files_of(["a=2 -b -c", "d=3 e= -f", "g=1"], block_size: 1)
  var saved = 0, has_failed = false
  simulate(() => {
    var compaction = Stack.of(tables).compaction(block_size: 1, target_size: 40)
    {
      while compaction.next_table() {
        io.save_with("new-{saved}.sbt", write => compaction.write_table(write))
        saved += 1
      }
    } catch _ {
      has_failed = true
    }
  })

  expect has_failed or saved == expected.size
  for n, file in expected {
    if n < saved or io.exists("new-{n}.sbt") { expect io.read("new-{n}.sbt") == file }
  }
}

test "a compaction that goes round again on a failing disk only ends with every table saved" {
  tables = saved_tables()
  expected = files_of(["a=2 -b -c", "d=3 e= -f", "g=1"], block_size: 1)
  var compaction = Stack.of(tables).compaction(block_size: 1, target_size: 40), saved = 0
  simulate(() => save_rest(edit compaction, edit saved))
  save_rest(edit compaction, edit saved)
  expect saved == expected.size
  for n, file in expected { expect io.read("new-{n}.sbt") == file }
}

// It goes round again after a failure, up to five times.
fn save_rest(edit compaction: Compaction<io.File>, edit saved: Int) {
  var failures = 0
  loop {
    path: Path = "new-{saved}.sbt"
    has_saved = compaction.save_next(
      next => io.save_with(path, write => next.write_to(write))
    ) catch e {
      expect e is io.Error(_) or (e is StackError(error) and error.cause is :source(_))
      failures += 1
      if failures < 5 { continue } else { return }
    }

    if not has_saved { return }
    saved += 1
  }
}
