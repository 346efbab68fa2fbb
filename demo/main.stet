// A program that uses the package. It saves a year of hourly temperatures, and then asks about
// them.
import io
import sstable { Table, Writer }

const days_in_month = [31, 28, 31, 30, 31, 30, 31, 31, 30, 31, 30, 31]

// Keys sort as bytes, so numbers are padded to keep the hours in order.
fn save_readings(path: Path) {
  io.save_with(path, write => {
    var writer = Writer()
    for index, days in days_in_month {
      for hour in 0..24 * days {
        date = "2026-{(index + 1).zero_pad(2)}-{(hour / 24 + 1).zero_pad(2)}"
        degrees = 24 - 3 * (index - 6).abs() - (hour % 24 - 14).abs() / 2
        writer.add("{date} {(hour % 24).zero_pad(2)}:00", "{degrees} C")
        writer.drain(write)
      }
    }

    write(writer.finish())
  })
}

fn print_record(key: [u8], value: [u8]) {
  Console.print("  {key.utf8_lossy()}  {value.utf8_lossy()}")
}

fn ask_about(path: Path) {
  readings = Table.open(io.open(path))
  if readings.get("2026-07-04 12:00") is some(value) {
    Console.print("At noon on July 4 it was {value.utf8_lossy()}.")
  }

  Console.print("The first hours of March:")
  var cursor = readings.cursor()
  cursor.seek("2026-03")
  while cursor.next() and cursor.key() < "2026-03-01 03".bytes {
    print_record(cursor.key(), cursor.value())
  }

  Console.print("The last hours before it, latest first:")
  cursor.seek("2026-03")
  for _ in 0..3 {
    if cursor.previous() { print_record(cursor.key(), cursor.value()) }
  }

  summer = readings.bytes_between("2026-06", "2026-09")
  Console.print("The summer takes {summer.at_least} to {summer.at_most} bytes.")
}

fn main() {
  io.with_temp_folder(folder => {
    path: Path = "{folder}/readings.sbt"
    save_readings(path)
    ask_about(path)
  })
}
