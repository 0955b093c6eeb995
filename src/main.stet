// The command that drives the storage engine.
import cli
import io
import time
import ./drafts
import ./export
import ./salvage_report { Place }
import ./messages { counted, warn }
import ./reader
import ./reading { Reading }
import ./salvage
import ./sheet
import ./storage

// Only the engine touches the log, so its claims cover every command.
claim never uses files except [
  reader.read,
  storage.open,
  storage.Writer.append,
  salvage.to_new_log,
  export.to_file,
]

// Keeps water chemistry readings in a log that survives crashes.
data Options { file: cli.File, command: Command }

type Command =
  | add(tank: reading.Tank, values: ValueWords, Add)  // append a reading, such as: reef pH=8.2 KH=9
  | list                                              // print every reading, in the order added
  | check                                             // verify every record, and change nothing
  | salvage(new: cli.File)                            // copy the intact readings to a new log
  | export(out: cli.File?)                            // print the readings as CSV, or save to OUT

type ValueWords = List<Text> where it.size > 0

data Add {
  time: time.Timestamp?,  // when it was taken, such as 2027-01-06T08:30:00Z, if not just now
}

Options is cli.Cli { file as "FILE", command as "COMMAND" }
Add is cli.Cli { time as "--time TIME" }

// The command line doesn't describe a reading.
data BadReading { message: Text }

fn new_reading(tank: reading.Tank, words: ValueWords, options: Add) -> Reading {
  values = words.map(word => reading.parse_value(word)
    else fail BadReading { message: "expected a value such as pH=7.2, but got \"{word}\"" })
  Reading {
    tank,
    time: options.time else time.Timestamp.of(Clock.now().round_down(1s)),
    values: reading.Values.of(values) else fail BadReading { message: "a value is named twice" },
  }
}

fn add(path: Path, new: Reading) {
  // It confirms the reading only once it's synced, and by the place that it has from then on.
  claim before Console.print(line) {
    any storage.Writer.append(_, appended) returned writer {
      appended == new
        and line == "synced reading {writer.count}"
        and storage.is_always_at(writer.file_bytes(), writer.count, new)
    }
  }

  claim before storage.open(opened) { opened == path }
  claim storage.Writer.append.calls.size <= 1
  claim if succeeds { Console.print.calls.size == 1 }

  number = storage.open(path).append(new).count
  Console.print("synced reading {number}")
}

fn list(path: Path) {
  claim never uses files except [reader.read]

  // Line N is reading N.
  claim if succeeds {
    any reader.read(from) returned contents { from == path and has_printed(contents.readings) }
  }

  contents = reader.read(path)
  for done, stored in contents.readings {
    invariant has_printed(contents.readings[..done])

    Console.print(stored.line())
  }

  warn_of_half_written_end(contents)
}

fn warn_of_half_written_end(contents: reader.Contents) {
  if contents.half_written_end is some(end) { warn(trim_notice(end)) }
}

fn trim_notice(end: reader.HalfWrittenEnd) -> Text { "the next add will trim {end.describe()}" }

spec fn has_printed(readings: [Reading]) -> Bool {
  Console.print.calls.size == readings.size
    and every i, stored in readings { Console.print.calls[i].args.t == stored.line() }
}

fn check(path: Path) {
  claim never uses files except [reader.read]

  // It says nothing until the whole file has been accepted, and then gives the right count.
  claim before Console.print(_) { reader.read(path) returned _ }
  claim if succeeds {
    any reader.read(from) returned contents {
      from == path and Console.print("ok: {counted(contents.readings.size, "reading")}") called
    }
  }

  contents = reader.read(path)
  Console.print("ok: {counted(contents.readings.size, "reading")}")
  if contents.half_written_end is some(end) { Console.print(trim_notice(end)) }
}

fn salvage_log(path: Path, new_path: Path) {
  claim never uses files except [salvage.to_new_log]

  // It says nothing until the new log is synced, and then gives each place and the total.
  claim before Console.print(_) { salvage.to_new_log(path, new_path) returned _ }
  claim salvage.to_new_log.calls.size == 1
  claim if fails { Console.print never called }
  claim every salvage.to_new_log(_, _) returned salvaged {
    Console.print.calls.size == salvaged.places.size + 1
      and has_reported(salvaged.places)
      and Console.print.calls[salvaged.places.size].args.t
        == "salvaged {counted(salvaged.count, "reading")}"
  }

  salvaged = salvage.to_new_log(path, new_path)
  for done, place in salvaged.places {
    invariant Console.print.calls.size == done and has_reported(salvaged.places[..done])

    Console.print(place.line())
  }

  Console.print("salvaged {counted(salvaged.count, "reading")}")
}

spec fn has_reported(places: [Place]) -> Bool {
  Console.print.calls.size >= places.size
    and every i, place in places { Console.print.calls[i].args.t == place.line() }
}

fn print_table(path: Path) {
  claim never uses files except [reader.read]

  // It prints the header and then each reading's row, and nothing unless the file is accepted.
  claim if fails { Console.print never called }
  claim if succeeds {
    any reader.read(from) returned contents {
      from == path
        and has_printed_table(
          sheet.first_appearances(sheet.names_in(contents.readings)),
          contents.readings,
        )
    }
  }

  contents = reader.read(path)
  columns = sheet.Columns.of(contents.readings)
  Console.print(columns.header())
  for done, stored in contents.readings {
    invariant has_printed_table(columns.names, contents.readings[..done])

    Console.print(columns.row(stored))
  }

  warn_of_half_written_end(contents)
}

spec fn has_printed_table(names: [[u8]], readings: [Reading]) -> Bool {
  Console.print.calls.size == 1 + readings.size
    and Console.print.calls[0].args.t == sheet.header_for(names)
    and every i, stored in readings {
      Console.print.calls[1 + i].args.t == sheet.row_for(stored, names)
    }
}

fn save_table(path: Path, out: Path) {
  claim never uses files except [export.to_file]

  // It says nothing until the table is saved, and then just how many readings that has.
  claim before Console.print(line) {
    any export.to_file(from, to) returned contents {
      from == path and to == out and line == "exported {counted(contents.readings.size, "reading")}"
    }
  }

  claim Console.print.calls.size == if succeeds { 1 } else { 0 }

  contents = export.to_file(path, out)
  Console.print("exported {counted(contents.readings.size, "reading")}")
  warn_of_half_written_end(contents)
}

fn report(exit_code: u8, message: Str) -> u8 {
  warn(message)
  exit_code
}

fn report_damage(name: Str, damage: reader.Refused) -> u8 {
  warn("{name} is damaged at byte {damage.at}: {damage.reason}. Nothing was changed.")
  report(1, "to copy its intact readings to a new log, run: tanklog {name} salvage NEW")
}

fn main() -> u8 {
  // Only `add` can change the log.
  claim before storage.open(_) {
    any cli.read<Options>(_) returned options { options.command is :add(_, _, _) }
  }

  // Only `salvage` makes a new one.
  claim before salvage.to_new_log(_, _) {
    any cli.read<Options>(_) returned options { options.command is :salvage(_) }
  }

  // Only `export` with an OUT replaces a file.
  claim before export.to_file(_, _) {
    any cli.read<Options>(_) returned options { options.command is :export(some(_)) }
  }

  // The exit code is 0 only if the command that was asked for did its work.
  claim after cli.read<Options>(_) returned options {
    result != 0 or match options.command {
      :add(_, _, _) => add returned _
      :list => list returned _
      :check => check returned _
      :salvage(_) => salvage_log returned _
      :export(none) => print_table returned _
      :export(some(_)) => save_table returned _
    }
  }

  options = cli.read<Options>("tanklog") catch e { return cli.report(e) }
  path = options.file.path()
  {
    match options.command {
      :add(tank, words, add_options) => add(path, new_reading(tank, words, add_options))
      :list => list(path)
      :check => check(path)
      :salvage(new) => salvage_log(path, new.path())
      :export(none) => print_table(path)
      :export(some(out)) => save_table(path, out.path())
    }
  } catch e {
    return match e {
      reader.Refused(damage) => report_damage(options.file.text(), damage)
      salvage.NothingToSalvage(_) =>
        report(1, "nothing to salvage: {options.file.text()} has no intact reading")
      drafts.SourceIsDraft(_) =>
        report(3, "{options.file.text()} was left by a save that didn't finish. Rename it first.")
      export.WouldReplaceLog(log) =>
        report(3, "{log.name} is a tank log, so export won't replace it. Nothing was changed.")
      storage.CannotWarn(_) => 3  // There's nowhere to say why.
      BadReading(bad) => report(2, bad.message)
      storage.TooLarge(_) => report(2, "a reading has to take less than 4 GiB")
      io.Error(failure) => report(3, "{failure}")
    }
  }

  0
}
