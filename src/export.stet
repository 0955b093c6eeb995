// Saves a log's table in a file, unless that would destroy readings. sheet.stet makes the table,
// and output.stet puts it in place.
import io
import ./drafts
import ./intact
import ./layout
import ./output
import ./reader { Contents }
import ./reading { Reading }
import ./sheet
import ./stored_form

// The file that a table would replace is a log.
pub data WouldReplaceLog { name: Text }

// Saves a log's readings as a table, and returns what the log holds. The table only replaces `out`
// once it's complete and synced.
pub fn to_file(path: Path, out: Path) -> Contents {
  // Its only write is one save of `out`, and it succeeds only if that did.
  claim never uses files except [files.read, io.File.lock, output.Held.replace]
  claim before output.Held.replace(_, _) { output.Held.replace never returned :saved }
  claim if succeeds { output.Held.replace returned :saved }

  // By then it has accepted this log, and found that what it holds is neither this log nor another.
  claim before output.Held.replace(held, _) {
    held.path == out
      and reader.read(path) returned _
      and io.is_same_file(path, out) returned false
      and last is_log(looked_at) returned false
      and identical(looked_at, held)
  }

  claim if succeeds {
    any reader.read(from) returned contents { from == path and contents == result }
  }

  contents = reader.read(path)

  // It goes round again if another command gets to `out` first.
  loop {
    // The save mustn't destroy readings, by replacing a log or by clearing one away as a draft.
    held = output.hold(out)
    if io.is_same_file(path, out) or is_log(held) { fail WouldReplaceLog { name: out.display() } }
    if drafts.is_draft(path) { fail drafts.SourceIsDraft {} }
    if held.replace(add => write_table(contents.readings, add)) is :saved { return contents }
  }
}

// It's written a row at a time, since empty cells can make it far larger than the log.
fn write_table(readings: [Reading], add: fn([u8]) fails io.Error) {
  columns = sheet.Columns.of(readings)
  add("{columns.header()}\n")
  for stored in readings { add("{columns.row(stored)}\n") }
}

// Whether it's a file that starts with the signature, or has a reading that salvage would find.
fn is_log(held: output.Held) -> Bool {
  :file(file) = held.occupant else return false
  file.read_exact(0, layout.signature.size) == layout.signature
    or (may_hold_reading(file) and not intact.find(file.read_all()).is_empty())
}

// This spares a table salvage's search, which needs it all in memory and can be slow on long text.
fn may_hold_reading(file: io.File) -> Bool {
  var lookout = stored_form.Lookout.new()
  file.read_with(piece => lookout.read(piece))
  lookout.has_seen_values
}
