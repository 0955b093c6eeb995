// Opens a log file, recovers it after a crash, and appends readings to it.
import file_details
import io
import ./crash
import ./layout
import ./messages { try_to_warn }
import ./reader { HalfWrittenEnd, Refused, parse }
import ./reading { Reading }
import ./record
import ./stored_form

// A log that's open for appending. Every other reader and writer waits until it's dropped.
pub unique type Writer {
  file: io.Appender,
  pub readonly count: Size,             // how many readings it holds, all of them synced
  found: ProofOnly<List<u8>>,           // the file as `open` found it
  payloads: ProofOnly<List<List<u8>>>,  // those of all its records
}
  claim @file.synced_size == @file.size
  // The file has the records of `payloads` and nothing else, and `count` counts them.
  claim @file.contents(@found) == layout.log_bytes(@payloads, @payloads.size)
  claim @file.size == @file.contents(@found).size
  claim @count == @payloads.size
  claim every payload in @payloads { payload.size <= 0xffff_ffff }

// The warning of a trim couldn't be written, so nothing was trimmed.
pub data CannotWarn {}

// Opens a log for appending, and creates it if it's missing. Nothing is written until the whole
// file has been checked. A half-written end is trimmed, once a warning has been written.
pub fn open(path: Path) -> Writer {
  claim never uses files except [
    files.read,
    io.open_appender,
    io.Appender.cut_to,
    io.Appender.add,
    io.Appender.sync,
    io.sync_parent,
  ]
  claim io.File.read_all.calls.size <= 1

  // The file that it writes is the one that it reads, and it has that one's lock by then.
  claim before io.open_appender(opened) { opened == path }
  claim before io.File.read_all(_, _) { io.open_appender returned _ }

  // It refuses just what `parse` does, given this file's bytes, and otherwise counts its readings.
  claim every io.File.read_all(file, _) returned bytes {
    file.name == path.display()
      and if parse(bytes) returns contents {
        fails io.Error(_)
          or fails CannotWarn(_)
          or (succeeds and result.count == contents.readings.size)
      } else {
        fails Refused(refusal) and parse(bytes) fails refusal
      }
  }

  claim if not fails io.Error(_) { io.File.read_all returned _ }

  // A file keeps every byte if it's refused, or if the warning can't be written.
  claim (fails CannotWarn(_)) == (Stderr.write returned :failed(_))
  claim if fails Refused(_) or fails CannotWarn(_) {
    io.Appender.cut_to never called
      and io.Appender.add never called
      and io.Appender.sync never called
  }

  // No cut reaches into the whole records that the file was found to begin with.
  claim before io.Appender.cut_to(_, size) {
    any io.File.read_all(_, _) returned bytes {
      every written: List<record.Payload> {
        whole = layout.log_bytes(written, written.size)
        if written.size > 0 and bytes.starts_with(whole) { size >= whole.size }
      }
    }
  }

  // Nothing is cut off until its warning has been written, but for a signature that's written
  // again.
  claim before io.Appender.cut_to(_, _) {
    any io.File.read_all(_, _) returned bytes {
      bytes.is_empty()
        or bytes == layout.signature
        or (parse(bytes) returns contents
          and contents.half_written_end is not none
          and has_warned(contents.half_written_end))
    }
  }

  claim if succeeds {
    any io.File.read_all(_, _) returned bytes {
      parse(bytes) returns contents and has_warned(contents.half_written_end)
    }
  }

  // Whatever state an earlier crash left the disk in, no cut or write makes it any less safe.
  claim before io.Appender.cut_to(log, size) {
    every disk: crash.Disk {
      if may_be(disk, log) { disk.after_cut(size).is_as_safe_as(disk) }
    }
  }

  claim before io.Appender.add(log, data) {
    data == layout.signature and log.size == 0 and every disk: crash.Disk {
      if may_be(disk, log) { disk.after_add(data).is_as_safe_as(disk) }
    }
  }

  // The writer starts from a synced file, which still has every whole record that it had.
  claim if succeeds {
    is_synced() and io.sync_parent returned _ and any io.File.read_all(_, _) returned bytes {
      result.found == bytes
        and layout.scan(bytes) returns scan
        and result.payloads == scan.payloads()
    }
  }

  var file = io.open_appender(path)
  bytes = file.file.read_all()
  contents = parse(bytes)
  if bytes.size != file.size { fail file.file.error(:changed) }  // Something ignored the lock.

  // A record that decayed is trimmed too, so a failure or a kill mustn't leave a cut unreported.
  if contents.half_written_end is some(end) { warn_of_trim(end) }

  if bytes.size <= layout.signature.size {
    write_signature(edit file)
  } else if contents.half_written_end is some(end) {
    trim(edit file, end)
  }

  // This is needed even if nothing was changed. A writer that was killed may have left a whole
  // record unsynced, and a power cut mustn't spoil that once it's no longer the last.
  file.sync()

  // If the path is a link, that synced the link's folder, and not the one that holds the file.
  io.sync_parent(file_details.resolve_link(path))
  Writer {
    file,
    count: contents.readings.size,
    found: proof_only(bytes),
    payloads: proof_only(layout.scan(bytes).payloads()),
  }
}

fn warn_of_trim(end: HalfWrittenEnd) {
  if not try_to_warn("trimming {end.describe()}") { fail CannotWarn {} }
}

// Starts a log that has at most its signature. Even a whole one is written again, since the disk
// may have failed to save it. It would still read back, but a restart would lose it, and with it
// every reading that's added behind it.
fn write_signature(edit file: io.Appender) {
  file.sync()  // Otherwise a header that a killed writer cut off could come back behind zeros.
  file.cut_to(0)
  file.add(layout.signature)
}

// Cuts off a half-written record: the body, and then the header. A power cut in the
// middle of a single cut could leave the body behind a header of zeros, which would look like
// damage.
fn trim(edit file: io.Appender, end: HalfWrittenEnd) {
  file.cut_to(end.at + min(end.size, record.header_size))
  file.sync()
  file.cut_to(end.at)
}

// The reading takes more bytes than a record's length can count.
pub data TooLarge {}

// Appends a reading, and returns the writer once it's synced. If this fails, the reading may or may
// not be in the log. The writer is gone then, so the only way on is to `open` it, which recovers.
pub fn Writer.append(take self, new: Reading) -> Writer {
  // It adds just this reading's record, and all of that is synced.
  claim if succeeds {
    result.file.added == old @file.added + record.record_bytes(old @file.size, new.encode())
      and result.file.synced_size == result.file.size
  }

  // Nothing is written behind bytes that a power cut could still spoil.
  claim before io.Appender.add(log, _) { log.synced_size == log.size }

  // At each step, a crash can spoil only the new record. At the end, that one is settled too.
  claim never uses files except [io.Appender.add, io.Appender.sync]
  claim before io.Appender.add(log, data) {
    has_synced_writes()
      and crash.synced(log.contents(@found)).after_add(data).keeps(@payloads, new.encode())
  }

  claim if succeeds {
    has_synced_writes()
      and result.found == old @found
      and result.payloads == old @payloads + [new.encode()]
  }

  // Its count is the new reading's place, whatever is added later.
  claim if succeeds { is_always_at(result.file_bytes(), result.count, new) }

  // No record is begun that would look like damage if it were cut short.
  claim before io.Appender.add(_, _) {
    not stored_form.has_misplaced_edge_spec(
      record.with_checksum_spec(@file.size, new.encode()),
      new.encode().size,
    )
  }

  payload = record.Payload.of(new.encode()) else fail TooLarge {}
  spec payloads = @payloads + [payload]
  proof layout.later_payloads_are_ignored(@payloads, payloads, @payloads.size)
  proof last_keeps_its_place(payloads, new)

  var file = take @file
  at = file.size
  body = record.body(at, payload)
  if stored_form.has_misplaced_edge(body, payload.size) {
    panic("this reading would look like damage if a crash cut it short")
  }

  // Don't merge these writes. A power cut could then keep the body and lose the header, and nothing
  // could tell that from a corrupted length.
  file.add(record.header(at, payload))
  file.sync()
  file.add(body)
  file.sync()

  Writer { file, count: @count + 1, found: @found, payloads: proof_only(payloads) }
}

// ## Terms for the claims above

pub spec fn Writer.file_bytes(self) -> [u8] { @file.contents(@found) }

// Whether this is reading `number`, counting from 1, of any log that opens and begins with `bytes`.
pub spec fn is_always_at(bytes: [u8], number: Int, new: Reading) -> Bool {
  every later: List<u8> {
    if later.starts_with(bytes) and parse(later) returns contents {
      contents.readings.get(number - 1) == new
    }
  }
}

// Whether it has written the warning of just this end, or no warning if there's none.
spec fn has_warned(half_written_end: HalfWrittenEnd?) -> Bool {
  if half_written_end is some(end) {
    Stderr.write.calls.size == 1
      and Stderr.write("tanklog: trimming {end.describe()}\n".bytes) returned :done
  } else {
    Stderr.write never called
  }
}

spec fn has_synced_writes() -> Bool {
  after io.Appender.add(_, _) returned _ { io.Appender.sync returned _ }
}

// Until `open` first syncs, the file may have changes that a killed writer left unsynced.
spec fn is_synced() -> Bool {
  io.Appender.sync returned _
    and has_synced_writes()
    and (after io.Appender.cut_to(_, _) returned _ { io.Appender.sync returned _ })
}

// Whether the disk may be in this state, going by what `open` has read and done so far.
spec fn may_be(disk: crash.Disk, log: io.Appender) -> Bool {
  (every io.File.read_all(_, _) returned found { disk.bytes == log.contents(found) })
    and (not is_synced() or disk == crash.synced(disk.bytes))
}

proof fn last_keeps_its_place(written: [record.Payload], new: Reading) {
  require written.size > 0, written[written.size - 1] == new.encode()

  claim is_always_at(layout.log_bytes(written, written.size), written.size, new)

  prove every later: List<u8> {
    if later.starts_with(layout.log_bytes(written, written.size))
        and parse(later) returns contents {
      contents.readings.get(written.size - 1) == new
    }
  } by {
    reading.reads_back(new)
  }
}
