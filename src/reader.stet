// Reads a log without changing it, and decides whether it's sound, half-written or damaged.
part reader_proofs

import io
import ./crash
import ./intact
import ./layout
import ./messages { counted }
import ./reading { Reading }
import ./record
import ./stored_form

// The bytes at the end of a file that a crash left half-written.
pub data HalfWrittenEnd { at: Size, size: Size }

pub fn HalfWrittenEnd.describe(self) -> Text {
  "a half-written end of {counted(@size, "byte")} at byte {@at}"
}

pub data Contents { readings: List<Reading>, half_written_end: HalfWrittenEnd? }

// The file can't be opened, because of what's at this offset.
pub data Refused { at: Size, reason: Text }

// Returns what a log holds, without changing it.
pub fn read(path: Path) -> Contents {
  claim never uses files except [files.read, io.File.lock]
  claim before io.File.read_all(_, _) { io.File.lock returned _ }

  // It returns or refuses just what `parse` does, given this file's bytes.
  claim io.File.read_all.calls.size <= 1
  claim if not fails io.Error(_) {
    any io.File.read_all(file, _) returned bytes {
      file.name == path.display()
        and if succeeds {
          parse(bytes) returns contents and contents == result
        } else {
          fails Refused(refusal) and parse(bytes) fails refusal
        }
    }
  }

  claim if fails io.Error(_) { io.File.read_all never returned _ }

  parse(read_between_appends(path))
}

pub fn read_between_appends(path: Path) -> List<u8> {
  file = io.open(path)
  file.lock(shared: true)  // Without this, an append in progress would look like a crash.
  file.read_all()
}

// Returns what a file's bytes hold. reader_proofs.stet applies this to crashes and gaps.
pub fn parse(bytes: [u8]) -> Contents fails Refused {
  claim every written: List<record.Payload> {
    whole = layout.log_bytes(written, written.size)
    if succeeds and bytes.starts_with(whole) {
      result.readings.size >= written.size
        and (every i in 0..written.size { reading.decode(written[i]) == result.readings[i] })
        and (result.half_written_end is not some(end) or end.at >= whole.size)
    }
  }

  // Nothing is made up: the readings are just those of the records that the scan found.
  claim if succeeds {
    layout.scan(bytes) returns found
      and are_stored_as(result.readings, found.payloads())
      and result.is_half_written_between(found.end, bytes.size)
  }

  // Take a file that begins with some readings, and has no more whole records. If the rest is
  // half-written, it opens with just those readings. If not, it's refused just where they end.
  claim every written: List<record.Payload> {
    every readings: List<Reading> {
      whole = layout.log_bytes(written, written.size)
      if bytes.starts_with(whole) and are_stored_as(readings, written) {
        match record.read(whole.size, bytes[whole.size..]) {
          :whole(_) => true
          :half_written if not has_lost_bytes(bytes[whole.size..]) => succeeds
            and result.readings == readings
            and result.is_half_written_between(whole.size, bytes.size)
          else => fails Refused { at, .. } and at == whole.size
        }
      }
    }
  }

  claim if not bytes.starts_with(layout.signature) {
    if layout.is_half_written_signature_spec(bytes) {
      succeeds and result.readings.is_empty() and result.is_half_written_between(0, bytes.size)
    } else {
      fails Refused { at: 0, .. }
    }
  }

  found = layout.scan(bytes) catch e {
    fail match e {
      :bad_signature => Refused { at: 0, reason: "it doesn't start with a tank log's signature" }
      :bad_record(at, checksum) => Refused { at, reason: checksum.message }
    }
  }

  var readings = List<Reading>()
  for entry in found.entries {
    // Its checksums are right, so it isn't half-written, even if it's the last.
    stored = reading.decode(entry.payload)
      else fail Refused { at: entry.at, reason: "a record doesn't hold a reading" }
    readings.push(stored)
  }

  rest = bytes[found.end..]
  if has_lost_bytes(rest) {
    fail Refused { at: found.end, reason: "bytes are missing from a record" }
  }

  Contents {
    readings,
    half_written_end: if rest.size > 0 {
      HalfWrittenEnd { at: found.end, size: rest.size }
    } else {
      none
    },
  }
}

// Whether these payloads hold these readings, one each and in order.
pub spec fn are_stored_as(readings: [Reading], payloads: [[u8]]) -> Bool {
  readings.size == payloads.size
    and every i in 0..readings.size { reading.decode(payloads[i]) == readings[i] }
}

// Whether just the bytes from `from` up to `to` are reported as half-written.
pub spec fn Contents.is_half_written_between(self, from: Int, to: Int) -> Bool {
  if @half_written_end is some(end) {
    end.at == from and end.size == to - from and from < to
  } else {
    from == to
  }
}

// If bytes go missing from inside a record, its length can reach past the records after it, and it
// scans as half-written. But what followed the gap has moved up, which no crash does.
fn has_lost_bytes(rest: [u8]) -> Bool {
  if rest.size <= record.header_size { return false }
  size = record.payload_size(rest[..record.header_size])
  stored_form.has_misplaced_edge(rest[record.header_size..], size)
}
