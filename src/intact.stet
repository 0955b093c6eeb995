// Finds the intact records of a damaged file, wherever they now lie.
must not panic

import ./reading
import ./record

// An intact record. It starts at offset `at`, and was written at `origin`, modulo 2^32.
pub data Record { at: Size, origin: u32, payload: [u8] }

// Returns every intact record, in the order in which they start.
//
// Every offset is tried, even inside a record that was just found. If a record loses its first byte
// and the one before happens to end with the same, both are intact, and they overlap.
pub fn find(file: [u8]) -> List<Record> {
  var found = List<Record>(), text_end: Size = 0
  for at in 0..file.size - record.header_size {
    // Junk is full of huge lengths, and a checksum of each would take hours. But a payload can't
    // reach past a stray byte, and the search for the next of those never goes back.
    start = at + record.header_size
    if text_end < start { text_end = next_stray_byte(file, start) }
    end = start + record.payload_size(file[at..start])
    if end <= text_end and reading.has_braces(file[start..end]) and read(file, at) is some(next) {
      found.push(next)
    }
  }

  found
}

// Keeps the first of any records that have the same bytes. A reading that was added twice was
// written at two offsets, so its records differ.
pub fn without_duplicates(records: [Record]) -> List<Record> {
  var kept = List<Record>(), seen = Set<(u32, [u8])>()
  for next in records {
    if seen.add((next.origin, next.payload)) { kept.push(next) }
  }

  kept
}

// Returns the file's size if there's none.
fn next_stray_byte(file: [u8], from: Size) -> Size {
  require from <= file.size

  from + (file[from..].find_in(reading.stray_bytes) else file.size - from)
}

// Returns the record that starts at this offset, if it's intact.
fn read(file: [u8], at: Size) -> Record? {
  require at + record.header_size <= file.size

  origin = record.origin(file[at..at + record.header_size])
  :whole(payload) = record.read(Size(origin), file[at..]) else return none
  _ = try reading.decode(payload)
  Record { at, origin, payload }
}
