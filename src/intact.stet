// Finds the intact records of a damaged file, wherever they now lie.
must not panic

import ./reading
import ./record
import ./stored_form

// An intact record. It starts at offset `at`, and was written at `origin`, modulo 2^32.
pub data Record { at: Size, origin: u32, payload: [u8] }

pub spec fn Record.bytes(self) -> [u8] { record.record_bytes(@origin, @payload) }

pub spec fn payloads_of(records: [Record]) -> [[u8]] { records.map(next => next.payload) }

// It holds a reading, and all its bytes are together, just as a writer would have written them.
pub spec fn Record.is_intact_in(self, file: [u8]) -> Bool {
  @at <= file.size
    and @payload.size <= 0xffff_ffff
    and file[@at..].starts_with(@bytes())
    and reading.decode(@payload) is not none
}

// Whether these are a file's intact records, in order, and each only where its bytes first appear.
// That every reading looks like JSON is only tested.
pub spec fn are_first_copies(copied: [Record], file: [u8]) -> Bool {
  (every kept in copied { kept.is_intact_in(file) })
    and are_in_order(copied)
    and are_distinct(copied)
    and every wanted: Record {
      if wanted.is_intact_in(file) and stored_form.looks_like_json(wanted.payload) {
        has_copy_of(copied, wanted)
      }
    }
}

pub spec fn are_in_order(records: [Record]) -> Bool {
  every j in 0..records.size {
    every i in 0..j { records[i].at < records[j].at }
  }
}

spec fn are_distinct(records: [Record]) -> Bool {
  every j in 0..records.size {
    every i in 0..j { not are_same(records[i], records[j]) }
  }
}

spec fn has_copy_of(records: [Record], wanted: Record) -> Bool {
  any kept in records { are_same(kept, wanted) and kept.at <= wanted.at }
}

spec fn are_same(a: Record, b: Record) -> Bool { a.origin == b.origin and a.payload == b.payload }

// Returns every intact record, in the order in which they start.
//
// Every offset is tried, even inside a record that was just found. If a record loses its first byte
// and the one before happens to end with the same, both are intact, and they overlap.
pub fn find(file: [u8]) -> List<Record> {
  claim are_in_order(result) and every next in result { next.is_intact_in(file) }
  claim every wanted: Record {
    if wanted.is_intact_in(file) and stored_form.looks_like_json(wanted.payload) {
      result.has(wanted)
    }
  }

  var found = List<Record>(), text_end: Size = 0
  for at in 0..file.size - record.header_size {
    invariant text_end < at + 8 or text_end == file.size or file[text_end] < 9
    invariant are_in_order(found)
      and every next in found { next.is_intact_in(file) and next.at < at }
    invariant every wanted: Record {
      if wanted.at < at
          and wanted.is_intact_in(file)
          and stored_form.looks_like_json(wanted.payload) {
        found.has(wanted)
      }
    }

    // Junk is full of huge lengths, and a checksum of each would take hours. But a payload can't
    // reach past a stray byte, and the search for the next of those never goes back.
    start = at + record.header_size
    if text_end < start { text_end = next_stray_byte(file, start) }
    end = start + record.payload_size(file[at..start])
    prove every wanted: Record {
      if wanted.at == at and wanted.is_intact_in(file) { wanted.payload == file[start..end] }
    }

    if end <= text_end
        and stored_form.has_braces(file[start..end])
        and read(file, at) is some(next) {
      found.push(next)
    }
  }

  found
}

// Keeps the first of any records that have the same bytes. A reading that was added twice was
// written at two offsets, so its records differ.
pub fn without_duplicates(records: [Record]) -> List<Record> {
  proved require are_in_order(records)
  claim are_in_order(result) and are_distinct(result)
  claim every next in result { records.has(next) }
  claim every next in records { has_copy_of(result, next) }

  var kept = List<Record>(), seen = Set<(u32, [u8])>()
  for done, next in records {
    invariant every earlier in kept { records[..done].has(earlier) }
    invariant every earlier in records[..done] { has_copy_of(kept, earlier) }
    invariant every key: (u32, [u8]) {
      seen.has(key) == any earlier in kept { (earlier.origin, earlier.payload) == key }
    }

    if seen.add((next.origin, next.payload)) { kept.push(next) }
  }

  kept
}

// Returns the file's size if there's none.
fn next_stray_byte(file: [u8], from: Size) -> Size {
  require from <= file.size

  from + (file[from..].find_in(stored_form.stray_bytes) else file.size - from)
}

// Returns the record that starts at this offset, if it's intact.
fn read(file: [u8], at: Size) -> Record? {
  require at + record.header_size <= file.size

  claim if result is some(next) { next.at == at and next.is_intact_in(file) }
  claim every wanted: Record {
    if wanted.at == at and wanted.is_intact_in(file) { result == wanted }
  } by {
    record.reads_back_anywhere(wanted.origin, wanted.payload, file[at..])
  }

  origin = record.origin(file[at..at + record.header_size])
  :whole(payload) = record.read(Size(origin), file[at..]) else return none
  _ = try reading.decode(payload)
  Record { at, origin, payload }
}
