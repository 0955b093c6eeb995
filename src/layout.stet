// The bytes of a whole log: a signature, and then records, one after another.
must not panic

import ./record

// The last character is the version of the format.
pub const signature: [u8] = "TANKLOG1".bytes

// A whole record, and the offset at which it starts.
pub data Entry { at: Size, payload: [u8] }

// The whole records of a file, in order. Any bytes from `end` on are half-written. `end` is 0 if
// the signature itself is.
pub data Scan { entries: List<Entry>, end: Size }

// Why a scan refuses a file.
pub type ScanError = bad_signature | bad_record(at: Size, checksum: record.BadChecksum)

pub fn scan(file: [u8]) -> Scan fails ScanError {
  // Take any file that begins with some written records. If it's accepted, they all come back first
  // and in order, and none of their bytes counts as half-written.
  claim every written: List<record.Payload> {
    if succeeds and file.starts_with(log_bytes(written, written.size)) {
      (result.end == log_bytes(written, written.size).size
          or result.end >= log_bytes(written, written.size).size + 12)
        and result.entries.size >= written.size
        and every i in 0..written.size { result.entries[i].payload == written[i] }
    }
  }

  // If a half-written record follows them, it is accepted, and ends just there. If a damaged one
  // does, it's refused just there. record_proofs.stet says which records those are.
  claim every written: List<record.Payload> {
    end = log_bytes(written, written.size).size
    if file.starts_with(log_bytes(written, written.size)) {
      match record.read(end, file[end..]) {
        :half_written => succeeds and result.end == end and result.entries.size == written.size
        :damaged(_) => fails :bad_record(position, _) and position == end
        :whole(_) => true
      }
    }
  }

  // Nothing is made up: what comes before `end` is just the log of the records that are returned.
  claim if succeeds and file.starts_with(signature) {
    file[..result.end] == log_bytes(result.payloads(), result.entries.size)
      and (every entry in result.entries { entry.payload.size <= 0xffff_ffff })
      and (every i, entry in result.entries { entry.at == log_bytes(result.payloads(), i).size })
      and record.read(result.end, file[result.end..]) is :half_written
  }

  claim if not file.starts_with(signature) {
    if is_half_written_signature_spec(file) {
      succeeds and result.end == 0 and result.entries.is_empty()
    } else {
      fails :bad_signature
    }
  }

  claim if succeeds { result.end <= file.size }

  prove every written: List<record.Payload> {
    log_bytes(written, written.size).starts_with(signature)
  }

  if not file.starts_with(signature) {
    if is_half_written_signature(file) { return Scan { entries: [], end: 0 } }
    fail :bad_signature
  }

  var entries = List<Entry>(), at: Size = signature.size
  loop {
    invariant every written: List<record.Payload> {
      if file.starts_with(log_bytes(written, written.size)) {
        end = log_bytes(written, written.size).size
        (every i in 0..min(entries.size, written.size) { entries[i].payload == written[i] })
          and if entries.size <= written.size {
            at == log_bytes(written, entries.size).size
          } else {
            at >= end + 12 and record.read(end, file[end..]) is :whole(_)
          }
      }
    }

    spec payloads = payloads_of(entries)

    invariant every entry in entries { entry.payload.size <= 0xffff_ffff }
    invariant file[..at] == log_bytes(payloads, entries.size)

    prove every written: List<record.Payload> {
      if file.starts_with(log_bytes(written, written.size)) and entries.size < written.size {
        record.read(at, file[at..]) is :whole(found)
          and found == written[entries.size]
          and at + 12 + found.size == log_bytes(written, entries.size + 1).size
      }
    } by {
      next_record_is_whole(file, written, entries.size)
    }

    match record.read(at, file[at..]) {
      :whole(payload) => {
        entries.push(Entry { at, payload })
        at += record.size_for(payload)
        prove every count in 0..=payloads.size {
          log_bytes(payloads_of(entries), count) == log_bytes(payloads, count)
        } by {
          later_payloads_are_ignored(payloads, payloads_of(entries), count)
        }
      }
      :half_written => return Scan { entries, end: at }
      :damaged(checksum) => fail :bad_record(at, checksum)
    }
  }
}

// Returns the log that holds just these payloads.
pub fn build(payloads: [[u8]]) -> List<u8> {
  require every payload in payloads { payload.size <= 0xffff_ffff }

  claim result == log_bytes(payloads, payloads.size)

  var file = copy signature
  for payload in payloads {
    next: record.Payload = copy payload
    file += record.header(file.size, next) + record.body(file.size, next)
  }

  file
}

// A crash while a log is created can leave part of the signature, with zeros for what was lost.
// Any other small file is someone else's, and mustn't be trimmed.
fn is_half_written_signature(file: [u8]) -> Bool {
  file.size <= signature.size
    and every i in 0..file.size { file[i] == signature[i] or file[i] == 0 }
}

// The same test, for proofs.
pub spec fn is_half_written_signature_spec(file: [u8]) -> Bool {
  file.size <= 8 and every i, byte in file { byte == 0 or byte == "TANKLOG1".bytes[i] }
}

pub spec fn Scan.payloads(self) -> [[u8]] { payloads_of(@entries) }

spec fn payloads_of(entries: [Entry]) -> [[u8]] { entries.map(entry => entry.payload) }

// The log that the first `count` of these payloads make.
pub spec fn log_bytes(written: [[u8]], count: Int) -> [u8] {
  decreases count
  claim if 0 <= count <= written.size { result.size >= 8 + 12 * count }

  if not 0 < count <= written.size { return signature }
  before = log_bytes(written, count - 1)
  before + record.record_bytes(before.size, written[count - 1])
}

pub proof fn log_only_grows(written: [record.Payload], fewer: Int, more: Int) {
  require 0 <= fewer <= more <= written.size

  claim log_bytes(written, more).starts_with(log_bytes(written, fewer))

  if fewer < more { log_only_grows(written, fewer, more - 1) }
}

pub proof fn later_payloads_are_ignored(fewer: [[u8]], more: [[u8]], count: Int) {
  require fewer.is_prefix_of(more), 0 <= count <= fewer.size

  claim log_bytes(more, count) == log_bytes(fewer, count)

  if count > 0 { later_payloads_are_ignored(fewer, more, count - 1) }
}

proof fn next_record_is_whole(file: [u8], written: [record.Payload], count: Size) {
  require file.starts_with(log_bytes(written, written.size)), count < written.size

  claim log_bytes(written, count + 1).size <= file.size
  claim log_bytes(written, count + 1).size
    == log_bytes(written, count).size + 12 + written[count].size
  claim record.read(log_bytes(written, count).size, file[log_bytes(written, count).size..])
      is :whole(found)
    and found == written[count]

  log_only_grows(written, count + 1, written.size)
  at = log_bytes(written, count).size
  record.reads_back(at, written[count], file[at..])
}
