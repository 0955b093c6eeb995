// The bytes of a whole log: a signature, and then records, one after another.
import ./record

// The last character is the version of the format.
pub const signature: [u8] = "TANKLOG1".bytes

// A whole record, and the offset at which it starts.
pub data Entry { at: Size, payload: [u8] }

// The whole records of a file, in order. Any bytes from `end` on are half-written. `end` is 0 if
// the signature itself is.
pub data Scan { entries: List<Entry>, end: Size }

pub type Damage = bad_signature | bad_record(at: Size, flaw: record.Flaw)

pub fn scan(file: [u8]) -> Scan fails Damage {
  if not file.starts_with(signature) {
    if is_unfinished_signature(file) { return Scan { entries: [], end: 0 } }
    fail :bad_signature
  }

  var entries = List<Entry>(), at: Size = signature.size
  loop {
    match record.read(at, file[at..]) {
      :whole(payload) => {
        entries.push(Entry { at, payload })
        at += record.size_for(payload)
      }
      :unfinished => return Scan { entries, end: at }
      :damaged(flaw) => fail :bad_record(at, flaw)
    }
  }
}

// A crash while a log is created can leave part of the signature, with zeros for what was lost.
// Any other small file is someone else's, and mustn't be trimmed.
fn is_unfinished_signature(file: [u8]) -> Bool {
  file.size <= signature.size
    and every i in 0..file.size { file[i] == signature[i] or file[i] == 0 }
}
