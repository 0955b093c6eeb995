// The places in a file that salvage reports, given the records that it copies.
import ./intact
import ./layout
import ./messages { counted }
import ./record

pub type Kind = skipped(size: Size) | missing

// A faulty place at offset `at`, which `after` copied records come before.
pub data Fault { kind: Kind, at: Size, after: Size }

pub fn Fault.line(self) -> Text {
  what = match @kind {
    :skipped(size) => "skipped {counted(size, "byte")}"
    :missing => "bytes missing"
  }

  "{what} at byte {@at}, after {counted(@after, "reading")}"
}

// Returns the faults in file order. `copied` are records of `file`, in the order in which they
// start.
pub fn locate(file: [u8], copied: [intact.Record]) -> List<Fault> {
  // Everything before `end` is accounted for. What ends there was written just before
  // `next_origin`.
  var faults = List<Fault>(), end = 0, next_origin: u32? = none
  if file.starts_with(layout.signature) {
    end = layout.signature.size
    next_origin = u32(end)
  }

  for after, next in copied {
    if next.at > end {
      faults.push(Fault { kind: :skipped(next.at - end), at: end, after })
    } else if next.at < end or next.origin != next_origin {
      faults.push(Fault { kind: :missing, at: next.at, after })
    }

    size = record.size_for(next.payload)
    end = max(end, next.at + size)
    next_origin = u32.wrap(next.origin + size)
  }

  if end < file.size {
    faults.push(Fault { kind: :skipped(file.size - end), at: end, after: copied.size })
  }

  faults
}
