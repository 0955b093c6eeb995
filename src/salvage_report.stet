// The places in a file that salvage reports, given the records that it copies.
import ./intact
import ./layout
import ./messages { counted }
import ./record

pub type Kind = skipped(size: Size) | missing

// A place where bytes were skipped or are missing. It's at offset `at`, and `after` copied records
// come before it.
pub data Place { kind: Kind, at: Size, after: Size }

pub fn Place.line(self) -> Text {
  what = match @kind {
    :skipped(size) => "skipped {counted(size, "byte")}"
    :missing => "bytes missing"
  }

  "{what} at byte {@at}, after {counted(@after, "reading")}"
}

// Returns the places in file order. `copied` are records of `file`, in the order in which they
// start.
pub fn locate(file: [u8], copied: [intact.Record]) -> List<Place> {
  proved require intact.are_in_order(copied), every next in copied { next.is_intact_in(file) }

  // If there's nothing to report, the file is just the log of these records.
  claim if result.is_empty() and not copied.is_empty() {
    file == layout.log_bytes(intact.payloads_of(copied), copied.size)
  }

  // A byte is reported as skipped just if it isn't kept.
  claim every position in 0..file.size {
    is_skipped(result, position) == not is_kept(file, copied, position)
  }

  // Everything before `end` is accounted for. What ends there was written just before
  // `next_origin`.
  var places = List<Place>(), end = 0, next_origin: u32? = none
  if file.starts_with(layout.signature) {
    end = layout.signature.size
    next_origin = u32(end)
  }

  for after, next in copied {
    invariant if places.is_empty() {
      if next_origin is none {
        after == 0 and end == 0
      } else {
        next_origin == u32.wrap(end)
          and file[..end] == layout.log_bytes(intact.payloads_of(copied), after)
      }
    }

    invariant every position in 0..file.size {
      if position < end {
        is_skipped(places, position) == not is_kept(file, copied, position)
      } else {
        not is_skipped(places, position) and not is_kept(file, copied[..after], position)
      }
    }

    if next.at > end {
      places.push(Place { kind: :skipped(next.at - end), at: end, after })
    } else if next.at < end or next.origin != next_origin {
      places.push(Place { kind: :missing, at: next.at, after })
    }

    size = record.size_for(next.payload)
    end = max(end, next.at + size)
    next_origin = u32.wrap(next.origin + size)
  }

  if end < file.size {
    places.push(Place { kind: :skipped(file.size - end), at: end, after: copied.size })
  }

  places
}

spec fn is_skipped(places: [Place], position: Int) -> Bool {
  any place in places {
    place.kind is :skipped(size) and place.at <= position < place.at + size
  }
}

// Whether this byte is part of a copied record, or of a whole signature at byte 0.
spec fn is_kept(file: [u8], copied: [intact.Record], position: Int) -> Bool {
  (position < 8 and file.starts_with(layout.signature))
    or any next in copied { next.at <= position < next.at + next.bytes().size }
}
