// A slow, plain model of salvage. It mustn't call the code that it checks.
import ../salvage_report { Place }
import ../reading { Reading }
import ./damage { Written }

// What README.md and NOTES.md say that salvage copies and reports, worked out a byte at a time. It
// knows what was written, so it needs no checksums.
pub fn predict(file: [u8], written: [Written]) -> (List<Reading>, List<Place>) {
  has_signature = file.starts_with("TANKLOG1")
  var copied = List<(Size, Written)>(), found = List<Place>()
  for at in 0..file.size {
    after = copied.size
    is_skipped_before =
      found.last() is some(Place { kind: :skipped(size), at: from, .. }) and from + size == at
    if written.first_where(w => file[at..].starts_with(w.bytes)) is some(next)
        and not copied.any(c => c.1.bytes == next.bytes) {
      follows = (has_signature and at == 8 and next.at == 8)
        or copied.any(((start, w)) => start + w.bytes.size == at and w.at + w.bytes.size == next.at)
      if not is_skipped_before and not follows { found.push(Place { kind: :missing, at, after }) }
      copied.push((at, next))
    } else if not (has_signature and at < 8)
        and not copied.any(((start, w)) => at < start + w.bytes.size) {
      from = if is_skipped_before and found.pop() is some(stretch) { stretch.at } else { at }
      found.push(Place { kind: :skipped(at + 1 - from), at: from, after })
    }
  }

  (copied.map(c => c.1.stored), found)
}
