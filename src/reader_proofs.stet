// What `parse`, and so every command, makes of a log after a crash or with a gap in it. In each
// lemma, `settled` are the payloads of the earlier records, which hold `readings`. `next` is the
// payload of the record after them, and `left` is what the file now holds.
part of reader

// Whatever a crash leaves, a log that opens has every settled reading, and at most one more.
pub proof fn crash_loses_nothing(
  disk: crash.Disk,
  settled: [record.Payload],
  readings: [Reading],
  next: record.Payload,
  left: [u8],
) {
  require disk.keeps(settled, next), disk.can_leave(left), are_stored_as(readings, settled)

  claim if parse(left) returns contents {
    readings.is_prefix_of(contents.readings) and contents.readings.size <= readings.size + 1
  }

  if left.starts_with(layout.signature) { ends_in_one_record(disk, settled, next, left) }
}

// And it does open, with just those readings and perhaps the new one, barring a fluke.
pub proof fn crash_is_survived(
  disk: crash.Disk,
  settled: [record.Payload],
  readings: [Reading],
  next: record.Payload,
  new: Reading,
  left: [u8],
) {
  require disk.keeps(settled, next), disk.can_leave(left), are_stored_as(readings, settled)
  require reading.decode(next) == new, not is_fluke(settled, next, left)
  require left.size <= Size.max_items()

  claim parse(left) returns contents
    and (contents.readings == readings or contents.readings == readings + [new])

  if left.starts_with(layout.signature) {
    ends_in_one_record(disk, settled, next, left)
    at = layout.log_bytes(settled, settled.size).size
    if record.read(at, left[at..]) is :whole(found) {
      prove found == next
      opens_with(settled + [next], readings + [new], left)
    } else {
      opens_with(settled, readings, left)  // The rest is half-written, and is left out.
    }
  }
}

// A fluke takes garbage. If each lost byte reads as zero, only a false checksum can make one, and a
// body that's just cut short, as by a kill, never does. `append` checks the last `require`.
pub proof fn lost_bytes_are_no_fluke(settled: [record.Payload], next: record.Payload, left: [u8]) {
  spec whole = layout.log_bytes(settled, settled.size)
  spec meant = whole + record.record_bytes(whole.size, next)

  require left.size <= meant.size, left.size <= 8 or left.starts_with(layout.signature)
  require every i, byte in left { byte == meant[i] or byte == 0 }
  require not stored_form.has_misplaced_edge_spec(
    record.with_checksum_spec(whole.size, next),
    next.size,
  )

  claim if is_fluke(settled, next, left) {
    left.size == meant.size
      and left != meant
      and has_false_checksum(whole.size, next, left[whole.size + 8..])
  }

  layout.log_only_grows(settled, 0, settled.size)
  stored_form.zeros_make_no_edge(
    record.with_checksum_spec(whole.size, next),
    left[min(whole.size + 8, left.size)..],
    next.size,
  )
}

// However many bytes are missing behind a header, a later reading that still has its start is never
// trimmed with them. Nor is a body whose end has moved. The file is refused at that header.
pub proof fn gap_is_refused(
  settled: [record.Payload],
  readings: [Reading],
  next: record.Payload,
  left: [u8],
  position: Size,
) {
  spec whole = layout.log_bytes(settled, settled.size)

  require left.size <= Size.max_items(), are_stored_as(readings, settled)
  require left.starts_with(whole + record.header_bytes(whole.size, next))

  spec body = left[whole.size + 8..]

  require (position > 0 and stored_form.starts_reading(body, position))
    or (position != next.size and stored_form.ends_reading(body, position))

  // The exception is a checksum that matches all the same.
  claim body.starts_with(record.with_checksum_spec(whole.size, body.first_items(next.size)))
    or (parse(left) fails Refused { at, .. } and at == whole.size)

  prove stored_form.has_misplaced_edge_spec(body, next.size)
}

// The log that a salvage writes opens with all the readings that it copied, and nothing else.
pub proof fn salvaged_log_opens(damaged: [u8], copied: [intact.Record], log: [u8]) {
  spec payloads = intact.payloads_of(copied)

  require intact.are_first_copies(copied, damaged)
  require log.size <= Size.max_items(), log == layout.log_bytes(payloads, copied.size)

  claim parse(log) returns contents
    and are_stored_as(contents.readings, payloads)
    and contents.half_written_end is none

  opens_with(payloads, payloads.filter_map(payload => reading.decode(payload)), log)
}

// Whether the bytes that a crash spoiled pass for something else: for another file in place of the
// signature, for another payload with the right checksum, or for the edge of a reading.
spec fn is_fluke(settled: [[u8]], next: [u8], left: [u8]) -> Bool {
  if not left.starts_with(layout.signature) {
    return not layout.is_half_written_signature_spec(left)
  }

  at = layout.log_bytes(settled, settled.size).size
  body = left[min(at + 8, left.size)..]
  stored_form.has_misplaced_edge_spec(body, next.size) or has_false_checksum(at, next, body)
}

spec fn has_false_checksum(at: Int, next: [u8], body: [u8]) -> Bool {
  body.size == next.size + 4
    and body[..next.size] != next
    and body == record.with_checksum_spec(at, body[..next.size])
}

// After the settled records, a crash leaves one record at most, and it doesn't scan as damaged.
proof fn ends_in_one_record(
  disk: crash.Disk,
  settled: [record.Payload],
  next: record.Payload,
  left: [u8],
) {
  require disk.keeps(settled, next), disk.can_leave(left), left.starts_with(layout.signature)

  spec whole = layout.log_bytes(settled, settled.size)
  claim left.starts_with(whole)
  claim left.size <= whole.size + 8
    or left[whole.size..].starts_with(record.header_bytes(whole.size, next))
  claim record.read(whole.size, left[whole.size..]) is not :damaged(_)
  claim if record.read(whole.size, left[whole.size..]) is :whole(found) {
    found.size == next.size
      and left == layout.log_bytes(settled + [found], settled.size + 1)
      and left[whole.size + 8..] == record.with_checksum_spec(whole.size, found)
  }

  if left.size > whole.size + 8 {
    record.half_written_body_is_never_damage(whole.size, next, left[whole.size..])
  }

  if record.read(whole.size, left[whole.size..]) is :whole(found) {
    layout.later_payloads_are_ignored(settled, settled + [found], settled.size)
  }
}

proof fn opens_with(written: [record.Payload], readings: [Reading], left: [u8]) {
  spec whole = layout.log_bytes(written, written.size)

  require left.size <= Size.max_items(), left.starts_with(whole), are_stored_as(readings, written)
  require record.read(whole.size, left[whole.size..]) is :half_written
  require not has_lost_bytes(left[whole.size..])

  claim parse(left) returns contents and contents.readings == readings
}
