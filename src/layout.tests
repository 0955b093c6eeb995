import ./testing/samples { SampleLog, log_of }

fn three_records() -> SampleLog { log_of([copy "one".bytes, [], copy "three".bytes]) }

test "records come back in order, with their offsets" (payloads: List<record.Payload>) {
  log = log_of(payloads)
  found = scan(log.file)
  expect found.entries.map(entry => copy entry.payload) == payloads
  expect found.entries.map(entry => entry.at) + [found.end] == log.offsets
}

test "a log that's built at once is the same as one that's appended to" (
  payloads: List<record.Payload>,
) {
  expect build(payloads.map(payload => payload[..])) == log_of(payloads).file
}

test "a file that's cut anywhere keeps the records before the cut" {
  log = three_records()
  for size in signature.size..=log.file.size {
    found = scan(log.file[..size])
    expect found.entries == scan(log.file).entries[..log.index_at(size)]
    expect found.end == log.offsets[log.index_at(size)]
  }
}

test "any changed byte before the last body is refused, at its record" {
  log = three_records()
  for position in signature.size..log.offsets[2] + record.header_size {
    for change in 1..=255 {
      var file = copy log.file
      file[position] ^= u8(change)
      expect scan(file) fails :bad_record(at, _) and at == log.offsets[log.index_at(position)]
    }
  }
}

test "a bad length is refused even if the record after it is half-written" (length: u32) {
  log = three_records()
  if length == 0 { return }  // That's the true length.
  for size in log.offsets[2]..=log.file.size {
    var file = copy log.file[..size]
    file.store_le32(log.offsets[1], length)
    expect scan(file) fails :bad_record(23, :bad_length)
  }
}

test "a wiped end that begins before the last record is refused" {
  log = three_records()
  filler: u8 = each(0, 0xff)
  for from in signature.size..log.offsets[2] {
    var file = copy log.file
    file[from..].fill(filler)
    first_change = file.common_prefix(log.file).size
    expect scan(file) fails :bad_record(at, _) and at == log.offsets[log.index_at(first_change)]
  }
}

test "a record that's missing or repeated is refused" {
  log = three_records()
  expect scan(log.file[..23] + log.file[35..]) fails :bad_record(23, _)
  expect scan(log.file + log.file[35..]) fails :bad_record(52, _)
}

test "a payload that holds a record doesn't confuse the scan" {
  inner = log_of([[], copy "inner".bytes]).file
  log = log_of([copy inner[16..]])  // This leaves the inner record at the offset it was made for.
  expect scan(log.file).entries.size == 1
  expect scan(log.file[..log.file.size - 1]) == Scan { entries: [], end: 8 }
}

test "a half-written signature is an empty log, and another file is no log" {
  for size in 0..signature.size {
    expect scan(signature[..size]) == Scan { entries: [], end: 0 }
  }

  expect scan([0; 8]) == Scan { entries: [], end: 0 }
  expect scan([0; 9]) fails :bad_signature
  expect scan("hi\n".bytes) fails :bad_signature
  expect scan("TANKLOG2".bytes) fails :bad_signature
}
