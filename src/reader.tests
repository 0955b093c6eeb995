import system { FakeDisk }
import unix { FakeStderr }
import ./testing/log_file { add, add_with_name_sizes, read_log }
import ./testing/samples { large, log_of, named, sample, sample_json }

with Fs, Disk, FileInfo, FileControl = FakeDisk.new(), Stderr = FakeStderr.new()

test "a sound record that isn't a reading is refused at its own place" {
  log = log_of([sample(1).encode(), copy "[]".bytes, sample(2).encode()])
  expect parse(log.file) fails Refused { at, .. } and at == log.offsets[1]
}

test "a wrong length in the middle is refused, even under a checksum that matches it" {
  offsets = add_with_name_sizes([1, 20, 1])
  whole = read_log()
  for length in 0..whole.size {
    header = record.header(offsets[1], List.filled(length, u8(0)))
    damaged = whole[..offsets[1]] + header + whole[offsets[1] + 8..]
    if damaged != whole {
      expect parse(damaged) fails Refused { at, .. } and at == offsets[1]
    }
  }
}

test "reading a missing log doesn't create it" {
  expect read("log") fails io.Error { reason: :missing, .. }
  expect not io.exists("log")
}

// ## Bytes that are missing or extra

test "a run of bytes that's missing before the last record is refused, at its record" {
  set_time_limit(120s)
  offsets = add_with_name_sizes([1, each(1, 120), 1])
  whole = read_log()
  last_body = offsets[2] + 8
  for from in 8..offsets[2] {
    // With less than the last 9 bytes left, it's the same as a log that was cut short.
    for to in from + 1..=whole.size - 9 {
      damaged = whole[..from] + whole[to..]
      index = offsets.count(offset => offset <= damaged.common_prefix(whole).size) - 1
      (start, end) = (offsets[index], offsets[index + 1])

      // Two bodies that are spliced into one of just the right size look like one that decayed,
      // unless the splice has the start of both.
      has_one_start =
        (from > start + 8 and to > last_body) or (from == start + 8 and to >= last_body)
      if has_one_start and damaged.size == end {
        expect parse(damaged).half_written_end == HalfWrittenEnd { at: start, size: end - start }
      } else {
        expect parse(damaged) fails Refused { at, .. } and at == start
      }
    }
  }
}

test "missing bytes are refused even if the record after them is half-written" {
  offsets = add_with_name_sizes([200, 1])
  whole = read_log()
  for size in offsets[1]..whole.size {
    expect parse(whole[..30] + whole[200..size]) fails Refused { at: 8, .. }
  }

  // Here the first record's end is gone too, so only the start of the second reading shows it.
  for size in offsets[1] + 8 + 9..whole.size {
    expect parse(whole[..30] + whole[offsets[1]..size]) fails Refused { at: 8, .. }
  }
}

// These two are limits in README.md. In each, the other cause could leave the very same bytes.
test "a gap that puts a half-written body just where an earlier one began is trimmed" {
  offsets = add_with_name_sizes([1, 1])
  whole = read_log()
  damaged = whole[..16] + whole[offsets[1] + 8..whole.size - 20]
  expect parse(damaged)
    == Contents { readings: [], half_written_end: HalfWrittenEnd { at: 8, size: damaged.size - 8 } }
}

test "a body in which a power cut left an older, shorter reading is refused" {
  older = record.body(8, sample(1).encode())
  expect parse(layout.signature + record.header(8, large(2).encode()) + older) fails Refused {
    at: 8,
    ..,
  }
}

test "bytes that are put in before the last record are refused, at their record" {
  offsets = add_with_name_sizes([1, 120, 1])
  whole = read_log()
  extra = List.filled(each(1, 8, 200), each(u8(0), 'x'))
  for position in 8..=offsets[2] {
    damaged = whole[..position] + extra + whole[position..]
    index = offsets.count(offset => offset <= damaged.common_prefix(whole).size) - 1
    expect parse(damaged) fails Refused { at, .. } and at == offsets[index]
  }
}

test "a half-written reading is trimmed even if its names look like other readings" {
  name: Text = each(sample_json(), `7"}]}`, `7\"}]}`, `}]}`, `{"tank":"`, `{`)
  add(named(name))
  whole = read_log()
  for size in 16..whole.size - 4 {
    expect parse(whole[..size]).half_written_end == HalfWrittenEnd { at: 8, size: size - 8 }
    zeroed = whole[..size] + List.filled(whole.size - size, u8(0))
    expect parse(zeroed).half_written_end == HalfWrittenEnd { at: 8, size: whole.size - 8 }
  }
}
